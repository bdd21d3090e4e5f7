// The room that the player is in, and those that are waiting as they were left.
import ./goal { Outline }
import ./room { Room }
import ./rooms
import ./tries { Tries }

// The nine rooms are numbered from 0. The other two are made rooms.
pub type Place = numbered(Int) | friend | draft

// Which try at which room is on the screen. A drag or a dialog ends when this changes.
pub type TryId { place: Place, rooms_put_in: Int, try_number: Int }

// Every move is made on `here`. Only this file can write `waiting`, so no move can reach another
// room. A numbered room that has never been entered isn't in it. A made room can be replaced
// behind the same door, where its tries count from 1 again, so `rooms_put_in` tells those apart.
pub type House {
  pub readonly place: Place,
  pub here: Tries,
  pub readonly waiting: Map<Place, Tries> = Map(),
  rooms_put_in: Int = 0,
}
  // A room never waits with a piece moving.
  claim every _, tries in @waiting { tries.play.job.is_still() }

pub fn House.new(number: Int) -> House {
  House { place: :numbered(number), here: Tries(rooms.all[number]) }
}

pub fn House.current_try(self) -> TryId {
  TryId { place: @place, rooms_put_in: @rooms_put_in, try_number: @here.play.try_number }
}

fn first_visit(place: Place) -> Tries {
  :numbered(number) = place else panic("a made room is put in before it's entered")
  Tries(rooms.all[number])
}

pub fn House.enter(edit self, place: Place) {
  spec from = old @place
  spec left = old @here
  claim @place == place
  claim if place == from { identical(self, old self) }

  // The room that's left waits as it was, and the one that's entered is as it waited.
  claim if place != from {
    @waiting.get(from) is some(kept)
      and identical(kept.play, left.play_at_rest())
      and identical(kept.steps[..], left.steps_at_rest())
  }

  claim if place != from {
    if (old @waiting).get(place) is some(waited) {
      identical(@here, waited)
    } else {
      place is :numbered(number) and identical(@here, Tries(rooms.all[number]))
    }
  }

  // No other room changes.
  claim every other: Place {
    other == from or other == place or identical(@waiting.get(other), (old @waiting).get(other))
  }

  if place == @place { return }
  @here.leave()
  next = @waiting.swap_remove(place) else first_visit(place)
  @waiting[@place] = replace(edit @here, next)
  @place = place
}

// Puts a made room behind its door, with no steps, in place of any that was there.
pub fn House.put_in(edit self, place: Place, room: Room) {
  proved require place is not :numbered(_)

  claim @place == old @place
  claim if place == @place {
    identical(@here, Tries(room))
  } else {
    identical(@here, old @here) and identical(@waiting.get(place), some(Tries(room)))
  }

  // No other room changes, so none of the nine does.
  claim every other: Place {
    other == place or identical(@waiting.get(other), (old @waiting).get(other))
  }

  @rooms_put_in += 1
  if place == @place { @here = Tries(room) } else { @waiting[place] = Tries(room) }
}

// Only the draft's play can be given new chalk, and no other room changes.
pub fn House.rechalk(edit self, outlines: List<Outline>) {
  require @place == :draft

  claim identical(self, House { ..old self, here: @here })

  @here.rechalk(outlines)
}
