// The room that the player is in, and those that are waiting as they were left.
import ./rooms
import ./tries { Tries }

// Every move is made on `here`. Only this file can write `waiting`, so no move can reach another
// room. A room that has never been entered isn't in it.
pub type House {
  pub readonly room_number: Int,
  pub here: Tries,
  pub readonly waiting: Map<Int, Tries> = Map(),
}
  // A room never waits with a piece moving.
  claim every _, tries in @waiting { tries.play.job.is_still() }

pub fn House.new(room_number: Int) -> House {
  House { room_number, here: Tries(rooms.all[room_number]) }
}

pub fn House.enter(edit self, number: Int) {
  spec from = old @room_number
  spec left = old @here
  claim @room_number == number
  claim if number == from { identical(self, old self) }

  // The room that's left waits as it was, and the one that's entered is as it waited.
  claim if number != from {
    @waiting.get(from) is some(kept)
      and identical(kept.play, left.play_at_rest())
      and identical(kept.steps[..], left.steps_at_rest())
  }

  claim if number != from {
    identical(@here, (old @waiting).get(number) else Tries(rooms.all[number]))
  }

  // No other room changes.
  claim every other: Int {
    other == from or other == number or identical(@waiting.get(other), (old @waiting).get(other))
  }

  if number == @room_number { return }
  @here.leave()
  next = @waiting.swap_remove(number) else Tries(rooms.all[number])
  @waiting[@room_number] = replace(edit @here, next)
  @room_number = number
}
