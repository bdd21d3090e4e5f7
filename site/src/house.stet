// The room that the player is in, and those that are waiting as they were left.
import ./rooms
import ./tries { Tries }

// Every move is made on `here`. Only this file can write `waiting`, so no move can reach another
// room. A room that has never been entered isn't in it.
pub type House {
  pub readonly room_number: Int,
  pub here: Tries,
  pub readonly waiting: Map<Int, Tries> = Map(),
}

pub fn House.new(room_number: Int) -> House {
  House { room_number, here: Tries(rooms.all[room_number]) }
}

pub fn House.enter(edit self, number: Int) {
  if number == @room_number { return }
  @here.leave()
  next = @waiting.swap_remove(number) else Tries(rooms.all[number])
  @waiting[@room_number] = replace(edit @here, next)
  @room_number = number
}
