// Whichever of a pair the player chooses to keep, the room can be finished.
import test_tabs { css }
import ./aim { Aim, Strength, heading_of }
import ./floor
import ./geometry { Vector }
import ./player { checklist, open_game, prediction, set_sliders, shove_and_wait }
import ./rooms
import ./words

const first_room = rooms.all[0]

// What a newcomer would try: a shove from the middle, straight at the cross or the doorway. On
// felt, each point of strength is worth 7.5 cm.
fn plain_aim(piece: Int, keeper: Int) -> Aim {
  door = first_room.floor.door
  doorway = Vector { x: floor.width, y: (door.top + door.bottom) / 2.0 }
  target = if piece == keeper { first_room.outlines[0].pose.position } else { doorway }
  way = target - first_room.pieces[piece].start.position
  strength: Strength = if piece == keeper {
    (way.length() / 7.5).ceil().to_int_clamped()
  } else {
    100
  }

  Aim { heading: heading_of(way.y.atan2(way.x)), strength }
}

test "in room 1, plain shoves on felt keep either sofa, with no bump" with test_tabs {
  keeper = each(0, 1)
  tab = open_game()
  expect checklist(tab) == ["May stay or go", "May stay or go"]
  tab.click("Theo’s sofa")
  tab.click("Felt on every leg")
  for piece in [keeper, 1 - keeper] {
    aim = plain_aim(piece, keeper)
    tab.click(first_room.pieces[piece].name())
    set_sliders(tab, words.signed(aim.heading), aim.strength)
    expect tab.count(css(".burst")) == 0
    expect prediction(tab)
      .starts_with(if piece == keeper { "Fits the chalk" } else { "Goes out of the door" })
    shove_and_wait(tab)
  }

  expect checklist(tab)[keeper].starts_with("Kept")
    and checklist(tab)[1 - keeper] == "Out of the door"
  expect tab.texts(css(".earned"))[..2] == ["Earned: Everything in place", "Earned: No scuffs"]
}
