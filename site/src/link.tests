import ./aim { Aim }
import ./finish { Shove }
import ./fittings { Fitting, Spares }
import ./furniture { Kind }
import ./layout { Chalked, Doorway, Layout, Placed, Spot }
import ./room { Owner }
import ./samples { block, borrowed_felt, knock_on }

test "a link opens as the draft that it was made from, with any title" (words: Text) {
  draft = Draft { ..borrowed_felt(), title: "<b>Zoë’s</b> 50% & #1 🛋{words.first_bytes(16)}" }
  expect open(code_for(draft))?.draft == draft
}

test "a link that was sent from the first version still opens" {
  sent = "g2wthC0-tkhLbm9jayBvbqIDQAbEaeWzAINdiALHyvgAABhkYmQAAAAAZAEBAQEBg12IAsfK-AAAGFBiZAAA"
    + "AABkAAAAAIX0Dt8wVY3cls63gzN344BDogAABKIEUDuzuXjVIvbA73zAi3aDi634srrtGMgZLAEAZAAAAADA"
    + "73zAKw2Di634srrtGfQBGSwBAGQBAQEBoQJQO3jVwO98g4ut-LK67RlyARksAQCCjSUsexmQARjIYA"
  expect open(sent) is some(opened) and opened.draft == knock_on() and opened.stars == 3
}

test "every fitting comes through a link" (fittings: [Fitting; 4]) {
  var draft = borrowed_felt()
  draft.layout.pieces[0].fittings = fittings[..]
  expect read(code_for(draft)) == draft
}

test "a link that's cut short anywhere, or runs on, is unreadable" {
  code = code_for(knock_on())
  for size in 0..code.size { expect read(code.first_bytes(size)) is none }
  for more in ["A", "AA", "AAA", ".", " "] { expect read("{code}{more}") is none }
}

test "a link with any byte changed is refused, or else holds a room that its hint finishes" (
  at: u16,
  byte: u8,
) {
  var damaged = bytes.encode(knock_on())
  damaged[Int(at) % damaged.size] = byte
  opened = open(codec.base64_url(damaged)) else return
  expect finish.follow(opened.draft.layout.room(), opened.hint) is some(it) and it.job.is_done()
}

// Every list is as long as it can be, and every number takes as many bytes as it can.
test "the longest link leaves 400 of its 2,000 characters for the page's own address" {
  spot = Spot { x: 899, y: 599, degrees: 359 }
  pieces = Kind.all.flat_map(kind => Owner.all.map(owner => Placed {
    owner,
    kind,
    spot,
    fittings: List.filled(kind.legs().size, Fitting.wheel(:left)),
  }))

  aim = Aim { heading: 359, offset: -90, strength: 100 }
  longest = Draft {
    title: "🛋".repeat(40),
    layout: Layout {
      door: Doorway { top: 500, bottom: 600 },
      blocks: List.filled(12, block(:cartons, 300, 300, 300, 300)),
      pieces,
      chalk: Kind.all.map(kind => Chalked { kind, spot }),
      box: Spares { wheels: 9, felts: 9, rubbers: 9 },
    },
    finish: List.filled_by(8, piece => Shove { piece, aim, fitted: pieces.map(it => it.fittings) }),
  }

  expect longest.broken_limit() is none and code_for(longest).size < 1600
}
