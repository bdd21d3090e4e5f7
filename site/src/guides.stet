// The two dialogs: how to play, and a hint for the room.
import widgets/dialog
import ./aim { Aim }
import ./artwork { FittingIcon }
import ./body { Body }
import ./finish { Turn }
import ./fitted_piece { FittedPiece, LegLetters }
import ./fittings { Part }
import ./geometry { Pose, Vector }
import ./plan { Handles, Shaft }
import ./puzzle { Puzzle }
import ./room { Move, Piece, Room }
import ./words

// `children` is the list of keys.
pub view Help(children: view(), on.close) {
  <dialog.Dialog class="guide" aria-label="How to play" on.close={on.close()}>
    <h2 tabindex="-1" autofocus>"How to play"</h2>
    <p>
      "Nobody is lifting anything, and each piece gets one shove. A keeper has to stop with every "
      "corner inside its chalk outline. Where there are two of a kind, keep either, and send the "
      "other right out of the front door."
    </p>
    <ul class="parts">
      for part in Part.all {
        <li><FittingIcon fitting={part.fitting()}/><strong>{part.label}</strong>{part.manner}</li>
      }
    </ul>
    <p>
      "Every leg has one fitting. Swap it for one from the box, and the old one goes back in for "
      "another leg to use. Once a piece has been shoved, it keeps what it has."
    </p>
    <p>
      "Drag the arrow for direction and strength, and the hand for the point to shove. The ghost "
      "shows what will happen, as far as the first bump."
    </p>
    <p>
      "Undo takes back a shove or a Start over, one at a time. The numbered doors lose nothing: each "
      "room waits as you left it, with its own steps for Undo, until you reload. Leaving or starting "
      "over during a slide first takes that shove back."
    </p>
    <h3>"Make a room, and send it"</h3>
    <p>
      "Make a room opens your one draft, which is saved in this browser. Add things from the menus, "
      "and drag them about, turn or resize them by their handles, or type their numbers. Replace "
      "starts from an empty floor or a copy of any room. The editor has its own Undo, until you reload."
    </p>
    <p>
      "Once it has no problems, press Try it. Finish the room yourself, and Copy link gives you a "
      "link to send, with your best finish as its Hint. After any edit but renaming you have to "
      "finish it again, unless you undo that edit."
    </p>
    <p>
      "While you’re trying your draft, Chalk it here, or the key c, moves the outline to where the "
      "selected piece stands, or adds one if its kind has none. Your try carries on, and may be "
      "finished there and then. Only the editor’s Undo puts the chalk back."
    </p>
    <p>
      "A link that you’re sent opens behind a door of its own, Friend's room, and never changes your "
      "draft. Another link takes its place. A made room shows its stars, but doesn’t save them."
    </p>
    children()
    <footer><button class="primary" on.click={on.close()}>"Back to the furniture"</button></footer>
  </dialog.Dialog>
}

// A made room has its maker's finish in `puzzle`, and no solution of its own.
pub view Hint(room: Room, puzzle: Puzzle?, on.close) {
  var shows_numbers = false

  <dialog.Dialog class="guide" aria-label="Hint" on.close={on.close()}>
    <h2 tabindex="-1" autofocus>"One way to do it"</h2>
    if puzzle is some(made) {
      <MakersWay room={room} puzzle={made} shows_numbers={@shows_numbers}/>
    } else {
      <Solution room={room} shows_numbers={@shows_numbers}/>
    }
    <footer>
      <button aria-pressed={@shows_numbers} on.click={@shows_numbers = not @shows_numbers}>
        "Show the numbers"
      </button>
      <button class="primary" on.click={on.close()}>"Back to the furniture"</button>
    </footer>
  </dialog.Dialog>
}

view Solution(room: Room, shows_numbers: Bool) {
  <p>
    "Start over, and fit all the pieces before the first shove, since one may need another’s parts. "
    "The arrows don’t show how hard to shove."
  </p>
  <ol class="moves">
    for i, move in room.solution key i {
      <li>
        <Sketch piece={room.pieces[move.piece]} move={move}/>
        <strong>"{i + 1}. {room.pieces[move.piece].name()}"</strong>
        if shows_numbers { <small>{numbers(move.aim)}</small> }
      </li>
    }
  </ol>
}

view MakersWay(room: Room, puzzle: Puzzle, shows_numbers: Bool) {
  <p>
    "Start over, and go down the list. Make each refit just when it comes, since a piece may be "
    "knocked, or may be lending a part. The arrows don’t show how hard to shove."
  </p>
  <ol class="turns">
    for i, turn in puzzle.hint key i {
      piece = Piece { ..room.pieces[turn.move.piece], start: puzzle.starts[i] }
      <li>
        if not turn.refits.is_empty() { <Refits room={room} turn={turn}/> }
        <div>
          <strong>"{i + 1}. Shove {piece.name()}"</strong>
          if shows_numbers { <small>{numbers(turn.move.aim)}</small> }
        </div>
        <Sketch piece={piece} move={turn.move}/>
      </li>
    }
  </ol>
}

view Refits(room: Room, turn: Turn) {
  <ol class="refits" aria-label="Refits">
    for i, refit in turn.refits key i {
      name = room.pieces[refit.piece].name()
      <li>
        <FittingIcon fitting={refit.fitting}/>
        "{name}, leg {words.letter(refit.leg)}: {words.fitting(refit.fitting)}"
      </li>
    }
  </ol>
}

fn numbers(aim: Aim) -> Text {
  "Point {words.offset(aim.offset)}, direction {words.signed(aim.heading)}°, strength {aim.strength}%"
}

view Sketch(piece: Piece, move: Move) {
  body = Body { kind: piece.kind, pose: Pose { ..piece.start, position: Vector.zero() } }
  aim = Aim { ..move.aim, strength: 32 }
  legs = List.filled_by(
    move.fittings.size,
    leg => "{words.letter(leg)}: {words.fitting(move.fittings[leg])}",
  )

  <svg class="sketch" viewBox="-165 -165 330 330" role="img" aria-label={legs.join("; ")}>
    <Shaft aim={aim} body={body}/>
    <FittedPiece body={body} fittings={move.fittings}/>
    <LegLetters body={body}/>
    <Handles aim={aim} body={body}/>
  </svg>
}
