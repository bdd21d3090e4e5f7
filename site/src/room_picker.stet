// A door for each room. None of them is locked.
import ./game
import ./progress
import ./rooms

pub view RoomPicker() {
  <nav aria-label="Rooms">
    <div class="numbered">
      for number, room in rooms.all key number {
        is_current = game.is_in(:numbered(number))
        best = progress.best[number]
        <button
          class="plain door"
          aria-label="Room {number + 1}"
          aria-describedby="stars-{number}"
          aria-current={if is_current { "step" } else { none }}
          data-tip={room.title}
          on.click={game.enter(:numbered(number))}
        >
          "{number + 1}"
          <span
            class="stars"
            id="stars-{number}"
            role="img"
            aria-label={best.with_noun("star", "stars")}
          >
            <span class="won">{"★".repeat(best)}</span>
            <span class="to-win">{"★".repeat(3 - best)}</span>
          </span>
        </button>
      }
    </div>
    if game.friends is some(friends) {
      <button
        class="plain door wide"
        aria-current={if game.is_in(:friend) { "step" } else { none }}
        data-tip={friends.draft.title}
        on.click={game.enter(:friend)}
      >
        "Friend's room"
      </button>
    }
    <button
      class="plain door wide"
      aria-current={if game.is_editing or game.place == :draft { "step" } else { none }}
      on.click={game.open_editor()}
    >
      "Make a room"
    </button>
  </nav>
}
