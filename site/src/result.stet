// Takes the place of the controls once a room is done.
import icons { Icon }
import ./game
import ./progress
import ./rooms
import ./stars { Star }

const verdicts: List<Text> = ["", "That’ll do", "Nicely shoved", "Not a finger lifted"]

pub view Result() {
  live next = match game.place {
    :numbered(number) if number + 1 < rooms.all.size => some(number + 1)
    :numbered(_) => progress.first_unfinished()
    else => none
  }

  <h2>{verdicts[stars.earned(game.job)]}</h2>
  <ul>
    for star in Star.all {
      is_earned = star.is_earned(game.job)
      <li class.earned={is_earned}>
        <Icon name={icons.star}/>
        <span class="sr-only">
          if is_earned { "Earned: " } else { "Not earned: " }
        </span>
        {star.label()}
      </li>
    }
  </ul>
  if game.place is :numbered(_) and progress.first_unfinished() is none {
    <p class="moved-in">
      "Mina and Theo have moved in, and you have {progress.best.sum()} of {3 * rooms.all.size} stars."
    </p>
  }
  <div class="buttons">
    if @next is some(number) {
      <button class="primary" autofocus on.click={game.enter(:numbered(number))}>
        "Next room"
      </button>
    } else if game.place == :draft {
      <button class="primary" autofocus on.click={game.open_editor()}>"Back to the editor"</button>
    }
    <button disabled={not game.can_undo} on.click={game.undo()}>
      <Icon name={icons.undo_2}/>
      "Undo"
    </button>
  </div>
}
