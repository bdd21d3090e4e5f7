// A luggage label for each piece, which says how it's getting on and selects it.
import icons { Icon }
import ./game
import ./job { Status }
import ./studio
import ./things
import ./words

pub view Checklist() {
  <ul aria-label="Furniture">
    for i, piece in game.job.room.pieces key i {
      status = game.job.status(i)
      <li>
        <button
          class="plain tag {status.name}"
          aria-label={piece.name()}
          aria-describedby="progress-{i}"
          aria-pressed={i == game.selected}
          on.click={game.select(i)}
        >
          <StatusIcon status={status}/>
          <strong>{piece.name()}</strong>
          <small id="progress-{i}">{words.progress_of(game.job, i)}</small>
        </button>
      </li>
    }
  </ul>
}

// The editor has one for everything in the draft.
pub view ThingList() {
  <ul class="things" aria-label="Things in the room">
    for thing in things.all_in(studio.shown) key thing {
      is_culprit = studio.culprits.has(thing)
      <li>
        <button
          class="plain tag"
          class.missed={is_culprit}
          aria-pressed={thing == studio.selected}
          on.click={studio.select(thing)}
        >
          <Icon name={if is_culprit { icons.triangle_alert } else { icons.move }}/>
          <strong>{thing.name(studio.shown)}</strong>
        </button>
      </li>
    }
  </ul>
}

view StatusIcon(status: Status) {
  match status {
    :waiting | :sliding => <Icon name={icons.circle_dashed}/>
    :kept => <Icon name={icons.circle_check}/>
    :gone => <Icon name={icons.door_open}/>
    :missed => <Icon name={icons.circle_x}/>
  }
}
