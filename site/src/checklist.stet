// A luggage label for each piece, which says how it's getting on and selects it.
import icons { Icon }
import ./game
import ./job { Status }
import ./words

pub view Checklist() {
  <ul aria-label="Furniture">
    for i, piece in game.job.room.pieces key i {
      status = game.job.status(i)
      <li>
        <button
          class="plain tag {status.name}"
          aria-label={piece.name()}
          aria-describedby="progress-{i}"
          aria-pressed={i == game.selected}
          on.click={game.select(i)}
        >
          <StatusIcon status={status}/>
          <strong>{piece.name()}</strong>
          <small id="progress-{i}">{words.progress_of(game.job, i)}</small>
        </button>
      </li>
    }
  </ul>
}

view StatusIcon(status: Status) {
  match status {
    :waiting | :sliding => <Icon name={icons.circle_dashed}/>
    :kept => <Icon name={icons.circle_check}/>
    :gone => <Icon name={icons.door_open}/>
    :missed => <Icon name={icons.circle_x}/>
  }
}
