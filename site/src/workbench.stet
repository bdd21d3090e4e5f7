// The box of fittings, and a row for each leg of the selected piece. The two share their columns.
import icons { Icon }
import ./artwork { FittingIcon }
import ./fittings { Fitting, Part }
import ./game
import ./words

pub view Workbench() {
  <fieldset disabled={not game.can_shove} aria-label="Fittings">
    <div class="box">
      <span class="stamp">"Box"</span>
      for part in Part.all { <Tray part={part}/> }
    </div>
    for leg, fitting in game.fittings key leg {
      <Leg
        leg={leg}
        fitting={fitting}
        degrees={game.body.pose.angle.to_degrees()}
        choices={Part.all.filter(part => game.job.kit.can_fit(game.selected, leg, part))}
        on.fit={game.fit(leg, value)}
        on.turn={game.turn_wheel(leg)}
      />
    }
  </fieldset>
}

view Tray(part: Part) {
  live left = game.job.kit.spares.count(part)

  <button
    class="plain tray"
    aria-label="{part.label} on every leg"
    aria-describedby="left-{part.name}"
    data-tip="{part.manner}. Press to fit as many as you can."
    disabled={@left == 0}
    on.click={game.fit_every_leg(part)}
  >
    <strong>{part.label}</strong>
    <span class="pile">
      for _ in 0..@left { <FittingIcon fitting={part.fitting()}/> }
    </span>
    <small id="left-{part.name}">
      if @left == 0 { "none left" } else { "{@left} left" }
    </small>
  </button>
}

// `degrees` is the angle of the piece.
pub view Leg(leg: Int, fitting: Fitting, degrees: F64, choices: [Part], on.fit: Part, on.turn) {
  live name = words.letter(leg)

  <div class="leg" role="group" aria-label="Leg {@name}">
    <strong class="letter">{@name}</strong>
    for part in Part.all {
      is_fitted = fitting.part() == part
      <button
        class="plain choice"
        aria-label="{part.label} on leg {@name}"
        aria-pressed={is_fitted}
        disabled={not choices.has(part)}
        on.click={on.fit(part)}
      >
        <FittingIcon fitting={if is_fitted { fitting } else { part.fitting() }} degrees={degrees}/>
      </button>
    }
    if fitting is :wheel(tilt) {
      <button
        class="icon small turn"
        aria-label="Turn wheel {@name}"
        data-tip="It’s {tilt.label}. Press to turn it."
        on.click={on.turn()}
      >
        <Icon name={icons.rotate_cw}/>
      </button>
    }
  </div>
}
