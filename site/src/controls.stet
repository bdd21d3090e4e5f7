// The sliders that aim a shove, and the button that gives it.
import icons { Icon }
import ./aim { Aim, Offset, Strength, widest_offset }
import ./game
import ./words

pub view AimControls() {
  <fieldset disabled={not game.can_shove} aria-label="Aim">
    <Slider
      label="Point"
      low={-widest_offset}
      high={widest_offset}
      number={game.aim.offset}
      reading={words.offset(game.aim.offset)}
      on.slide={if Offset.of(value) is some(offset) { game.set_aim(Aim { ..game.aim, offset }) }}
    />

    // This runs from -180, so that the slider doesn't jump at the commonest heading, which is 0.
    <Slider
      label="Direction"
      low={-180}
      high={179}
      number={words.signed(game.aim.heading)}
      reading="{words.signed(game.aim.heading)}°"
      on.slide={game.set_aim(Aim { ..game.aim, heading: value.floor_mod(360) })}
    />
    <Slider
      label="Strength"
      low={1}
      high={100}
      number={game.aim.strength}
      reading="{game.aim.strength}%"
      on.slide={
        if Strength.of(value) is some(strength) { game.set_aim(Aim { ..game.aim, strength }) }
      }
    />
  </fieldset>
}

// The buttons move it by one, which is hard to do with a finger.
view Slider(label: Str, low: Int, high: Int, number: Int, reading: Str, on.slide: Int) {
  <div class="slider">
    <span class="name">{label}</span>
    <span class="reading number">{reading}</span>
    <button class="icon ghost small" aria-label="{label} down" on.click={on.slide(number - 1)}>
      <Icon name={icons.minus}/>
    </button>
    <input
      type="range"
      aria-label={label}
      aria-valuetext={reading}
      min={low}
      max={high}
      value={number}
      on.input={on.slide(value)}
    />
    <button class="icon ghost small" aria-label="{label} up" on.click={on.slide(number + 1)}>
      <Icon name={icons.plus}/>
    </button>
  </div>
}

pub view Prediction() {
  if game.forecast is some(forecast) {
    <p class="prediction outlook-{forecast.outlook().name}" role="status">
      {words.prediction(forecast)}
    </p>
  } else {
    <p class="prediction">{words.progress_of(game.job, game.selected)}</p>
  }
}

pub view ShoveButtons() {
  <div class="buttons">
    <button class="primary shove" disabled={not game.can_shove} on.click={game.shove()}>
      "Shove!"
    </button>
    <button disabled={not game.can_undo} on.click={game.undo()}>
      <Icon name={icons.undo_2}/>
      "Undo"
    </button>
  </div>
}
