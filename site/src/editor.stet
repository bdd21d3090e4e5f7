// The editor's fields and buttons.
import icons { Icon }
import ./measures
import ./studio

pub view TitleField() {
  <label class="title">
    "Title"
    <input autocomplete="off" value={studio.title} on.change={studio.rename(value)}/>
  </label>
}

pub view Problems() {
  <div class="problems" role="status">
    for i, problem in studio.faults key i {
      <p class="problem"><Icon name={icons.triangle_alert}/>{problem.sentence(studio.shown)}</p>
    }
    if studio.faults.is_empty() { <p>"No problems."</p> }
  </div>
}

// The fields start over for each thing, so what's typed for one is never entered for another.
pub view Inspector() {
  thing = studio.selected

  <h2>{thing.name(studio.shown)}</h2>
  <div class="numbers measures" key={thing}>
    for (measure, number) in measures.of(thing, studio.shown) key measure {
      <NumberField
        label={measure.label}
        number={number}
        on.enter={studio.set_measure(thing, measure, value)}
      />
    }
  </div>
}

view NumberField(label: Str, number: Int, on.enter: Int) {
  fn enter(typed: Str) {
    entered = typed.to_int() else return studio.refuse("That has to be a whole number.")
    on.enter(entered)
  }

  <label>
    {label}
    <input type="number" value="{number}" on.change={enter(value)}/>
  </label>
}

pub view DraftButtons() {
  <div class="buttons">
    <button disabled={not studio.can_undo} on.click={studio.undo()}>
      <Icon name={icons.undo_2}/>
      "Undo"
    </button>
  </div>
}
