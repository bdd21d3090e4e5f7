// The editor's fields and buttons.
import icons { Icon }
import widgets/menus
import widgets/toasts
import ./address
import ./fittings { Part }
import ./furniture { Kind }
import ./game
import ./layout { Feature, Layout, Placed }
import ./measures
import ./problem_lines { ProblemLines }
import ./room { Owner }
import ./rooms
import ./studio
import ./trial
import ./workbench { Leg }

pub view TitleField() {
  <label class="title">
    "Title"
    <input autocomplete="off" value={studio.title} on.change={studio.rename(value)}/>
  </label>
}

// Nothing here is disabled, so that a choice that breaks a limit can be told why.
pub view DraftMenus() {
  <div class="menus">
    <AddMenu what="furniture">
      for kind in Kind.all {
        for owner in Owner.all {
          <menus.MenuItem on.click={studio.add_piece(owner, kind)}>
            "{owner.label}’s {kind.name}"
          </menus.MenuItem>
        }
      }
    </AddMenu>
    <AddMenu what="chalk">
      for kind in Kind.all {
        <menus.MenuItem on.click={studio.add_chalk(kind)}>"For the {kind.name}"</menus.MenuItem>
      }
    </AddMenu>
    <AddMenu what="fixture">
      for feature in Feature.all {
        <menus.MenuItem on.click={studio.add_block(feature)}>{feature.label}</menus.MenuItem>
      }
    </AddMenu>
    <ReplaceMenu/>
  </div>
}

view AddMenu(what: Str, children: view()) {
  <menus.Menu class="ghost" aria-label="Add {what}">
    view label() {
      <Icon name={icons.plus}/><span class="what">{what}</span>
    }
    children()
  </menus.Menu>
}

view ReplaceMenu() {
  <menus.Menu class="ghost" aria-label="Replace the draft">
    view label() { <Icon name={icons.replace}/>"Replace" }
    <menus.MenuItem on.click={studio.replace_with("A room of my own", Layout {})}>
      "An empty floor"
    </menus.MenuItem>
    for number, room in rooms.all key number {
      <menus.MenuItem on.click={studio.replace_with(room.title, Layout.of(room))}>
        "A copy of room {number + 1}: {room.title}"
      </menus.MenuItem>
    }
    if game.friends is some(friends) {
      <menus.MenuItem on.click={studio.replace_with(friends.draft.title, friends.draft.layout)}>
        "A copy of Friend's room"
      </menus.MenuItem>
    }
  </menus.Menu>
}

pub view Problems() {
  <div class="problems" role="status">
    <ProblemLines/>
    if studio.problems.is_empty() {
      <p>
        "No problems. Drag things about, or type centimetres from the top left and degrees clockwise."
      </p>
    }
  </div>
}

// The fields start over for each thing, so what's typed for one is never entered for another.
pub view Inspector() {
  thing = studio.selected

  <div class="name" tabindex="-1">
    <h2>{thing.name(studio.shown)}</h2>
    if thing != :door {
      <button class="ghost small" on.click={studio.remove(thing)}>
        <Icon name={icons.trash}/>
        "Remove"
      </button>
    }
  </div>
  <div class="numbers measures" key={thing}>
    for (measure, number) in measures.of(thing, studio.shown) key measure {
      <NumberField
        label={measure.label}
        number={number}
        on.enter={studio.set_measure(thing, measure, value)}
      />
    }
  </div>
  if thing is :piece(i) { <Legs number={i} piece={studio.shown.pieces[i]}/> }
}

// These are the fittings that the piece arrives on, so they don't come out of the box.
view Legs(number: Int, piece: Placed) {
  <fieldset aria-label="Fittings">
    for leg, fitting in piece.fittings key leg {
      <Leg
        leg={leg}
        fitting={fitting}
        degrees={F64(piece.spot.degrees)}
        choices={Part.all}
        on.fit={if fitting.part() != value { studio.fit(number, leg, value.fitting()) }}
        on.turn={studio.fit(number, leg, fitting.turned())}
      />
    }
  </fieldset>
}

pub view BoxFields() {
  <fieldset class="box" aria-label="Box">
    <span class="stamp">"Box"</span>
    <div class="numbers">
      for part in Part.all {
        <NumberField
          label={part.label}
          number={studio.shown.box.count(part)}
          on.enter={studio.stock(part, value)}
        />
      }
    </div>
  </fieldset>
}

view NumberField(label: Str, number: Int, on.enter: Int) {
  fn enter(typed: Str) {
    entered = typed.to_int() else return studio.refuse("That has to be a whole number.")
    on.enter(entered)
  }

  <label>
    {label}
    <input type="number" value="{number}" on.change={enter(value)}/>
  </label>
}

pub view DraftButtons() {
  <div class="buttons">
    <button class="primary try" disabled={not studio.can_try} on.click={trial.enter()}>
      "Try it"
    </button>
    <button disabled={not studio.can_undo} on.click={studio.undo()}>
      <Icon name={icons.undo_2}/>
      "Undo"
    </button>
  </div>
}

action copy_link(link: Text) {
  skip if running

  if await Clipboard.write(link) {
    toasts.show("The link is copied.", kind: :success)
  } else {
    toasts.show("This browser wouldn’t copy the link, so copy it by hand.", kind: :error)
  }
}

pub view Sharing() {
  live link = studio.puzzle.map(puzzle => address.link_to(puzzle))

  <div class="sharing">
    <input readonly aria-label="Link" placeholder="No link yet" value={@link else ""}/>
    <button disabled={@link is none} on.click={if @link is some(text) { copy_link(text) }}>
      <Icon name={icons.link}/>
      "Copy link"
    </button>
    <small>
      if studio.puzzle is some(puzzle) {
        "Its Hint is your finish with {puzzle.stars.with_noun("star", "stars")}."
      } else {
        "Finish the room yourself, and you can send it."
      }
    </small>
  </div>
}
