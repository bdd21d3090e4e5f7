import icons { Icon }
import widgets/shortcuts
import widgets/toasts
import widgets/tooltips
import ./address
import ./chalking { Chalking }
import ./checklist { Checklist, ThingList }
import ./controls { AimControls, Prediction, ShoveButtons }
import ./draft_plan { DraftPlan }
import ./draft_pointer
import ./editor { BoxFields, DraftButtons, DraftMenus, Inspector, Problems, Sharing, TitleField }
import ./game
import ./guides { Help, Hint }
import ./plan { Plan }
import ./pointer
import ./progress
import ./result { Result }
import ./room_picker { RoomPicker }
import ./sound
import ./studio
import ./trial
import ./words
import ./workbench { Workbench }

// Whatever is pressed, nothing is saved but the mute button, the draft, and the stars for
// finishing one of the nine rooms.
claim before progress.record(place, job) { place is :numbered(_) and job.is_done() }
claim never uses Storage.set except [progress.record, sound.toggle, studio.save]

type Sheet = hint | help

var open_sheet: Sheet? = none

// A command is listed even when it has nothing to do, since the game then ignores it.
type Action = shove | undo | next_piece | start_over | chalk | hint | help | undo_edit | next_thing

const game_commands: List<shortcuts.Command<Action>> = [
  shortcuts.Command { id: Action.shove, label: "Shove", keys: "s" },
  shortcuts.Command { id: Action.undo, label: "Undo", keys: "z" },
  shortcuts.Command { id: Action.next_piece, label: "Next piece", keys: "n" },
  shortcuts.Command { id: Action.start_over, label: "Start over", keys: "shift+r" },
  shortcuts.Command { id: Action.chalk, label: "Chalk it here, in your draft", keys: "c" },
  shortcuts.Command { id: Action.hint, label: "Hint", keys: "h" },
  shortcuts.Command { id: Action.help, label: "How to play", keys: "?" },
]

const editor_commands: List<shortcuts.Command<Action>> = [
  shortcuts.Command { id: Action.undo_edit, label: "Undo", keys: "z" },
  shortcuts.Command { id: Action.next_thing, label: "Next thing", keys: "n" },
  shortcuts.Command { id: Action.help, label: "How to play", keys: "?" },
]

live commands = if game.is_editing { editor_commands } else { game_commands }

var listener = shortcuts.Listener()

fn let_go() {
  pointer.cancel()
  draft_pointer.cancel()
}

// A plan that's taken away in the middle of a drag never hears the pointer lift.
task end_drags {
  restart on game.is_editing

  let_go()
}

fn press_key(event: KeyEvent) {
  if event.key == "Escape" { return let_go() }

  // A held key would otherwise shove the next piece as soon as this one had stopped.
  if event.repeat { return }
  command = @listener.press(event, @commands) else return
  match command {
    :shove => game.shove()
    :undo => game.undo()
    :next_piece => game.select((game.selected + 1) % game.job.bodies.size)
    :start_over => game.start_over()
    :chalk => trial.chalk()
    :hint => if game.has_hint { @open_sheet = :hint }
    :help => @open_sheet = :help
    :undo_edit => studio.undo()
    :next_thing => studio.select_next()
  }
}

// A link can change the room behind a dialog, and that mustn't give away the new room's hint.
task close_sheet {
  restart on game.current_try, game.is_editing

  @open_sheet = none
}

view Page() {
  <div class="page" on.keydown={press_key(event)}>
    <header>
      <h1>"Shove the Spare Sofa"</h1>
      <RoomPicker/>
      <div class="tools">
        <button
          class="ghost icon"
          aria-label="Mute"
          aria-pressed={sound.is_muted}
          on.click={sound.toggle()}
        >
          <Icon name={if sound.is_muted { icons.volume_x } else { icons.volume_2 }}/>
        </button>
        <button class="ghost" on.click={@open_sheet = :help}>
          <Icon name={icons.circle_question_mark}/>
          <span class="word">"How to play"</span>
        </button>
      </div>
    </header>
    if address.has_bad_link { <BadLink/> }
    <main>
      if game.is_editing {
        <Editor/>
      } else {
        <Stage/>
        <Bench/>
      }
    </main>
    match @open_sheet {
      some(:hint) => <Hint room={game.job.room} puzzle={game.puzzle} on.close={@open_sheet = none}/>
      some(:help) => <Help on.close={@open_sheet = none}>
        <shortcuts.Sheet commands={@commands}/>
      </Help>
      none => {}
    }
    <tooltips.Tooltips/>
    <toasts.ToastList/>
  </div>
}

view BadLink() {
  <div id="bad-link" class="alert danger">
    <span role="alert">"This link doesn't hold a room that can be done"</span>
    <button class="ghost icon small" aria-label="Dismiss" on.click={address.dismiss()}>
      <Icon name={icons.x}/>
    </button>
  </div>
}

view Stage() {
  <section class="stage">
    <div class="heading">
      <hgroup>
        <h2>{game.title}</h2>
        <p>{game.job.room.story}</p>
      </hgroup>
      <div class="tools">
        <button class="ghost" disabled={not game.has_hint} on.click={@open_sheet = :hint}>
          <Icon name={icons.lightbulb}/>
          <span class="word">"Hint"</span>
        </button>
        <button class="ghost" on.click={game.start_over()}>
          <Icon name={icons.rotate_ccw}/>
          <span class="word">"Start over"</span>
        </button>
      </div>
    </div>
    <div class="sheet"><Plan/></div>
    <p class="advice" role="status">{words.advice(game.job, game.has_just_started_over)}</p>
    <Checklist/>
  </section>
}

view Bench() {
  <section class="bench">
    if game.job.is_done() {
      <Result/>
    } else {
      <h2>{game.job.room.pieces[game.selected].name()}</h2>
      <Workbench/>
      <AimControls/>
      <Prediction/>
      <ShoveButtons/>
    }
    if game.place == :draft { <Chalking/> }
  </section>
}

view Editor() {
  <section class="stage">
    <div class="heading toolbar"><TitleField/><DraftMenus/></div>
    <div class="sheet"><DraftPlan/></div>
    <Problems/>
    <ThingList/>
  </section>
  <section class="bench">
    <Inspector/>
    <BoxFields/>
    <DraftButtons/>
    <Sharing/>
  </section>
}
