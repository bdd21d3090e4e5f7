import icons { Icon }
import widgets/tooltips
import ./checklist { Checklist }
import ./controls { AimControls, Prediction, ShoveButtons }
import ./game
import ./plan { Plan }
import ./pointer
import ./result { Result }
import ./room_picker { RoomPicker }
import ./words
import ./workbench { Workbench }

view Page() {
  <div class="page" on.keydown.escape={pointer.cancel()}>
    <header>
      <h1>"Shove the Spare Sofa"</h1>
      <RoomPicker/>
    </header>
    <main>
      <Stage/>
      <Bench/>
    </main>
    <tooltips.Tooltips/>
  </div>
}

view Stage() {
  <section class="stage">
    <div class="heading">
      <hgroup>
        <h2>{game.job.room.title}</h2>
        <p>{game.job.room.story}</p>
      </hgroup>
      <div class="tools">
        <button class="ghost" on.click={game.start_over()}>
          <Icon name={icons.rotate_ccw}/>
          "Start over"
        </button>
      </div>
    </div>
    <div class="sheet"><Plan key={game.room_number}/></div>
    <p class="advice" role="status">{words.advice(game.job)}</p>
    <Checklist/>
  </section>
}

view Bench() {
  <section class="bench">
    if game.job.is_done() {
      <Result/>
    } else {
      <h2>{game.job.room.pieces[game.selected].name()}</h2>
      <Workbench/>
      <AimControls/>
      <Prediction/>
      <ShoveButtons/>
    }
  </section>
}
