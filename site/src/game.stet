// The state of the game, and the things that a player can do to it.
import extra/undo
import ./aim { Aim, heading_of }
import ./body { tick }
import ./fittings { Part }
import ./forecast { Forecast }
import ./job { Job }
import ./progress
import ./room { Room }
import ./rooms
import ./sound

// All that Undo brings back. Each piece remembers its own aim, so a near miss is easy to adjust.
data Play { job: Job, selected: Int, aims: List<Aim> }

pub var room_number = progress.first_unfinished() else 0
var play = new_play(rooms.all[@room_number])
var history = undo.History<Play>.new()

pub live job = @play.job
pub live selected = @play.selected
pub live body = @job.bodies[@selected]
pub live fittings = @job.kit.fitted[@selected]
pub live aim = @play.aims[@play.selected]
pub live is_sliding = not @job.is_still()
pub live can_shove = @job.is_ready(@selected)
pub live forecast = Forecast.of(@job, @selected, @aim)
pub live can_undo = @history.can_undo()

fn new_play(room: Room) -> Play {
  aims = room.pieces.map(piece => Aim { heading: heading_of(piece.start.angle) })
  Play { job: Job(room), selected: 0, aims }
}

pub fn select(piece: Int) {
  if not @is_sliding { @play.selected = piece }
}

// Choosing the part that a leg already has leaves a wheel at its angle.
pub fn fit(leg: Int, part: Part) {
  if @fittings[leg].part() != part { @play.job.fit(@selected, leg, part.fitting()) }
}

// This goes on for as long as the box lasts.
pub fn fit_every_leg(part: Part) {
  for leg in 0..@fittings.size { fit(leg, part) }
}

pub fn fit_next(leg: Int) {
  @play.job.fit(@selected, leg, @job.kit.next_choice(@selected, leg))
}

pub fn turn_wheel(leg: Int) { @play.job.fit(@selected, leg, @fittings[leg].turned()) }

pub fn set_aim(new_aim: Aim) {
  if @can_shove { @play.aims[@selected] = new_aim }
}

pub fn shove() {
  before = @play
  if not @play.job.shove(@selected, @aim) { return }
  @history.record(before)
  sound.shove()
}

pub fn undo_shove() { @history.undo(edit @play) }

pub fn enter(number: Int) {
  @room_number = number
  @play = new_play(rooms.all[number])
  @history.clear()
}

pub fn start_over() { enter(@room_number) }

task slide {
  run while @is_sliding

  var last_frame = await Window.next_frame(), seconds_owed = 0.0
  loop {
    now = await Window.next_frame()

    // A hidden tab gets no frames, so a long gap counts as a short one.
    seconds_owed += min(now - last_frame, 100.0) / 1000.0
    last_frame = now
    while seconds_owed >= tick {
      seconds_owed -= tick
      bumps = @play.job.advance()
      if bumps.first() is some(bump) { sound.knock(bump.speed) }
      if @job.is_still() { return come_to_rest() }
    }
  }
}

fn come_to_rest() {
  if @job.is_done() {
    progress.record(@job)
    sound.finished()
  } else if @job.status(@selected) == :missed or @job.is_lost(@selected) {
    // The piece stays selected, since the next move is most likely Undo.
    sound.missed()
  } else {
    @play.selected = @job.first_ready() else @selected
    sound.placed()
  }
}
