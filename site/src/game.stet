// The state of the game, and the things that a player can do to it.
import ./aim { Aim }
import ./body { tick }
import ./fittings { Part }
import ./forecast { Forecast }
import ./progress
import ./rooms
import ./sound
import ./tries { Tries }

pub var room_number = progress.first_unfinished() else 0
var here = Tries(rooms.all[@room_number])

live play = @here.play
pub live job = @play.job
pub live selected = @play.selected
pub live body = @job.bodies[@selected]
pub live fittings = @job.kit.fitted[@selected]
pub live aim = @play.aims[@play.selected]
pub live is_sliding = not @job.is_still()
pub live can_shove = @job.is_ready(@selected)
pub live forecast = Forecast.of(@job, @selected, @aim)
pub live can_undo = not @here.steps.is_empty()
pub live has_just_started_over = @here.has_just_started_over

pub fn select(piece: Int) { @here.select(piece) }

// Choosing the part that a leg already has leaves a wheel at its angle.
pub fn fit(leg: Int, part: Part) {
  if @fittings[leg].part() != part { @here.fit(leg, part.fitting()) }
}

// This goes on for as long as the box lasts.
pub fn fit_every_leg(part: Part) {
  for leg in 0..@fittings.size { fit(leg, part) }
}

pub fn fit_next(leg: Int) { @here.fit(leg, @job.kit.next_choice(@selected, leg)) }

pub fn turn_wheel(leg: Int) { @here.fit(leg, @fittings[leg].turned()) }

pub fn set_aim(new_aim: Aim) { @here.set_aim(new_aim) }

pub fn shove() {
  if @here.shove() { sound.shove() }
}

pub fn undo() { @here.undo() }

pub fn enter(number: Int) {
  @room_number = number
  @here = Tries(rooms.all[number])
}

pub fn start_over() { @here.start_over() }

task slide {
  run while @is_sliding

  var last_frame = await Window.next_frame(), seconds_owed = 0.0
  loop {
    now = await Window.next_frame()

    // A hidden tab gets no frames, so a long gap counts as a short one.
    seconds_owed += min(now - last_frame, 100.0) / 1000.0
    last_frame = now
    while seconds_owed >= tick {
      seconds_owed -= tick
      bumps = @here.advance()
      if bumps.first() is some(bump) { sound.knock(bump.speed) }
      if @job.is_still() { return come_to_rest() }
    }
  }
}

fn come_to_rest() {
  if @job.is_done() {
    progress.record(@job)
    sound.finished()
  } else if @job.status(@selected) == :missed or @job.is_lost(@selected) {
    // The piece stays selected, since the next move is most likely Undo.
    sound.missed()
  } else {
    select(@job.first_ready() else @selected)
    sound.placed()
  }
}
