// The state of the game, and the moves that every room shares. The draft's own are in trial.stet.
import ./aim { Aim }
import ./body { tick }
import ./finish { Shove }
import ./fittings { Part }
import ./forecast { Forecast }
import ./goal { Outline }
import ./house { House, Place }
import ./progress
import ./puzzle { Puzzle }
import ./room { Room }
import ./sound
import ./studio
import ./trial

var house = House(progress.first_unfinished() else 0)

// The room that the latest good link held.
pub var friends: Puzzle? = none

// While the editor is open, the room that it was opened from waits in `house.here`.
pub var is_editing = false

pub live place = @house.place
live play = @house.here.play
pub live current_try = @house.current_try()
pub live job = @play.job
pub live selected = @play.selected
pub live body = @job.bodies[@selected]
pub live fittings = @job.kit.fitted[@selected]
pub live aim = @play.aims[@play.selected]
pub live is_sliding = not @job.is_still()
pub live can_shove = @job.is_ready(@selected)
pub live forecast = Forecast.of(@job, @selected, @aim)
pub live can_undo = not @house.here.steps.is_empty()
pub live has_just_started_over = @house.here.has_just_started_over

// The finish that a made room's Hint shows.
pub live puzzle = match @place {
  :numbered(_) => none
  :friend => @friends
  :draft => studio.puzzle
}

pub live has_hint = @place is :numbered(_) or @puzzle is not none

pub live title = match @place {
  :numbered(_) => @job.room.title
  :friend => @friends?.draft.title else panic("that door is only there once a link is opened")
  :draft => studio.title
}

pub fn select(piece: Int) { @house.here.select(piece) }

// Choosing the part that a leg already has leaves a wheel at its angle.
pub fn fit(leg: Int, part: Part) {
  if @fittings[leg].part() != part { @house.here.fit(leg, part.fitting()) }
}

// This goes on for as long as the box lasts.
pub fn fit_every_leg(part: Part) {
  for leg in 0..@fittings.size { fit(leg, part) }
}

pub fn fit_next(leg: Int) { @house.here.fit(leg, @job.kit.next_choice(@selected, leg)) }

pub fn turn_wheel(leg: Int) { @house.here.fit(leg, @fittings[leg].turned()) }

pub fn set_aim(new_aim: Aim) { @house.here.set_aim(new_aim) }

pub fn shove() {
  if @house.here.shove() { sound.shove() }
}

pub fn undo() {
  @house.here.undo()
  trial.after_undo()
}

pub fn start_over() { @house.here.start_over() }

pub fn is_in(door: Place) -> Bool { not @is_editing and @place == door }

pub fn enter(door: Place) {
  @house.enter(door)
  @is_editing = false
}

pub fn open_editor() {
  @house.here.leave()
  @is_editing = true
}

// The same link again leads back to its room as it was left.
pub fn visit_friend(sent: Puzzle) {
  if @friends?.draft != sent.draft {
    @friends = sent
    @house.put_in(:friend, sent.draft.layout.room())
  }

  enter(:friend)
}

// These are for trial.stet, since the house is private to this file.
pub fn shoves_so_far() -> List<Shove> { finish.shoves_in(@house.here) }
pub fn put_in_draft(room: Room) { @house.put_in(:draft, room) }
pub fn rechalk(outlines: List<Outline>) { @house.rechalk(outlines) }

task slide {
  run while @is_sliding

  var last_frame = await Window.next_frame(), seconds_owed = 0.0
  loop {
    now = await Window.next_frame()

    // A hidden tab gets no frames, so a long gap counts as a short one.
    seconds_owed += min(now - last_frame, 100.0) / 1000.0
    last_frame = now
    while seconds_owed >= tick {
      seconds_owed -= tick
      bumps = @house.here.advance()
      if bumps.first() is some(bump) { sound.knock(bump.speed) }
      if @job.is_still() { return come_to_rest() }
    }
  }
}

fn finish_room() {
  match @place {
    :numbered(_) => progress.record(@place, @job)
    :draft => trial.record_finish()
    :friend => {}
  }

  sound.finished()
}

fn come_to_rest() {
  if @job.is_done() {
    finish_room()
  } else if @job.status(@selected) == :missed or @job.is_lost(@selected) {
    // The piece stays selected, since the next move is most likely Undo.
    sound.missed()
  } else {
    select(@job.first_ready() else @selected)
    sound.placed()
  }
}
