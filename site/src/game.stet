// The state of the game, and the things that a player can do to it.
import ./aim { Aim }
import ./body { tick }
import ./drafting { Edition }
import ./finish
import ./fittings { Part }
import ./forecast { Forecast }
import ./house { House, Place }
import ./layout { Chalked, Spot }
import ./progress
import ./puzzle { Puzzle }
import ./sound
import ./stars
import ./studio

var house = House(progress.first_unfinished() else 0)

// The room that the latest good link held.
pub var friends: Puzzle? = none

// Which of the draft's editions is in the house, once one is.
var tried_edition: Edition? = none

// While the editor is open, the room that it was opened from waits in `house.here`.
pub var is_editing = false

pub live place = @house.place
live play = @house.here.play
pub live current_try = @house.current_try()
pub live job = @play.job
pub live selected = @play.selected
pub live body = @job.bodies[@selected]
pub live fittings = @job.kit.fitted[@selected]
pub live aim = @play.aims[@play.selected]
pub live is_sliding = not @job.is_still()
pub live can_shove = @job.is_ready(@selected)
pub live can_chalk = is_in(:draft) and not @is_sliding and not @body.is_gone()
pub live forecast = Forecast.of(@job, @selected, @aim)
pub live can_undo = not @house.here.steps.is_empty()
pub live has_just_started_over = @house.here.has_just_started_over

// The finish that a made room's Hint shows.
pub live puzzle = match @place {
  :numbered(_) => none
  :friend => @friends
  :draft => studio.puzzle
}

pub live has_hint = @place is :numbered(_) or @puzzle is not none

pub live title = if @place == :draft {
  studio.title
} else {
  @puzzle?.draft.title else @job.room.title
}

pub fn select(piece: Int) { @house.here.select(piece) }

// Choosing the part that a leg already has leaves a wheel at its angle.
pub fn fit(leg: Int, part: Part) {
  if @fittings[leg].part() != part { @house.here.fit(leg, part.fitting()) }
}

// This goes on for as long as the box lasts.
pub fn fit_every_leg(part: Part) {
  for leg in 0..@fittings.size { fit(leg, part) }
}

pub fn fit_next(leg: Int) { @house.here.fit(leg, @job.kit.next_choice(@selected, leg)) }

pub fn turn_wheel(leg: Int) { @house.here.fit(leg, @fittings[leg].turned()) }

pub fn set_aim(new_aim: Aim) { @house.here.set_aim(new_aim) }

pub fn shove() {
  if @house.here.shove() { sound.shove() }
}

pub fn undo() {
  @house.here.undo()

  // New chalk may have finished an earlier try. That isn't the latest finish, so a tie won't do.
  if @place == :draft and stars.earned(@job) > (studio.puzzle?.stars else 0) { finish_room() }
}

pub fn chalk() {
  if not @can_chalk { return }
  if not studio.chalk(@tried_edition, Chalked { kind: @body.kind, spot: Spot.of(@body.pose) }) {
    return
  }

  @house.rechalk(studio.current.room().outlines)
  if @job.is_done() { finish_room() } else { sound.placed() }
}

pub fn is_in(door: Place) -> Bool { not @is_editing and @place == door }

pub fn enter(door: Place) {
  @house.enter(door)
  @is_editing = false
}

pub fn open_editor() {
  @house.here.leave()
  @is_editing = true
}

pub fn try_draft() {
  if not studio.can_try { return }
  if not studio.is_current(@tried_edition) {
    @tried_edition = studio.edition
    @house.put_in(:draft, studio.current.room())
  }

  enter(:draft)
}

// Another tab may edit the draft while it's being played here, and may leave it with a problem.
task follow_draft {
  restart on studio.edition

  if is_in(:draft) and not studio.is_current(@tried_edition) { open_editor() }
}

// The same link again leads back to its room as it was left.
pub fn visit_friend(sent: Puzzle) {
  if @friends?.draft != sent.draft {
    @friends = sent
    @house.put_in(:friend, sent.draft.layout.room())
  }

  enter(:friend)
}

pub fn start_over() { @house.here.start_over() }

task slide {
  run while @is_sliding

  var last_frame = await Window.next_frame(), seconds_owed = 0.0
  loop {
    now = await Window.next_frame()

    // A hidden tab gets no frames, so a long gap counts as a short one.
    seconds_owed += min(now - last_frame, 100.0) / 1000.0
    last_frame = now
    while seconds_owed >= tick {
      seconds_owed -= tick
      bumps = @house.here.advance()
      if bumps.first() is some(bump) { sound.knock(bump.speed) }
      if @job.is_still() { return come_to_rest() }
    }
  }
}

fn finish_room() {
  match @place {
    :numbered(_) => progress.record(@place, @job)
    :draft => studio.record(@tried_edition, finish.shoves_in(@house.here))
    :friend => {}
  }

  sound.finished()
}

fn come_to_rest() {
  if @job.is_done() {
    finish_room()
  } else if @job.status(@selected) == :missed or @job.is_lost(@selected) {
    // The piece stays selected, since the next move is most likely Undo.
    sound.missed()
  } else {
    select(@job.first_ready() else @selected)
    sound.placed()
  }
}
