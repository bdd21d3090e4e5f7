// All that's been done in one room: how it stands now, and the steps that Undo can take back.
import ./aim { Aim, heading_of }
import ./bump { Bump }
import ./fittings { Fitting }
import ./goal { Outline }
import ./job { Job }
import ./room { Room }

// All that Undo brings back. Each piece remembers its own aim, so a near miss is easy to adjust.
// `try_number` goes up by one at each fresh start.
pub data Play { try_number: Int, job: Job, selected: Int, aims: List<Aim> }

fn new_play(room: Room, try_number: Int) -> Play {
  aims = room.pieces.map(piece => Aim { heading: heading_of(piece.start.angle) })
  Play { try_number, job: Job(room), selected: 0, aims }
}

// `steps` has the room as it was just before each step, with the latest last.
pub type Tries {
  pub readonly play: Play,
  pub readonly steps: List<Play> = [],
  pub readonly has_just_started_over: Bool = false,
}
  // Undo never leads to another room, or to a piece that's moving.
  claim every step in @steps {
    identical(step.job.room, @play.job.room) and step.job.is_still()
  }

  // During a slide, the latest step is a shove, and not a fresh start.
  claim @play.job.is_still()
    or (@steps.last() is some(step) and step.try_number == @play.try_number)

  // No piece has two shoves in one try.
  claim every step in @steps { can_precede(step, @play) }
  claim every later in 0..@steps.size {
    every earlier in 0..later { can_precede(@steps[earlier], @steps[later]) }
  }

// A step in the same try shoved its selected piece for the first time, and that isn't forgotten.
spec fn can_precede(step: Play, later: Play) -> Bool {
  if step.try_number != later.try_number { return step.try_number < later.try_number }
  step.job.is_shoved.get(step.selected) == false and later.job.is_shoved.get(step.selected) == true
}

spec fn is_same_try(a: Play, b: Play) -> Bool {
  identical(a.job.room, b.job.room) and a.try_number == b.try_number
}

// The room as it is, or as it was just before the slide that's under way.
pub spec fn Tries.play_at_rest(self) -> Play {
  if @play.job.is_still() { @play } else { @steps[@steps.size - 1] }
}

pub spec fn Tries.steps_at_rest(self) -> [Play] {
  if @play.job.is_still() { @steps } else { @steps[..@steps.size - 1] }
}

spec fn Play.is_as_it_began(self) -> Bool {
  @job == Job(@job.room) and @aims == new_play(@job.room, 1).aims
}

pub fn Tries.new(room: Room) -> Tries {
  claim identical(result.play.job, Job(room)) and result.steps.is_empty()

  Tries { play: new_play(room, 1) }
}

pub fn Tries.select(edit self, piece: Int) {
  claim identical(@steps, old @steps) and is_same_try(@play, old @play)
  claim identical(@play.job, old @play.job)

  if @play.job.is_still() { @play.selected = piece }
}

pub fn Tries.fit(edit self, leg: Int, fitting: Fitting) {
  claim identical(@steps, old @steps) and is_same_try(@play, old @play)

  if @play.job.kit.fitted[@play.selected][leg] == fitting { return }
  if @play.job.fit(@play.selected, leg, fitting) { @has_just_started_over = false }
}

pub fn Tries.set_aim(edit self, aim: Aim) {
  claim identical(@steps, old @steps) and is_same_try(@play, old @play)
  claim identical(@play.job, old @play.job)

  if not @play.job.is_ready(@play.selected) or @play.aims[@play.selected] == aim { return }
  @play.aims[@play.selected] = aim
  @has_just_started_over = false
}

pub fn Tries.shove(edit self) -> ignorable Bool {
  claim result == old @play.job.is_ready(@play.selected)
  claim if result { identical(@steps, old @steps + [old @play]) } else { identical(self, old self) }
  claim is_same_try(@play, old @play)

  before = @play
  if not @play.job.shove(before.selected, before.aims[before.selected]) { return false }
  @steps.push(before)
  @has_just_started_over = false
  true
}

pub fn Tries.advance(edit self) -> ignorable List<Bump> {
  claim identical(@steps, old @steps) and is_same_try(@play, old @play)

  @play.job.advance()
}

pub fn Tries.undo(edit self) {
  claim if old @steps.is_empty() {
    identical(self, old self)
  } else {
    identical(@steps + [@play], old @steps)
  }

  @play = @steps.pop() else return
  @has_just_started_over = false
}

spec fn Play.is_rechalked(self, before: Play, outlines: List<Outline>) -> Bool {
  @job.is_rechalked(before.job, outlines) and identical(self, Play { ..before, job: @job })
}

// This isn't a step. Every step gets the new chalk too, so that Undo leaves it in place.
pub fn Tries.rechalk(edit self, outlines: List<Outline>) {
  claim @play.is_rechalked(old @play, outlines)
  claim @steps.size == old @steps.size
  claim every i, step in old @steps { @steps[i].is_rechalked(step, outlines) }

  @play.job.rechalk(outlines)
  for edit step in @steps { step.job.rechalk(outlines) }
}

// Nothing is kept with a piece moving, so a shove that's cut short is taken back.
fn Tries.stop_slide(edit self) {
  if not @play.job.is_still() { @undo() }
}

pub fn Tries.start_over(edit self) {
  spec left = old @play_at_rest()
  spec earlier = old @steps_at_rest()
  claim identical(@play.job.room, old @play.job.room) and @play.selected == 0
  claim if left.is_as_it_began() {
    identical(@play, Play { ..left, selected: 0 }) and identical(@steps[..], earlier)
  } else {
    identical(@play, new_play(left.job.room, left.try_number + 1))
      and identical(@steps[..], earlier + [left])
  }

  @stop_slide()
  fresh = new_play(@play.job.room, @play.try_number + 1)
  if @play.job == fresh.job and @play.aims == fresh.aims {
    @play.selected = fresh.selected
  } else {
    @steps.push(replace(edit @play, fresh))
    @has_just_started_over = true
  }
}

pub fn Tries.leave(edit self) {
  claim identical(@play, old @play_at_rest()) and identical(@steps[..], old @steps_at_rest())

  @stop_slide()
  @has_just_started_over = false
}

fn started_over_and_undone(tries: Tries) -> Tries? {
  var after = tries
  after.start_over()
  after.undo()
  after
}

pub proof fn undoing_a_fresh_start_loses_nothing_but_a_slide(before: Tries, after: Tries) {
  require not before.play_at_rest().is_as_it_began()
  require identical(started_over_and_undone(before), some(after))

  claim identical(after.play, before.play_at_rest())
  claim identical(after.steps[..], before.steps_at_rest())
}
