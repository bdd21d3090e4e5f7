// All that's been done in one room: how it stands now, and the steps that Undo can take back.
import ./aim { Aim, heading_of }
import ./fittings { Fitting }
import ./job { Job }
import ./physics { Bump }
import ./room { Room }

// All that Undo brings back. Each piece remembers its own aim, so a near miss is easy to adjust.
// `try_number` goes up by one at each fresh start.
pub data Play { try_number: Int, job: Job, selected: Int, aims: List<Aim> }

fn new_play(room: Room, try_number: Int) -> Play {
  aims = room.pieces.map(piece => Aim { heading: heading_of(piece.start.angle) })
  Play { try_number, job: Job(room), selected: 0, aims }
}

// `steps` has the room as it was just before each step, with the latest last.
pub type Tries {
  pub readonly play: Play,
  pub readonly steps: List<Play> = [],
  pub readonly has_just_started_over: Bool = false,
}

pub fn Tries.new(room: Room) -> Tries { Tries { play: new_play(room, 1) } }

pub fn Tries.select(edit self, piece: Int) {
  if @play.job.is_still() { @play.selected = piece }
}

pub fn Tries.fit(edit self, leg: Int, fitting: Fitting) {
  if @play.job.kit.fitted[@play.selected][leg] == fitting { return }
  if @play.job.fit(@play.selected, leg, fitting) { @has_just_started_over = false }
}

pub fn Tries.set_aim(edit self, aim: Aim) {
  if not @play.job.is_ready(@play.selected) or @play.aims[@play.selected] == aim { return }
  @play.aims[@play.selected] = aim
  @has_just_started_over = false
}

pub fn Tries.shove(edit self) -> ignorable Bool {
  before = @play
  if not @play.job.shove(before.selected, before.aims[before.selected]) { return false }
  @steps.push(before)
  @has_just_started_over = false
  true
}

pub fn Tries.advance(edit self) -> ignorable List<Bump> { @play.job.advance() }

pub fn Tries.undo(edit self) {
  @play = @steps.pop() else return
  @has_just_started_over = false
}

// Nothing is kept with a piece moving, so a shove that's cut short is taken back.
fn Tries.stop_slide(edit self) {
  if not @play.job.is_still() { @undo() }
}

pub fn Tries.start_over(edit self) {
  @stop_slide()
  fresh = new_play(@play.job.room, @play.try_number + 1)
  if @play.job == fresh.job and @play.aims == fresh.aims {
    @play.selected = fresh.selected
  } else {
    @steps.push(replace(edit @play, fresh))
    @has_just_started_over = true
  }
}

pub fn Tries.leave(edit self) {
  @stop_slide()
  @has_just_started_over = false
}
