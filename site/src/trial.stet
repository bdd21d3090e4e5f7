// Trying the draft: all that sets its play apart from any other room's.
import ./drafting { Edition }
import ./game
import ./layout { Chalked, Spot }
import ./sound
import ./stars
import ./studio

// The edition of the draft that's in the house, once one is.
var tried: Edition? = none

pub live can_chalk = game.is_in(:draft) and not game.is_sliding and not game.body.is_gone()

// The play goes on from where it was left, unless the draft has been edited since.
pub fn enter() {
  if not studio.can_try { return }
  if not studio.is_current(@tried) {
    @tried = studio.edition
    game.put_in_draft(studio.current.room())
  }

  game.enter(:draft)
}

// Another tab may edit the draft while it's being played here, and may leave it with a problem.
task leave_if_edited {
  restart on studio.edition

  if game.is_in(:draft) and not studio.is_current(@tried) { game.open_editor() }
}

pub fn record_finish() { studio.record(@tried, game.shoves_so_far()) }

// New chalk can finish the room with no slide to end it.
fn finish_in_place() {
  record_finish()
  sound.finished()
}

pub fn chalk() {
  if not @can_chalk { return }
  mark = Chalked { kind: game.body.kind, spot: Spot.of(game.body.pose) }
  if not studio.chalk(@tried, mark) { return }
  game.rechalk(studio.current.room().outlines)
  if game.job.is_done() { finish_in_place() } else { sound.placed() }
}

// Undo may bring back an earlier try that new chalk has finished. That isn't the latest finish, so
// a tie won't do.
pub fn after_undo() {
  if game.place != :draft { return }
  if stars.earned(game.job) > (studio.puzzle?.stars else 0) { finish_in_place() }
}
