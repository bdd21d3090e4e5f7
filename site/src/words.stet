// What the page says about how the job is going.
import ./floor
import ./job { Job }
import ./room { Piece }

// A few words on one piece, for the checklist.
pub fn progress_of(job: Job, piece: Int) -> Text {
  match job.status(piece) {
    :waiting => destination_of(job, piece)
    :sliding => "Sliding…"
    :kept => "Kept, {job.centimetres_off(piece) else 0} cm off centre"
    :gone => "Out of the door"
    :missed => miss_of(job, piece)
  }
}

fn destination_of(job: Job, piece: Int) -> Str {
  if job.room.outline_for(piece) is none { return "Has to go" }
  twin = job.room.twin_of(piece) else return "Has to stay"
  match job.status(twin) {
    :kept => "Has to go"
    :gone => "Has to stay"
    else => "May stay or go"
  }
}

fn miss_of(job: Job, piece: Int) -> Text {
  body = job.bodies[piece]
  if body.corners().any(corner => corner.x > floor.width + 1.0) { return "Stuck in the doorway" }
  outline = job.room.outline_for(piece) else return "Missed"
  outside = outline.corners_outside(body).size
  if outside == body.corners().size { return "Missed" }
  "{outside.with_noun("corner", "corners")} over the chalk"
}

// A sentence on what to do next.
pub fn advice(job: Job) -> Text {
  if not job.is_still() { return "Stand back…" }
  if job.is_done() { return "Everything is where it belongs." }
  if lost_keeper(job) is some(lost) {
    return "One {lost.kind.name} had to stay, and there’s none left indoors. Undo that."
  }

  missed =
    first_miss(job) else return "Choose the fittings, aim, and shove. Each piece gets one shove."
  if job.first_ready() is none {
    return "{missed.name()} isn’t in place. Undo, and try again."
  }

  "{missed.name()} isn’t in place. Undo, or knock it there with another piece."
}

// A piece that has gone, although its outline has nothing else to fill it.
fn lost_keeper(job: Job) -> Piece? {
  for i, piece in job.room.pieces {
    twin = job.room.twin_of(i) else i
    are_gone = job.status(i) == :gone and job.status(twin) == :gone
    if are_gone and job.room.outline_for(i) is not none { return piece }
  }

  none
}

fn first_miss(job: Job) -> Piece? {
  for i, piece in job.room.pieces {
    if job.status(i) == :missed { return piece }
  }

  none
}

pub fn offset(percent: Int) -> Text {
  if percent == 0 { return "middle" }
  "{percent.abs()}% {if percent < 0 { "left" } else { "right" }}"
}

// A heading from -180 to 179, where a negative one points up the page.
pub fn signed(heading: Int) -> Int {
  if heading < 180 { heading } else { heading - 360 }
}

pub fn letter(leg: Int) -> Str { ["A", "B", "C", "D"][leg] }
