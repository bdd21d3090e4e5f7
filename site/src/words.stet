// What the page says about how the job is going.
import ./fittings { Fitting }
import ./floor
import ./forecast { Forecast }
import ./job { Job }
import ./layout { Limit }
import ./room { Piece }

// A few words on one piece, for the checklist.
pub fn progress_of(job: Job, piece: Int) -> Text {
  match job.status(piece) {
    :waiting => destination_of(job, piece)
    :sliding => "Sliding…"
    :kept => "Kept, {job.centimetres_off(piece) else 0} cm off centre"
    :gone => "Out of the door"
    :missed => miss_of(job, piece)
  }
}

fn destination_of(job: Job, piece: Int) -> Str {
  if job.room.outline_for(piece) is none { return "Has to go" }
  twin = job.room.twin_of(piece) else return "Has to stay"
  match job.status(twin) {
    :kept => "Has to go"
    :gone => "Has to stay"
    else => "May stay or go"
  }
}

fn miss_of(job: Job, piece: Int) -> Text {
  if is_in_doorway(job, piece) { return "Stuck in the doorway" }
  strays = job.stray_corners(piece).size
  if strays == 0 { "Missed" } else { "{strays.with_noun("corner", "corners")} outside" }
}

fn is_in_doorway(job: Job, piece: Int) -> Bool {
  job.bodies[piece].corners().any(corner => corner.x > floor.width + 1.0)
}

pub fn prediction(forecast: Forecast) -> Text {
  (job, piece) = (forecast.after, forecast.piece)
  if forecast.bump is some(bump) {
    return if bump.against == :furniture { "Knocks into other furniture" } else { "Leaves a scuff" }
  }

  match job.status(piece) {
    :kept => "Fits the chalk, {job.centimetres_off(piece) else 0} cm off centre"
    :gone if job.is_lost(piece) => "Goes out, but has to stay"
    :gone => "Goes out of the door"
    _ if is_in_doorway(job, piece) => "Stops in the doorway"
    _ if job.stray_corners(piece).is_empty() => "Stops in the wrong place"
    else => "Stops with {miss_of(job, piece)} the chalk"
  }
}

// A sentence on what to do next.
pub fn advice(job: Job, has_just_started_over: Bool) -> Text {
  if has_just_started_over {
    return "The room is as it began. Undo brings your last try back."
  }

  if not job.is_still() { return "Stand back…" }
  if job.is_done() { return "Everything is where it belongs." }
  if first_piece(job, piece => job.is_lost(piece)) is some(lost) {
    return "One {lost.kind.name} had to stay, and there’s none left indoors. Undo that."
  }

  missed = first_piece(job, piece => job.status(piece) == :missed)
    else return "Drag the arrow to aim, and the hand to pick a point. Click a leg to change its fitting."
  if job.first_ready() is none {
    return "{missed.name()} isn’t in place. Undo, and try again."
  }

  "{missed.name()} isn’t in place. Undo, or knock it there with another piece."
}

fn first_piece(job: Job, is_wanted: fn(Int) -> Bool) -> Piece? {
  for i, piece in job.room.pieces {
    if is_wanted(i) { return piece }
  }

  none
}

// Why the editor won't take an entry.
pub table reason(limit: Limit) -> Text {
  :title_length           => "A title has 1 to {layout.longest_title} characters."
  :door_in_wall           => "The door has to be within the front wall, from 0 to {layout.floor_depth}."
  :door_width             => "The door has to be at least {layout.narrowest_door} cm wide."
  :block_count            => "A room has up to {layout.most_blocks} walls, counters, stairs, cartons and rugs in all."
  :block_size             => "That has to be at least {layout.thinnest_block} cm each way."
  :block_on_floor         => "That has to stay on the floor, which is {layout.floor_width} by {layout.floor_depth}."
  :one_piece(owner, kind) => "{owner.label} can have only one {kind.name}."
  :one_chalk(kind)        => "There can be only one chalk outline for the {kind.name}."
  :box_count              => "The box holds 0 to {layout.most_spares} of each part."
}

pub fn fitting(fitted: Fitting) -> Text {
  :wheel(tilt) = fitted else return fitted.part().name
  "wheel, {tilt.label}"
}

pub fn offset(percent: Int) -> Text {
  if percent == 0 { return "middle" }
  "{percent.abs()}% {if percent < 0 { "left" } else { "right" }}"
}

// A heading from -180 to 179, where a negative one points up the page.
pub fn signed(heading: Int) -> Int {
  if heading < 180 { heading } else { heading - 360 }
}

pub fn letter(leg: Int) -> Str { ["A", "B", "C", "D"][leg] }
