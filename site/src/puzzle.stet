// A made room, and the check that it can be done.
import bytes { Bytes }
import json { Json }
import ./finish { Shove, Turn, follow, turns_for }
import ./geometry { Pose }
import ./layout { Layout, Limit, is_title }
import ./problems
import ./stars { Stars }

// This is what's saved, and what a link holds. `finish` is empty until there is one.
pub data Draft { title: Text, layout: Layout, finish: List<Shove> = [] }
pub Draft is Json, Bytes

pub fn Draft.broken_limit(self) -> Limit? {
  if is_title(@title) { @layout.broken_limit() } else { :title_length }
}

// A draft that's known to be doable. Only `Puzzle.of` can make one.
pub type Puzzle {
  pub readonly draft: Draft,
  pub readonly hint: List<Turn>,
  pub readonly starts: List<Pose>,
  pub readonly stars: Stars,
}

pub fn Puzzle.of(draft: Draft) -> Puzzle? {
  if draft.broken_limit() is not none { return none }
  if not problems.found_in(draft.layout).is_empty() { return none }
  room = draft.layout.room()
  hint = try turns_for(room, draft.finish)
  outcome = try follow(room, hint)
  if not outcome.job.is_done() { return none }
  Puzzle { draft, hint, starts: outcome.starts, stars: stars.earned(outcome.job) }
}
