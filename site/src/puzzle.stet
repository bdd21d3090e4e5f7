// A made room, and the check that it can be done.
import bytes { Bytes }
import json { Json }
import ./finish { Shove, Turn, follow, turns_for }
import ./geometry { Pose }
import ./layout { Layout, Limit, is_title }
import ./problems
import ./stars { Stars }

// This is what's saved, and what a link holds. `finish` is empty until there is one.
pub data Draft { title: Text, layout: Layout, finish: List<Shove> = [] }
pub Draft is Json, Bytes

pub fn Draft.broken_limit(self) -> Limit? {
  claim (result is none) == (1 <= @title.char_count() <= 40 and @layout.broken_limit() is none)

  if is_title(@title) { @layout.broken_limit() } else { :title_length }
}

// A draft that's known to be doable. Only `Puzzle.of` can make one.
pub type Puzzle {
  pub readonly draft: Draft,
  pub readonly hint: List<Turn>,
  pub readonly starts: List<Pose>,
  pub readonly stars: Stars,
}

// Following the hint finishes the room, with one shove a piece at most.
pub spec fn Puzzle.can_be_done(self) -> Bool {
  shoves_once = every later, turn in @hint {
    every earlier in 0..later { @hint[earlier].move.piece != turn.move.piece }
  }

  shoves_once and follow(@draft.layout.room(), @hint) is some(end) and end.job.is_done()
}

pub fn Puzzle.of(draft: Draft) -> Puzzle? {
  claim if result is some(puzzle) { identical(puzzle.draft, draft) and puzzle.can_be_done() }
  claim if result is not none {
    draft.broken_limit() is none and problems.found_in(draft.layout).is_empty()
  }

  // A draft that has never been finished has no link.
  claim if draft.finish.is_empty() { result is none }

  if draft.broken_limit() is not none { return none }
  if not problems.found_in(draft.layout).is_empty() { return none }
  room = draft.layout.room()
  hint = try turns_for(room, draft.finish)
  outcome = try follow(room, hint)
  if not outcome.job.is_done() { return none }
  Puzzle { draft, hint, starts: outcome.starts, stars: stars.earned(outcome.job) }
}
