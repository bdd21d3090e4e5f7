// The one draft, and the steps that the editor's Undo can take back.
import ./finish { Shove }
import ./layout { Layout, Limit, is_title }
import ./puzzle { Draft, Puzzle }

// Each holds what was there before. A renaming holds only the title, so that undoing it doesn't
// lose a finish that came later.
type Step = renamed(Text) | changed(Draft)

// `edition` goes up whenever the draft's play has to begin afresh.
pub type Drafting {
  pub readonly draft: Draft,
  steps: List<Step> = [],
  pub readonly edition: Int = 0,
}

pub fn Drafting.new(draft: Draft) -> Drafting {
  require draft.broken_limit() is none

  Drafting { draft }
}

pub fn Drafting.can_undo(self) -> Bool { not @steps.is_empty() }

pub fn Drafting.rename(edit self, title: Text) {
  if not is_title(title) { fail Limit.title_length }
  if title == @draft.title { return }
  @steps.push(:renamed(replace(edit @draft.title, title)))
}

// An entry that changes nothing isn't an edit.
pub fn Drafting.lay_out(edit self, layout: Layout) {
  if layout != @draft.layout { @replace_with(copy @draft.title, layout) }
}

pub fn Drafting.replace_with(edit self, title: Text, layout: Layout) {
  unfinished = Draft { title, layout }
  if unfinished.broken_limit() is some(limit) { fail limit }
  @steps.push(:changed(replace(edit @draft, unfinished)))
  @edition += 1
}

pub fn Drafting.undo(edit self) {
  match @steps.pop() else return {
    :renamed(title) => @draft.title = title
    :changed(before) => {
      @draft = before
      @edition += 1
    }
  }
}

fn stars_of(draft: Draft) -> Int { Puzzle.of(draft)?.stars else 0 }

// Keeps the finish with the most stars, and the latest among equals.
pub fn Drafting.record(edit self, finish: List<Shove>) {
  finished = Draft { ..@draft, finish }
  if stars_of(finished) >= max(1, stars_of(@draft)) { @draft = finished }
}

// Takes the draft that another tab has saved. This tab's steps would undo that work, so they go.
pub fn Drafting.adopt(edit self, draft: Draft) {
  require draft.broken_limit() is none

  if draft == @draft { return }
  if draft.layout != @draft.layout { @edition += 1 }
  @draft = draft
  @steps.clear()
}
