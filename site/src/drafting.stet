// The one draft, and the steps that the editor's Undo can take back.
import ./finish { Shove }
import ./layout { Chalked, Layout, Limit, is_title }
import ./puzzle { Draft, Puzzle }

// Each holds what was there before. A renaming holds only the title, so that undoing it doesn't
// lose a finish that came later.
type Step = renamed(Text) | changed(Draft)

// The draft is still the same room for as long as its edition is the same. That goes up whenever
// its play has to begin afresh, so a renaming, a finish and chalking leave it alone.
pub type Edition = Int

pub type Drafting {
  pub readonly draft: Draft,
  steps: List<Step> = [],
  pub readonly edition: Edition = 0,
}
  // The draft keeps the limits, and so does any that Undo can bring back.
  claim @draft.broken_limit() is none
  claim every step in @steps {
    match step {
      :renamed(title) => is_title(title)
      :changed(before) => before.broken_limit() is none
    }
  }

pub fn Drafting.new(draft: Draft) -> Drafting {
  require draft.broken_limit() is none

  Drafting { draft }
}

pub fn Drafting.can_undo(self) -> Bool { not @steps.is_empty() }

pub fn Drafting.rename(edit self, title: Text) {
  claim succeeds == is_title(title)
  claim if fails { identical(self, old self) }

  // The finish stays, and the play goes on.
  claim if succeeds {
    identical(@draft, Draft { ..old @draft, title }) and @edition == old @edition
  }

  if not is_title(title) { fail Limit.title_length }
  if title == @draft.title { return }
  @steps.push(:renamed(replace(edit @draft.title, title)))
}

// An edit is one step, which holds the whole draft and its finish, and it begins the play afresh.
spec fn Drafting.follows_from(self, before: Drafting) -> Bool {
  identical(@steps[..], before.steps + [Step.changed(before.draft)]) and @edition > before.edition
}

// An entry that changes nothing isn't an edit.
pub fn Drafting.lay_out(edit self, layout: Layout) {
  claim succeeds == (layout.broken_limit() is none)
  claim if fails or layout == old @draft.layout {
    identical(self, old self)
  } else {
    @follows_from(old self) and identical(@draft, Draft { title: old @draft.title, layout })
  }

  if layout != @draft.layout { @replace_with(copy @draft.title, layout) }
}

pub fn Drafting.replace_with(edit self, title: Text, layout: Layout) {
  claim succeeds == (is_title(title) and layout.broken_limit() is none)
  claim if fails {
    identical(self, old self)
  } else {
    @follows_from(old self) and identical(@draft, Draft { title, layout, finish: [] })
  }

  unfinished = Draft { title, layout }
  if unfinished.broken_limit() is some(limit) { fail limit }
  @steps.push(:changed(replace(edit @draft, unfinished)))
  @edition += 1
}

// This is the one change to the layout that the play goes on through. It returns false if the
// outline is there already.
pub fn Drafting.chalk(edit self, mark: Chalked) -> ignorable Bool {
  spec before = old @draft.layout.chalk
  claim result == not before.has(mark)
  claim if not result { identical(self, old self) }
  claim @edition == old @edition

  // It's one step, it drops the finish, and all else but the chalk is as it was.
  claim if result {
    identical(@steps[..], old @steps + [Step.changed(old @draft)])
      and @draft.finish.is_empty()
      and @draft.title == old @draft.title
      and identical(@draft.layout, Layout { ..old @draft.layout, chalk: @draft.layout.chalk })
  }

  // That kind has just this outline, and no other kind's is moved, added or rubbed out.
  claim @draft.layout.chalk.has(mark)
  claim every it in @draft.layout.chalk { it.kind != mark.kind or it == mark }
  claim every i, it in before { it.kind == mark.kind or @draft.layout.chalk.get(i) == it }
  claim every it in @draft.layout.chalk { it == mark or before.has(it) }

  if @draft.layout.chalk.has(mark) { return false }
  var unfinished = Draft { title: @draft.title, layout: @draft.layout }
  unfinished.layout.put_chalk(mark)
  @steps.push(:changed(replace(edit @draft, unfinished)))
  true
}

pub fn Drafting.undo(edit self) {
  claim identical(@steps[..], (old @steps)[..max(0, old @steps.size - 1)])
  claim match (old @steps).last() {
    none => identical(self, old self)
    some(:renamed(title)) =>
      identical(@draft, Draft { ..old @draft, title }) and @edition == old @edition
    some(:changed(before)) => identical(@draft, before) and @edition > old @edition
  }

  match @steps.pop() else return {
    :renamed(title) => @draft.title = title
    :changed(before) => {
      @draft = before
      @edition += 1
    }
  }
}

fn stars_of(draft: Draft) -> Int { Puzzle.of(draft)?.stars else 0 }

// Whether a finish does the draft's room, for no fewer stars than the one that it has.
fn can_replace_finish(draft: Draft, finish: List<Shove>) -> Bool {
  stars_of(Draft { ..draft, finish }) >= max(1, stars_of(draft))
}

// Keeps the finish with the most stars, and the latest among equals.
pub fn Drafting.record(edit self, finish: List<Shove>) {
  // Playing never changes the draft, or its steps.
  claim @draft.title == old @draft.title and identical(@draft.layout, old @draft.layout)
  claim identical(@steps, old @steps) and @edition == old @edition

  spec earned = stars_of(Draft { ..old @draft, finish })
  spec is_best = earned > 0 and earned >= stars_of(old @draft)
  claim identical(@draft.finish, if is_best { finish } else { old @draft.finish })

  if can_replace_finish(@draft, finish) { @draft.finish = finish }
}

// Playing changes nothing but the finish, and never for a worse one.
fn could_come_of_playing(before: Draft, after: Draft) -> Bool {
  after.title == before.title
    and after.layout == before.layout
    and (after.finish == before.finish or can_replace_finish(before, after.finish))
}

// Takes the draft that another tab has saved. If that tab edited it, this tab's steps would undo
// that work, so they go.
pub fn Drafting.adopt(edit self, draft: Draft) {
  require draft.broken_limit() is none

  claim @draft == draft
  claim (@edition == old @edition) == (draft.layout == old @draft.layout)

  // Play can only bring a finish that's at least as good, so any other change took an edit. Play
  // costs this tab no step, and after an edit there's none left that could undo it.
  spec is_same_room = draft.title == old @draft.title and draft.layout == old @draft.layout
  spec is_as_good =
    stars_of(Draft { ..old @draft, finish: draft.finish }) >= max(1, stars_of(old @draft))
  claim if is_same_room and (is_as_good or draft.finish == old @draft.finish) {
    identical(@steps, old @steps)
  } else {
    @steps.is_empty()
  }

  if not could_come_of_playing(@draft, draft) { @steps.clear() }
  if draft.layout != @draft.layout { @edition += 1 }
  @draft = draft
}
