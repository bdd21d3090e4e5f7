// The state of the editor, and the things that a maker can do to the draft.
import json
import storage
import widgets/toasts
import ./drafting { Drafting }
import ./layout { Layout, Limit }
import ./measures { Measure }
import ./problems
import ./puzzle { Draft }
import ./rooms
import ./things { Thing }
import ./words

const first_draft = Draft { title: rooms.all[0].title, layout: Layout.of(rooms.all[0]) }

fn read_saved(text: Str) -> Draft? {
  draft = try json.try_decode<Draft>(text)
  if draft.broken_limit() is none { draft } else { none }
}

live saved =
  storage.slot("draft", first_draft, from_text: read_saved, on.outside_change: catch_up())

var drafting = Drafting(@saved.value)
var chosen = Thing.piece(0)

pub live title = @drafting.draft.title
pub live shown = @drafting.draft.layout
pub live can_undo = @drafting.can_undo()
pub live faults = problems.found_in(@shown)

// Undo may have taken away the thing that was chosen, but there's always a door.
pub live selected = if things.all_in(@shown).has(@chosen) { @chosen } else { Thing.door }

fn catch_up() { @drafting.adopt(@saved.value) }

fn save() {
  if @drafting.draft != @saved.value { @saved.set(@drafting.draft) }
}

pub fn refuse(reason: Str) { toasts.show(reason, kind: :error, duration: 8s) }

// Returns false if the edit breaks a limit.
fn make(change: fn(edit Drafting) fails Limit) -> ignorable Bool {
  change(edit @drafting) catch limit {
    refuse(words.reason(limit))
    return false
  }

  save()
  true
}

fn rearrange(change: fn(edit Layout)) -> ignorable Bool {
  var changed = copy @drafting.draft.layout
  change(edit changed)
  make(it => it.lay_out(changed))
}

pub fn select(thing: Thing) { @chosen = thing }

pub fn rename(new_title: Text) { make(it => it.rename(new_title)) }

pub fn set_measure(thing: Thing, measure: Measure, number: Int) {
  rearrange(it => measures.set(edit it, thing, measure, number))
}

pub fn undo() {
  @drafting.undo()
  save()
}
