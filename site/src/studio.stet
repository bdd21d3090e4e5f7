// The state of the editor, and the things that a maker can do to the draft.
import json
import storage
import widgets/toasts
import ./drafting { Drafting, Edition }
import ./finish { Shove }
import ./fittings { Fitting, Part }
import ./furniture { Kind }
import ./layout { Block, Chalked, Feature, Layout, Limit, Placed, Spot }
import ./measures { Measure }
import ./problems { found_in }
import ./puzzle { Draft, Puzzle }
import ./room { Owner }
import ./rooms
import ./things { Thing }
import ./words

const first_draft = Draft { title: rooms.all[0].title, layout: Layout.of(rooms.all[0]) }

fn read_saved(text: Str) -> Draft? {
  draft = try json.try_decode<Draft>(text)
  if draft.broken_limit() is none { draft } else { none }
}

live saved =
  storage.slot("draft", first_draft, from_text: read_saved, on.outside_change: catch_up())

var drafting = Drafting(@saved.value)
var chosen = Thing.piece(0)

// What a drag has made of an edition so far. It isn't an edit until it's let go.
type Preview { edition: Edition, layout: Layout }

var dragged: Preview? = none

pub live title = @drafting.draft.title
pub live current = @drafting.draft.layout
pub live edition = @drafting.edition
pub live shown = if @dragged is some(it) and is_current(it.edition) { it.layout } else { @current }
pub live can_try = found_in(@current).is_empty()
pub live can_undo = @drafting.can_undo()
pub live problems = found_in(@shown)
pub live culprits = @problems.flat_map(problem => problem.culprits())

// This is none until the draft has been finished as it now stands.
pub live puzzle = Puzzle.of(@drafting.draft)

// Undo may have taken away the thing that was chosen, but there's always a door.
pub live selected = if things.all_in(@shown).has(@chosen) { @chosen } else { Thing.door }

// Whether the draft is still the room that it was when a drag or a try began.
pub fn is_current(began_on: Edition?) -> Bool { began_on == @edition }

fn catch_up() { @drafting.adopt(@saved.value) }

fn save() {
  if @drafting.draft != @saved.value { @saved.set(@drafting.draft) }
}

pub fn refuse(reason: Str) { toasts.show(reason, kind: :error, duration: 8s) }

// Returns false if the edit breaks a limit.
fn make(change: fn(edit Drafting) fails Limit) -> ignorable Bool {
  change(edit @drafting) catch limit {
    refuse(words.reason(limit))
    return false
  }

  save()
  true
}

fn rearrange(change: fn(edit Layout)) -> ignorable Bool {
  var changed = copy @current
  change(edit changed)
  make(it => it.lay_out(changed))
}

pub fn select(thing: Thing) { @chosen = thing }

pub fn select_next() {
  all = things.all_in(@shown)
  select(all[((all.find(@selected) else panic("it isn't there")) + 1) % all.size])
}

pub fn rename(new_title: Text) { make(it => it.rename(new_title)) }

pub fn set_measure(thing: Thing, measure: Measure, number: Int) {
  rearrange(it => measures.set(edit it, thing, measure, number))
}

pub fn preview(so_far: Layout) { @dragged = Preview { edition: @edition, layout: so_far } }

pub fn drop_preview() { @dragged = none }

pub fn keep_preview() {
  so_far = copy @shown
  make(it => it.lay_out(so_far))
}

pub fn fit(piece: Int, leg: Int, fitting: Fitting) {
  rearrange(it => it.pieces[piece].fittings[leg] = fitting)
}

pub fn stock(part: Part, count: Int) {
  wanted = Size.of(count) else return refuse(words.reason(:box_count))
  rearrange(it => it.box.add(part, wanted - it.box.count(part)))
}

// A new thing arrives in the middle of the floor, and is selected.
const middle = Spot { x: layout.floor_width / 2, y: layout.floor_depth / 2 }

pub fn add_piece(owner: Owner, kind: Kind) {
  fittings = List.filled(kind.legs().size, Fitting.felt)
  if rearrange(it => it.pieces.push(Placed { owner, kind, spot: middle, fittings })) {
    select(:piece(@shown.pieces.size - 1))
  }
}

pub fn add_chalk(kind: Kind) {
  if rearrange(it => it.chalk.push(Chalked { kind, spot: middle })) {
    select(:chalk(@shown.chalk.size - 1))
  }
}

table first_size(feature: Feature) -> (Int, Int) {
  :wall    => (200, 20)
  :counter => (200, 90)
  :stairs  => (200, 100)
  :cartons => (140, 70)
  :rug     => (240, 160)
}

pub fn add_block(feature: Feature) {
  (width, height) = first_size(feature)
  block = Block { feature, left: middle.x - width / 2, top: middle.y - height / 2, width, height }
  if rearrange(it => it.blocks.push(block)) { select(:block(@shown.blocks.size - 1)) }
}

pub fn remove(thing: Thing) {
  rearrange(it => match thing {
    :door => panic("every room has a door")
    :block(i) => _ = it.blocks.remove(i)
    :piece(i) => _ = it.pieces.remove(i)
    :chalk(i) => _ = it.chalk.remove(i)
  })

  select(:door)
}

pub fn replace_with(new_title: Text, new_layout: Layout) {
  make(it => it.replace_with(new_title, new_layout))
  select(:piece(0))
}

pub fn undo() {
  @drafting.undo()
  save()
}

// These two are for a try at the edition `tried`. Another tab may have edited the draft since, and
// this one not have heard yet. Nothing may undo that edit, so each looks at what's saved first.

pub fn record(tried: Edition?, finish: List<Shove>) {
  @saved.read_again()
  if not is_current(tried) { return }
  @drafting.record(finish)
  save()
}

// Returns false if nothing changes.
pub fn chalk(tried: Edition?, mark: Chalked) -> Bool {
  @saved.read_again()
  if not is_current(tried) or not @drafting.chalk(mark) { return false }
  save()
  true
}
