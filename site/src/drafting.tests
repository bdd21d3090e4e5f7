import ./fittings { Spares }
import ./samples { chalked, first_layout, usual_finish }

const first = Draft { title: "First", layout: first_layout }

// The box doesn't matter to these, so long as it has four pads. Nor does the chalk, while it's at
// one of `chalk_rows`.
const finishes: List<(List<Shove>, Int)> = [
  (usual_finish(), 3),
  (usual_finish(strength: 43), 2),
  (usual_finish(strength: 40), 2),
  (usual_finish()[..1], 0),
]

type Choice = Int where 0 <= it < 4
type Edit = rename(Choice) | stock(Choice) | chalk(Choice) | replace | finish(Choice) | undo

const titles: List<Text> = ["First", "Mine", "Ours", ""]
const wheels: List<Int> = [0, 1, 9, 10]
const chalk_rows = [330, 331]

fn stocked(count: Int, row: Int = 330) -> Layout {
  Layout {
    ..first_layout,
    box: Spares { felts: 4, wheels: count },
    chalk: [chalked(:sofa, 200, row)],
  }
}

// The model keeps every state that the draft has been in. Each names one of the `versions`, which
// has all the finishes that were made on it.
data State { title: Text, wheels: Int, row: Int, version: Int }

type Model {
  states: List<State> = [State { title: "First", wheels: 0, row: 330, version: 0 }],
  versions: List<List<Choice>> = [[]],
}

fn Model.now(self) -> State { @states[@states.size - 1] }

fn Model.add_version(edit self, title: Text, count: Int, row: Int) {
  @states.push(State { title, wheels: count, row, version: @versions.size })
  @versions.push([])
}

// Returns false if the edit is refused.
fn Model.make(edit self, change: Edit) -> Bool {
  now = copy @now()
  match change {
    :rename(3) | :stock(3) => return false
    :rename(i) => if titles[i] != now.title { @states.push(State { ..now, title: titles[i] }) }
    :stock(i) => if wheels[i] != now.wheels { @add_version(now.title, wheels[i], now.row) }
    :chalk(i) => if chalk_rows[i % 2] != now.row {
      @add_version(now.title, now.wheels, chalk_rows[i % 2])
    }
    :replace => @add_version("First", 0, 330)
    :finish(i) => if i != 3 { @versions[now.version].push(i) }
    :undo => if @states.size > 1 { @states.truncate(@states.size - 1) }
  }

  true
}

fn Model.draft(self) -> Draft {
  best = @versions[@now().version].map(i => finishes[i]).sorted_by(it => it.1).last()
  Draft {
    title: @now().title,
    layout: stocked(@now().wheels, row: @now().row),
    finish: best.map(it => it.0) else [],
  }
}

fn make(edit drafting: Drafting, change: Edit) -> Bool {
  match change {
    :rename(i) => drafting.rename(titles[i]) catch _ { return false }
    :stock(i) => {
      row = drafting.draft.layout.chalk[0].spot.y
      drafting.lay_out(stocked(wheels[i], row: row)) catch _ { return false }
    }
    :chalk(i) => drafting.chalk(chalked(:sofa, 200, chalk_rows[i % 2]))
    :replace => drafting.replace_with(first.title, first.layout) catch _ { return false }
    :finish(i) => drafting.record(finishes[i].0)
    :undo => drafting.undo()
  }

  true
}

test "however edits, finishes and Undo are mixed, the draft has its own best finish" (
  changes: [Edit; 20],
) {
  set_time_limit(120s)
  var drafting = Drafting(first), model = Model {}
  for change in changes {
    (edition, version) = (drafting.edition, model.now().version)
    expect make(edit drafting, change) == model.make(change)
    expect drafting.draft == model.draft() and drafting.can_undo() == (model.states.size > 1)
    expect (drafting.edition == edition) == (model.now().version == version or change is :chalk(_))
  }
}

// The other tab is opened afresh for each of its changes, and saves whatever it makes of the draft.
test "whatever another tab does, this one has its draft, and keeps its steps unless that was an edit" (
  changes: [(Bool, Edit); 12],
) {
  set_time_limit(120s)
  var drafting = Drafting(first)
  for (is_elsewhere, change) in changes {
    if not is_elsewhere {
      _ = make(edit drafting, change)
      continue
    }

    var other = Drafting(drafting.draft)
    _ = make(edit other, change)
    is_edit = other.can_undo() and other.draft != drafting.draft
    kept: List<Step> = if is_edit { [] } else { copy drafting.steps }
    drafting.adopt(other.draft)
    expect drafting.draft == other.draft and drafting.steps == kept
  }
}

test "no number of edits pushes out the oldest step" {
  var drafting = Drafting(first)
  for i in 0..1500 { drafting.lay_out(stocked(1 + i % 2)) }
  for _ in 0..1500 { drafting.undo() }
  expect drafting.draft == first and not drafting.can_undo()
}

test "another tab's edit ends this tab's steps, but only a new layout ends its play" {
  var drafting = Drafting(first)
  drafting.rename("Mine")
  drafting.adopt(Draft { ..first, title: "Theirs" })
  expect drafting.edition == 0 and not drafting.can_undo()
  drafting.adopt(Draft { ..first, layout: stocked(1) })
  expect drafting.edition == 1 and drafting.draft.layout == stocked(1)
}
