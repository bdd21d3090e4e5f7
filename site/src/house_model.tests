// Compares the house with a model that keeps no copies. It has a diary of each room's moves, in
// which Undo tears out the last step and all that followed, and it replays that from the beginning.
import ./aim { Aim, heading_of }
import ./fittings { Fitting }
import ./house { House }
import ./job { Job }
import ./room { Room }
import ./rooms

// There are few of each, so that moves often meet.
const room_numbers: List<Int> = [0, 2, 7]

const aims: List<Aim> = [
  Aim {},
  Aim { heading: 165, strength: 42 },
  Aim { heading: 270, strength: 60 },
]

type Choice = Int where 0 <= it < 3

type Move =
  | select(Choice)
  | fit(Choice, Fitting)
  | aim(Choice)
  | shove
  | wait
  | undo
  | start_over
  | door(Choice)

data Scene { job: Job, selected: Int, aims: List<Aim> }

fn replay(room: Room, diary: [Move]) -> Scene {
  first_aims = room.pieces.map(piece => Aim { heading: heading_of(piece.start.angle) })
  start = Scene { job: Job(room), selected: 0, aims: first_aims }
  var scene = start
  for move in diary {
    piece = scene.selected
    match move {
      :select(choice) => scene.selected = choice % room.pieces.size
      :fit(leg, fitting) => scene.job.fit(piece, leg, fitting)
      :aim(choice) => if scene.job.is_ready(piece) { scene.aims[piece] = aims[choice] }
      :shove => {
        expect scene.job.shove(piece, scene.aims[piece])
        scene.job.settle()
      }
      :start_over => scene = start
      else => panic("that isn't written in a diary")
    }
  }

  scene
}

fn is_step(move: Move) -> Bool { move is :shove | :start_over }

type Model {
  number: Int = 0,
  diaries: List<List<Move>> = List.filled(rooms.all.size, List<Move>()),
  is_sliding: Bool = false,
  offers_undo: Bool = false,
}

fn Model.scene(self) -> Scene { replay(rooms.all[@number], @diaries[@number]) }

fn Model.undo(edit self) {
  last = @diaries[@number].find_last_where(is_step) else return
  @diaries[@number].truncate(last)
  @is_sliding = false
  @offers_undo = false
}

fn Model.write(edit self, move: Move) {
  if @is_sliding { return }
  before = @scene()
  if move == :shove and not before.job.is_ready(before.selected) { return }
  @diaries[@number].push(move)
  @is_sliding = move == :shove
  if move is not :select(_) and @scene() != before { @offers_undo = move == :start_over }
}

fn Model.start_over(edit self) {
  if @is_sliding { @undo() }
  is_untouched = Scene { ..@scene(), selected: 0 } == replay(rooms.all[@number], [])
  @write(if is_untouched { :select(0) } else { :start_over })
}

fn Model.enter(edit self, number: Int) {
  if number == @number { return }
  if @is_sliding { @undo() }
  @number = number
  @offers_undo = false
}

fn Model.make(edit self, move: Move) {
  match move {
    :wait => @is_sliding = false
    :undo => @undo()
    :start_over => @start_over()
    :door(choice) => @enter(room_numbers[choice])
    else => @write(move)
  }
}

fn make(edit house: House, move: Move) {
  match move {
    :select(choice) => house.here.select(choice % house.here.play.aims.size)
    :fit(leg, fitting) => house.here.fit(leg, fitting)
    :aim(choice) => house.here.set_aim(aims[choice])
    :shove => if house.here.shove() { house.here.advance() }
    :wait => while not house.here.play.job.is_still() { house.here.advance() }
    :undo => house.here.undo()
    :start_over => house.here.start_over()
    :door(choice) => house.enter(:numbered(room_numbers[choice]))
  }
}

test "however the moves are mixed, each room is what its own diary says" (moves: [Move; 30]) {
  set_time_limit(120s)
  var house = House(0), model = Model {}

  // The tour at the end looks into every room.
  for move in moves[..] + [:door(0), :door(1), :door(2), :door(0)] {
    make(edit house, move)
    model.make(move)
    play = house.here.play
    expect house.place == :numbered(model.number) and play.job.room == rooms.all[model.number]
    expect house.here.steps.size == model.diaries[model.number].count(is_step)
    expect house.here.has_just_started_over == model.offers_undo
    expect play.job.is_still() == not model.is_sliding
    if model.is_sliding { continue }
    expect Scene { job: play.job, selected: play.selected, aims: play.aims } == model.scene()
  }
}
