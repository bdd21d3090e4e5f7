// The stars that are saved in this browser.
import storage
import ./house { Place }
import ./job { Job }
import ./rooms
import ./stars { Scores }

live saved = storage.slot("stars", Scores())

// The best score for each room, in order.
pub live best = rooms.all.map(room => @saved.value.of(room.title))

pub fn record(place: Place, job: Job) {
  :numbered(number) = place else panic("a made room's stars aren't saved")
  (title, earned) = (rooms.all[number].title, stars.earned(job))
  @saved.change(scores => scores.record(title, earned))
}

pub fn first_unfinished() -> Int? { @best.find_where(earned => earned == 0) }
