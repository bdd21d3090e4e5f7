// The stars that are saved in this browser.
import storage
import ./house { Place }
import ./job { Job }
import ./rooms
import ./stars { Scores }

live saved = storage.slot("stars", Scores())

// The best score for each room, in order.
pub live best = rooms.all.map(room => @saved.value.of(room.title))

// Stars go by title, and a made room may have the title of one of the nine. So this takes the place
// too, for the claim in app.stet.
pub fn record(place: Place, job: Job) {
  (title, earned) = (job.room.title, stars.earned(job))
  @saved.change(scores => scores.record(title, earned))
}

pub fn first_unfinished() -> Int? { @best.find_where(earned => earned == 0) }
