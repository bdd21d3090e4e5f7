// How well a room was done, and the best that each has been done so far.
import json { Json }
import ./job { Job }

// A keeper is centred if the page shows it as no further off than this, in whole centimetres.
const centred_within = 5

pub type Star = placed | unscuffed | centred

pub table Star.label(self) -> Text {
  :placed    => "Everything in place"
  :unscuffed => "No scuffs"
  :centred   => "Keepers within {centred_within} cm of centre"
}

pub fn Star.is_earned(self, job: Job) -> Bool {
  // Each star has one exact rule, and all three need a finished room.
  claim if self == :placed { result == job.is_done() }
  claim if self == :unscuffed { result == (job.is_done() and job.scuffs.size == 0) }

  // The distance is the one that the page shows, so every keeper that reads "5 cm" is near enough.
  spec are_near = every piece in 0..job.bodies.size {
    if job.status(piece) == :kept and job.centimetres_off(piece) is some(shown) { shown <= 5 }
  }

  claim if self == :centred { result == (job.is_done() and are_near) }

  job.is_done() and match self {
    :placed => true
    :unscuffed => job.scuffs.is_empty()
    :centred => are_centred(job)
  }
}

fn are_centred(job: Job) -> Bool {
  for piece in 0..job.bodies.size {
    if job.status(piece) != :kept { continue }
    if job.centimetres_off(piece) is some(off) and off > centred_within { return false }
  }

  true
}

// A keeper that's up to half a centimetre over still reads "5 cm", and so still earns the star.
pub proof fn rounding_allows_half_a_centimetre(job: Job, piece: Int) {
  require 0 <= piece < job.bodies.size

  claim if job.room.outline_for(piece) is some(outline) {
    distance = outline.distance_to(job.bodies[piece])
    if 0.0 <= distance <= 1e6 {
      job.centimetres_off(piece) is some(shown) and (shown <= 5) == (distance < 5.5)
    }
  }
}

pub type Stars = Int where 0 <= it <= 3

pub fn earned(job: Job) -> Stars {
  claim result == [Star.placed, :unscuffed, :centred].count(star => star.is_earned(job))

  // The page takes a room with no stars to be one that's still to do.
  claim (result > 0) == job.is_done()

  Star.all.count(star => star.is_earned(job))
}

// The rooms go by their titles, so that adding one doesn't muddle anyone's saved stars.
pub type Scores { best: Map<Text, Stars> = Map() }
pub Scores is Json

pub fn Scores.new() -> Scores { Scores {} }

pub fn Scores.of(self, title: Str) -> Stars {
  claim if @best.get(title) is some(best) { result == best } else { result == 0 }

  @best.get(title) else 0
}

pub fn Scores.record(edit self, title: Str, stars: Stars) {
  claim @of(title) == max(stars, old @of(title))
  claim every other, best in old @best { other == title or @of(other) == best }
  claim every other, _ in @best { other == title or old @best.has(other) }

  @best[title] = max(stars, @of(title))
}
