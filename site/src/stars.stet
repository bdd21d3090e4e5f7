// How well a room was done, and the best that each has been done so far.
import json { Json }
import ./job { Job }

// A keeper is centred if it's no further off than this, in centimetres.
const centred_within = 5

pub type Star = placed | unscuffed | centred

pub table Star.label(self) -> Text {
  :placed    => "Everything in place"
  :unscuffed => "No scuffs"
  :centred   => "Keepers within {centred_within} cm of centre"
}

pub fn Star.is_earned(self, job: Job) -> Bool {
  claim if result { job.is_done() }

  job.is_done() and match self {
    :placed => true
    :unscuffed => job.scuffs.is_empty()
    :centred => are_centred(job)
  }
}

fn are_centred(job: Job) -> Bool {
  for piece in 0..job.bodies.size {
    if job.status(piece) != :kept { continue }
    if job.centimetres_off(piece) is some(off) and off > centred_within { return false }
  }

  true
}

pub type Stars = Int where 0 <= it <= 3

pub fn earned(job: Job) -> Stars { Star.all.count(star => star.is_earned(job)) }

// The rooms go by their titles, so that adding one doesn't muddle anyone's saved stars.
pub type Scores { best: Map<Text, Stars> = Map() }
pub Scores is Json

pub fn Scores.new() -> Scores { Scores {} }

pub fn Scores.of(self, title: Str) -> Stars { @best.get(title) else 0 }

pub fn Scores.record(edit self, title: Str, stars: Stars) {
  claim @of(title) == max(stars, old @of(title))
  claim every other, best in old @best { other == title or @of(other) == best }

  @best[title] = max(stars, @of(title))
}
