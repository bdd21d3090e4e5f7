// What a shove would do, found by trying it on a copy of the job. It looks no further than the
// first bump, so rebounds are left to the player's own eye.
import ./aim { Aim }
import ./bump { Bump }
import ./job { Job }
import ./trail { Trail }

// `after` is the job as it would be at the bump, or once the piece had stopped.
pub data Forecast { piece: Int, trail: Trail, after: Job, bump: Bump? }

pub fn Forecast.of(job: Job, piece: Int, aim: Aim) -> Forecast? {
  var after = job, trail = Trail(job.bodies[piece].pose), bump: Bump? = none
  if not after.shove(piece, aim) { return none }
  while bump is none and not after.is_still() {
    bump = after.advance().first()
    trail.follow(after.bodies[piece].pose)
  }

  Forecast { piece, trail, after, bump }
}

pub type Outlook = good | poor | bump

pub fn Forecast.outlook(self) -> Outlook {
  if @bump is not none { return :bump }
  match @after.status(@piece) {
    :kept => :good
    :gone if not @after.is_lost(@piece) => :good
    else => :poor
  }
}
