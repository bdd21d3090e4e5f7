import ./fittings { Fitting }
import ./job { showroom }

test "a forecast with no bump is exactly what happens" (aim: Aim, leg: u8, fitting: Fitting) {
  var job = Job(showroom)
  job.fit(0, Int(leg % 4), fitting)
  forecast = Forecast.of(job, 0, aim) else panic("the sofa is ready")
  job.shove(0, aim)
  job.settle()
  if forecast.bump is none { expect forecast.after.bodies == job.bodies }
  if job.scuffs.size > 0 { expect forecast.outlook() == :bump }
}

test "it ends at the first bump" {
  forecast =
    Forecast.of(Job(showroom), 0, Aim { heading: 90, strength: 90 }) else panic("the sofa is ready")
  expect forecast.bump?.against == :furniture
  expect forecast.after.bodies[0].pose.position.y.is_near(450.0 - 84.0, 3.0)
}

test "going out of the door is good for one of a pair, but not for both" {
  var job = Job(showroom)
  to_street = Aim { strength: 100 }
  expect Forecast.of(job, 0, to_street)?.outlook() == :good
  job.shove(0, to_street)
  job.settle()
  expect Forecast.of(job, 0, to_street) is none
  expect Forecast.of(job, 1, to_street)?.outlook() == :poor
}
