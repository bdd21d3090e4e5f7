import ./fittings { Fitting }
import ./job
import ./mover { Try }
import ./rooms
import ./samples { showroom }

test "a forecast with no bump is exactly what happens" (aim: Aim, leg: u8, fitting: Fitting) {
  var job = Job(showroom)
  job.fit(0, Int(leg % 4), fitting)
  forecast = Forecast.of(job, 0, aim) else panic("the sofa is ready")
  job.shove(0, aim)
  job.settle()
  if forecast.bump is none { expect forecast.after.bodies == job.bodies }
  if job.scuffs.size > 0 { expect forecast.outlook() == :bump }
}

test "at any stage of any room, a forecast has the first bump, or else the very ending" (
  number: u8,
  tries: [Try; 5],
) {
  var job = Job(rooms.all[Int(number) % rooms.all.size])
  for attempt in tries {
    piece = attempt.refit(edit job)
    foretold = Forecast.of(job, piece, attempt.aim)
    expect job.shove(piece, attempt.aim) == (foretold is not none)
    forecast = foretold else continue

    var bumps = List<Bump>()
    while not job.is_still() { bumps.extend(job.advance()) }
    expect forecast.bump == bumps.first()
    if bumps.is_empty() { expect forecast.after == job }
  }
}

test "the longest roll is foretold to its end" {
  var room = showroom
  room.pieces[0].start.position.x = 100.0
  room.pieces[0].fittings = List.filled(4, Fitting.wheel(:straight))
  forecast = Forecast.of(Job(room), 0, Aim { strength: 100 }) else panic("the sofa is ready")
  expect forecast.after.status(0) == :gone
}

test "the outlook is good on the chalk, and poor short of it" {
  expect Forecast.of(Job(showroom), 0, Aim { heading: 90, strength: 20 })?.outlook() == :good
  expect Forecast.of(Job(showroom), 0, Aim { heading: 90, strength: 15 })?.outlook() == :poor
}

test "it ends at the first bump" {
  forecast =
    Forecast.of(Job(showroom), 0, Aim { heading: 90, strength: 90 }) else panic("the sofa is ready")
  expect forecast.bump?.against == :furniture
  expect forecast.after.bodies[0].pose.position.y.is_near(450.0 - 84.0, 3.0)
}

test "going out of the door is good for one of a pair, but not for both" {
  var job = Job(showroom)
  to_street = Aim { strength: 100 }
  expect Forecast.of(job, 0, to_street)?.outlook() == :good
  job.shove(0, to_street)
  job.settle()
  expect Forecast.of(job, 0, to_street) is none
  expect Forecast.of(job, 1, to_street)?.outlook() == :poor
}
