fn two_stools() -> Kit {
  Kit([[:felt, :felt, :felt], [:felt, :rubber, :felt]], Spares { wheels: 1 })
}

test "the old fitting goes back in the box, where another piece can have it" {
  var kit = two_stools()
  expect not kit.fit(0, 0, :rubber)
  expect kit.fit(1, 1, :wheel(:left))
  expect kit.spares == Spares { rubbers: 1 }
  expect kit.fit(0, 0, :rubber)
  expect kit.fitted == [[:rubber, :felt, :felt], [:felt, :wheel(:left), :felt]]
  expect kit.spares == Spares { felts: 1 }
}

test "the last wheel can be turned, but not fitted twice" {
  var kit = two_stools()
  expect kit.fit(0, 2, :wheel(:straight))
  expect kit.fit(0, 2, :wheel(:right))
  expect not kit.fit(0, 1, :wheel(:right))
  expect kit.spares == Spares { felts: 1 }
}

test "each turn of a wheel is 45 degrees clockwise" (tilt: Tilt) {
  :wheel(next) = Fitting.wheel(tilt).turned() else panic("it's no longer a wheel")
  expect (next.degrees - tilt.degrees).floor_mod(180.0) == 45.0
}

test "only a wheel can be turned, and with an empty box it goes round and round" {
  expect Fitting.felt.turned() == :felt and Fitting.rubber.turned() == :rubber
  kit = Kit([[:wheel(:left), :felt]], Spares {})
  expect kit.next_choice(0, 0) == :wheel(:straight) and kit.next_choice(0, 1) == :felt
}

test "stepping through a leg's choices skips what's run out, and comes back round" {
  var kit = two_stools(), seen = List<Fitting>()
  for _ in 0..5 {
    expect kit.fit(0, 0, kit.next_choice(0, 0))
    seen.push(kit.fitted[0][0])
  }

  expect seen == [:wheel(:straight), :wheel(:right), :wheel(:sideways), :wheel(:left), :felt]
}
