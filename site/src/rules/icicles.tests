fn clear_night(air: F32) -> Weather { Weather { air, cloud: 0, snowfall: 0, sun_height: -1 } }

// Puts one drop at the edge of the roof, and waits until it has had time to reach a tip.
fn send_drop(edit fringe: Fringe, edit account: Slope, air: F32) -> List<Fall> {
  account.add_snow(0, drop_mass)
  _ = account.warm(0, drop_mass * melting_heat, :above)
  var falls = List<Fall>()
  for _ in 0..90 { fringe.step(edit account, clear_night(air), edit falls) }
  falls
}

fn hanging_ice(account: Slope) -> Int {
  account.places[slope.patch_count..slope.heap].sum(held => held.ice)
}

test "in a hard enough frost, each drop adds all of itself to an icicle" {
  var fringe = Fringe(1), account = Slope()
  for count in 1..=20 {
    expect send_drop(edit fringe, edit account, -50).is_empty()
    expect hanging_ice(account) == count * drop_mass
  }
}

test "on a new icicle, a quarter of a drop freezes at twelve below, and the rest drips" {
  var fringe = Fringe(1), account = Slope()
  expect send_drop(edit fringe, edit account, -12) is [:drip(_, _)]
  expect (hanging_ice(account), account.runoff) == (10_000, 30_000)
}

test "above freezing, a drop leaves nothing behind" {
  var fringe = Fringe(1), account = Slope()
  expect send_drop(edit fringe, edit account, 1) is [:drip(_, _)]
  expect (hanging_ice(account), account.runoff) == (0, drop_mass)
}

test "an icicle that grows too long breaks, and lands on the heap" {
  var fringe = Fringe(1), account = Slope(), falls = List<Fall>()
  while falls.is_empty() { falls = send_drop(edit fringe, edit account, -50) }
  [:broken(icicle, reached)] = falls else panic("nothing drips in a hard frost")
  expect reached > breaking_length and length(account, icicle) == 0
  expect length_of(account.places[slope.heap].ice) == reached
}
