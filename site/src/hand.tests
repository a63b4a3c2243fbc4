import shading { vec2 }
import ./rules/house { House }
import ./rules/parcel { Parcel }

test "a drag through the attic lays one layer in each bay that it crosses" {
  var season = Winter(House {}), falling = Debris()
  var grip = press(edit season, edit falling, vec2(-2.1, 3))
  grip.drag(edit season, edit falling, vec2(-2, 3.1))
  grip.drag(edit season, edit falling, vec2(0.2, 1))
  expect season.home.insulation == [1, 1, 1, 1, 2, 2, 2, 1, 0, 1, 1, 1]
}

test "a touch opens just the vent that it's on" {
  (point, is_open) = each(
    (vec2(-3.9, 2.7), [true, false, false]),
    (vec2(0, 5.8), [false, true, false]),
    (vec2(3.9, 2.7), [false, false, true]),
  )
  var season = Winter(House {}), falling = Debris()
  _ = press(edit season, edit falling, point)
  expect season.home == House { is_open }
}

test "the thermostat follows a drag, as far as its ends" {
  var season = Winter(House {}), falling = Debris()
  var grip = press(edit season, edit falling, vec2(-0.3, 1.6))
  grip.drag(edit season, edit falling, vec2(-0.3, 1.35))
  expect season.home.thermostat == 18
  grip.drag(edit season, edit falling, vec2(3, 9))
  expect season.home.thermostat == 26
}

test "raking moves the snow that it passes to the heap, and leaves the ice" {
  var season = Winter(House {}), falling = Debris()
  before = copy season.roof(:east).account.places
  var grip = press(edit season, edit falling, vec2(3, 4))
  grip.drag(edit season, edit falling, vec2(6, 0))

  after = season.roof(:east).account.places
  expect after[..18] == before[..18].map(cover => Parcel { ..cover, snow: 0 })
  expect after[18..patch_count] == before[18..patch_count]
  expect after[slope.heap].snow - before[slope.heap].snow == before[..18].sum(cover => cover.snow)
  expect season.roof(:west).account.places[0].snow > 0
}

test "chipping through the dam lets the pond out, and the leak stops" {
  var season = Winter(House {}), falling = Debris()
  var grip = press(edit season, edit falling, vec2(-3.8, 3.4))
  for x in [-4.6, -3.4, -4.6, -3.4, -4.6, -3.4] {
    grip.drag(edit season, edit falling, vec2(F32(x), 3.4))
  }

  expect season.roof(:west).is_leaking()
  for _ in 0..60 { season.step() }
  expect not season.roof(:west).is_leaking() and season.roof(:west).deepest_pond() == 0
}

test "a swipe snaps the icicles that it crosses, and passes under the short ones" {
  var season = Winter(House {}), falling = Debris()
  var grip = press(edit season, edit falling, vec2(-4.65, 2.1))
  grip.drag(edit season, edit falling, vec2(-3.8, 2.1))
  is_gone = season.roof(:west).account.places[patch_count..slope.heap].map(held => held.ice == 0)
  expect is_gone == [true, false, true, false, true, false, true, false]
  expect falling.spikes().size == 4
}
