import shading { vec2 }
import ./rules/bill
import ./rules/house { House }
import ./rules/icicles
import ./rules/parcel { Parcel }

test "a drag through the attic lays one layer in each bay that it crosses" {
  var season = Winter(House {}), falling = Debris()
  var grip = press(edit season, edit falling, vec2(-2.1, 3))
  grip.drag(edit season, edit falling, vec2(-2, 3.1))
  grip.drag(edit season, edit falling, vec2(0.2, 1))
  expect season.home.insulation == [1, 1, 1, 1, 2, 2, 2, 1, 0, 1, 1, 1]
}

test "a touch opens just the vent that it's on" {
  (point, is_open) = each(
    (vec2(-3.9, 2.7), [true, false, false]),
    (vec2(0, 5.8), [false, true, false]),
    (vec2(3.9, 2.7), [false, false, true]),
  )
  var season = Winter(House {}), falling = Debris()
  _ = press(edit season, edit falling, point)
  expect season.home == House { is_open }
}

test "the thermostat follows a drag, as far as its ends" {
  var season = Winter(House {}), falling = Debris()
  var grip = press(edit season, edit falling, vec2(-0.3, 1.6))
  grip.drag(edit season, edit falling, vec2(-0.3, 1.35))
  expect season.home.thermostat == 18
  grip.drag(edit season, edit falling, vec2(3, 9))
  expect season.home.thermostat == 26
}

test "raking moves the snow that it passes to the heap, and leaves the ice" {
  var season = Winter(House {}), falling = Debris()
  before = copy season.roof(:east).account.places
  var grip = press(edit season, edit falling, vec2(3, 4))
  grip.drag(edit season, edit falling, vec2(6, 0))

  after = season.roof(:east).account.places
  expect after[..18] == before[..18].map(cover => Parcel { ..cover, snow: 0 })
  expect after[18..patch_count] == before[18..patch_count]
  expect after[slope.heap].snow - before[slope.heap].snow == before[..18].sum(cover => cover.snow)
  expect season.roof(:west).account.places[0].snow > 0
}

test "chipping through the dam lets the pond out, and the leak stops" {
  var season = Winter(House {})
  expect season.roof(:west).is_leaking()
  for _ in 0..5 { stroke(edit season, [-3.8, -4.6, -3.4]) }

  leaked = season.leaked()
  expect not season.roof(:west).is_leaking()
  for _ in 0..60 { season.step() }
  expect season.leaked() == leaked
  expect not season.roof(:west).is_leaking() and season.roof(:west).deepest_pond() == 0
}

// Presses just above the shingles at the first of these places, drags through the rest and lets go.
fn stroke(edit season: Winter, path: [F32]) {
  var falling = Debris()
  var grip = press(edit season, edit falling, vec2(path[0], plan.roof_y(path[0]) + 0.005))
  expect grip.target == :dam
  for x in path[1..] {
    grip.drag(edit season, edit falling, vec2(x, plan.roof_y(x) + 0.005))
  }
}

// The ice that each patch has lost, from the west eave up and then from the east eave up.
fn ice_lost(before: Winter, after: Winter) -> List<Int> {
  Side.all.flat_map(side => {
    (was, now) = (before.roof(side).account.places, after.roof(side).account.places)
    List.filled_by(patch_count, patch => was[patch].ice - now[patch].ice)
  })
}

fn down_the_dam(steps: Int) -> List<F32> {
  List.filled_by(steps + 1, step => -3.8 - 0.75 * F32(step) / F32(steps))
}

fn bill_at_weeks_end(take season: Winter) -> bill.Bill {
  winter.run_until(edit season, 10_080)
  season.bill()
}

test "a drag down the dam takes 5 cm off ten patches, however slow it is or often it turns back" {
  set_time_limit(120s)
  there_and_back: List<F32> = [-3.8, -4.55, -3.8, -4.55, -3.8]
  path = each(down_the_dam(1), down_the_dam(15), down_the_dam(75), there_and_back)
  monday = Winter(House {})
  var season = copy monday
  stroke(edit season, path)
  expect ice_lost(monday, season) == List.filled(10, 5_000_000) + List.filled(82, 0)
  owed = bill_at_weeks_end(season)
  expect (owed.shingles, owed.ceiling, owed.total()) == (0, 18_304, 20_095)
}

test "each new drag goes 5 cm deeper, and the third cracks the patch at the eave" {
  set_time_limit(120s)
  monday = Winter(House {})
  var season = copy monday
  for _ in 0..2 { stroke(edit season, down_the_dam(15)) }
  expect ice_lost(monday, season) == List.filled(10, 10_000_000) + List.filled(82, 0)
  expect season.bill().shingles == 0

  stroke(edit season, down_the_dam(15))
  expect season.roof(:west).account.is_cracked[0]
  owed = bill_at_weeks_end(season)
  expect (owed.shingles, owed.total()) == (1000, 21_095)
}

test "a swipe snaps the icicles that it crosses, and passes under the short ones" {
  var season = Winter(House {}), falling = Debris()
  var grip = press(edit season, edit falling, vec2(-4.65, 2.1))
  grip.drag(edit season, edit falling, vec2(-3.8, 2.1))
  is_gone = season.roof(:west).account.places[patch_count..slope.heap].map(held => held.ice == 0)
  expect is_gone == [true, false, true, false, true, false, true, false]
  expect falling.spikes().size == 4
}

test "one quick swipe from eave to eave snaps every icicle" {
  var season = Winter(House {}), falling = Debris()
  var grip = press(edit season, edit falling, vec2(-4.65, 2.5))
  grip.drag(edit season, edit falling, vec2(5, 2.5))
  for half in season.roofs {
    expect half.account.places[patch_count..slope.heap].all(held => held.ice == 0)
  }
}

// Each of these places is in centimeters east of the ridge.
const stops = [-520, -472, -450, -372, -210, -12, 0, 22, 300, 388, 470, 600]

// Whether the middle of a patch comes within 16 cm of a tool. The roof ends 460 cm from the ridge.
fn is_reached(side: Side, place: slope.Place, from: Int, to: Int) -> Bool {
  middle = (455 - 10 * place) * (if side is :west { -1 } else { 1 })
  place < patch_count and min(from, to) - 16 <= middle <= max(from, to) + 16
}

fn meters(centimeters: Int) -> F32 { F32(centimeters) / 100 }

test "a rake takes all the snow that it reaches, and a chisel 5 cm of the ice, and nothing else" {
  monday = Winter(House {})
  for from in stops {
    for to in stops {
      var raked = copy monday, chipped = copy monday, falling = Debris(), struck = none_struck
      rake(edit raked, edit falling, meters(from), meters(to))
      chip(edit chipped, edit falling, edit struck, meters(from), meters(to))
      for side in Side.all {
        for place, was in monday.roof(side).account.places[..slope.heap] {
          (snow, ice) = if is_reached(side, place, from, to) {
            (0, max(was.ice - 5_000_000, 0))
          } else {
            (was.snow, was.ice)
          }

          expect raked.roof(side).account.places[place] == Parcel { ..was, snow }
          expect chipped.roof(side).account.places[place] == Parcel { ..was, ice }
        }
      }
    }
  }
}

// A leg of a path goes to a place that's counted in twos of centimeters east of the ridge, so that
// it's never just a tool's reach from the middle of a patch.
type Place = Int where -260 <= it <= 260
type Steps = Int where 1 <= it <= 40
data Leg { to: Place, steps: Steps }
type Legs = List<Leg> where it.size <= 6
type OnDam = Int where 185 <= it <= 228

test "any drag on the dam takes 5 cm off each patch that its path reaches, in any number of steps" (
  first: Side,
  distance: OnDam,
  legs: Legs,
) {
  set_time_limit(120s)
  var corners: List<Int> = [distance * (if first is :west { -2 } else { 2 })]
  var path: List<F32> = [meters(corners[0])]
  for index, leg in legs {
    corners.push(2 * leg.to)
    (from, to) = (meters(corners[index]), meters(corners[index + 1]))
    for step in 1..=leg.steps { path.push(from + (to - from) * F32(step) / F32(leg.steps)) }
  }

  monday = Winter(House {})
  var season = copy monday
  stroke(edit season, path)
  for side in Side.all {
    for patch, was in monday.roof(side).account.places[..patch_count] {
      is_struck = corners.any(to => is_reached(side, patch, corners[0], to))
      ice = if is_struck { max(was.ice - 5_000_000, 0) } else { was.ice }
      expect season.roof(side).account.places[patch] == Parcel { ..was, ice }
      expect season.roof(side).account.is_cracked[patch] == (was.ice > 0 and ice == 0)
    }
  }
}

// The outermost icicle hangs 465 cm from the ridge and 271 cm up, and they're 8.8 cm apart.
test "a level swipe of any length snaps each icicle that it crosses, and none that it misses" {
  monday = Winter(House {})
  y: F32 = each(2.6, 2.3, 2.0)
  for from in stops {
    for to in stops {
      var season = copy monday, falling = Debris()
      snap(edit season, edit falling, vec2(meters(from), y), vec2(meters(to), y))
      (west, east) = (meters(min(from, to)), meters(max(from, to)))
      for side in Side.all {
        for icicle in 0..slope.icicle_count {
          x = (4.65 - 0.088 * F32(icicle)) * (if side is :west { -1 } else { 1 })
          was = icicles.length(monday.roof(side).account, icicle)
          now = icicles.length(season.roof(side).account, icicle)
          if was > 2.71 - y and west <= x <= east { expect now == 0 }
          if was < 2.71 - y or x < west - 0.05 or x > east + 0.05 { expect now == was }
        }
      }
    }
  }
}

// Expects that a swipe has snapped just what it should, and returns how many icicles it crossed.
fn check_swipe(before: Winter, after: Winter, from: Vec2, to: Vec2) -> Int {
  expect after.home == before.home and after.tally() == before.tally()
  var crossed = 0
  for side in Side.all {
    (was, now) = (before.roof(side).account, after.roof(side).account)
    expect now.places[..patch_count] == was.places[..patch_count]
    for icicle in 0..slope.icicle_count {
      x = (4.65 - 0.088 * F32(icicle)) * (if side is :west { -1 } else { 1 })
      length = icicles.length(was, icicle)

      // This is how far below the roots the swipe is, wherever it's near the icicle.
      depths = [x - 0.051, x, x + 0.051].map(near => {
        2.71 - from.y - (to.y - from.y) * ((near - from.x) / (to.x - from.x)).clamp(0, 1)
      })

      if min(from.x, to.x) <= x <= max(from.x, to.x) and 0 < depths[1] < length {
        expect icicles.length(now, icicle) == 0
        crossed += 1
      }

      is_beside = x < min(from.x, to.x) - 0.051 or x > max(from.x, to.x) + 0.051
      if is_beside or depths.all(depth => depth < 0) or depths.all(depth => depth > length) {
        expect icicles.length(now, icicle) == length
      }
    }
  }

  crossed
}

test "a drag from nothing, at any slant, snaps each icicle that it crosses and does no more" {
  set_time_limit(120s)
  var before = Winter(House {}), falling = Debris(), crossed = 0

  // Icicles that were snapped half an hour ago are only stubs.
  if each(false, true) {
    snap(edit before, edit falling, vec2(-5, 2.65), vec2(5, 2.65))
    for _ in 0..30 { before.step() }
  }

  for (x, y) in [(-530, 265), (-481, 380), (-441, 60), (-101, 100), (-301, 600), (521, 230)] {
    from = vec2(meters(x), meters(y))
    for across in stops[..] + [-461, -437, -421, 431] {
      for up in [20, 162, 240, 268, 300, 400, 580] {
        var season = copy before
        var grip = press(edit season, edit falling, from)
        expect grip.target == :nothing
        to = vec2(meters(across), meters(up))
        grip.drag(edit season, edit falling, to)
        crossed += check_swipe(before, season, from, to)
      }
    }
  }

  expect crossed > 0
}

test "a touch in each bay lays insulation there" {
  monday = Winter(House {})
  for bay in 0..house.bay_count {
    for from_joist in [2, 30, 58] {
      var season = copy monday, falling = Debris()
      grip = press(edit season, edit falling, vec2(meters(60 * bay - 360 + from_joist), 3))
      expect grip.target == :bay(bay)
      expect season.home.insulation[bay] == monday.home.insulation[bay] + 1
    }
  }
}

test "a touch takes hold of the same things on either side of the house" {
  monday = Winter(House {})
  for outward in [F32(-1), 1] {
    touches: List<(F32, F32, Target)> = [
      (2.9, 4.0, :snow),
      (4.0, 3.7, :snow),
      (4.0, 3.32, :dam),
      (4.65, 2.3, :icicle),
      (4.65, 1.2, :nothing),
      (2.9, 5.2, :nothing),
      (5.2, 2.8, :nothing),
      (2.0, 1.0, :nothing),
    ]
    for (x, y, target) in touches { expect targets.at(monday, vec2(outward * x, y)) == target }
  }
}
