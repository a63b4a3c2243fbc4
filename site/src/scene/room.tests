import ../rules/house { House }
import ../rules/roof { Side }
import ../rules/winter
import ../targets

test "a dam that forms halfway up the roof stains the ceiling there, and not by the wall" {
  home = House {
    insulation: [3, 3, 3, 0, 0, 0, 0, 0, 0, 3, 3, 3],
    is_open: [true, true, true],
    thermostat: 26,
  }

  var season = Winter(home)
  for _ in 0..30_000 { season.step() }
  expect -1.9 < stain_under(season.roof(:west)).center.x < -1.7
  expect 1.7 < stain_under(season.roof(:east)).center.x < 1.9
}

fn is_drawn(half: Roof, at: Vec2) -> Bool { stain_under(half).over(white, at) != white }

test "Monday's stain stays by the wall when the roof later leaks halfway up" {
  season = winter.with_a_bare_middle()
  expect is_drawn(season.roof(:west), vec2(-3.24, 2.6))
  expect not is_drawn(season.roof(:west), vec2(-2.65, 2.6))
  expect is_drawn(season.roof(:west), vec2(-1.75, 2.6))
  expect is_drawn(season.roof(:east), vec2(1.75, 2.6))
  expect not is_drawn(season.roof(:east), vec2(3.24, 2.6))
}

// The ceiling under the middle of a patch, or as near to the wall as a pail can stand.
fn ceiling_under(side: Side, patch: Int) -> Vec2 {
  plan.on_side(side, min(4.55 - 0.1 * F32(patch), 3.24), 2.6)
}

// Each bay in turn is the nearest bare one to its wall, so the dams form in a new place each time.
test "wherever the leaks move to, the ceiling stays stained under all of them" {
  set_time_limit(240s)
  bare = each(0..6)
  var season = Winter(House {}), wet: List<Vec2> = [ceiling_under(:west, 11)]
  season.home = House { is_open: [true, true, true], thermostat: 26 }
  for bay in 0..12 {
    season.home.insulation[bay] = if bare <= bay < 12 - bare { 0 } else { 3 }
  }

  for _ in 0..10 * 7 * 24 {
    winter.run_for(edit season, 1)
    for half in season.roofs {
      for patch, leak in half.leaking {
        at = ceiling_under(half.side, patch)
        if leak > 0 and not wet.has(at) { wet.push(at) }
      }
    }

    for at in wet { expect is_drawn(season.roof(plan.side_of(at.x)), at) }
  }

  expect wet.size > 1
}

test "a streak that has run down the wall can be touched" {
  var season = Winter(House {})
  winter.run_for(edit season, 7 * 24)
  streak = vec2(3.46, 1.74)
  expect is_drawn(season.roof(:east), streak)
  expect targets.at(season, streak) == :stain(:east)
}

// The second house leaks by the ridge, and each of its stains spreads past the middle.
test "wherever a stain is seen, a touch lands on that stain, and a clean floor has none" {
  set_time_limit(240s)
  (home, days) = each(
    (House {}, 28),
    (
      House {
        insulation: [3, 3, 3, 3, 3, 0, 0, 3, 3, 3, 3, 3],
        is_open: [true, true, true],
        thermostat: 26,
      },
      140,
    ),
  )
  var season = Winter(home), seen = 0
  winter.run_for(edit season, days * 24)
  for across in -179..=179 {
    for up in 16..135 {
      at = vec2(F32(across), F32(up)) / 50
      target = targets.at(season, at)
      if at.y < 0.5 { expect target == :nothing }

      // The east stain is drawn over the west one, and the thermostat over both.
      top = Side.all.last_where(side => is_drawn(season.roof(side), at)) else continue
      expect target == :stain(top) or (target == :thermostat and (at.x + 0.32).abs() < 0.3)
      seen += 1
    }
  }

  expect seen > 3000
}
