import ../helpers/figures { in_liters }
import ../helpers/leaks { Leak, Leaks, stains_left_by }
import ../helpers/winters {
  bare_in_the_middle, only_stain, pass_hours, with_a_bare_middle, with_stains_about_to_meet,
}
import ../rules/house { House }
import ../rules/roof { Roof }
import ../rules/winter
import ../targets

test "a dam that forms halfway up the roof stains the ceiling there, and not by the wall" {
  var season = Winter(House { ..bare_in_the_middle, thermostat: 26 })
  for _ in 0..30_000 { season.step() }
  expect -1.9 < blot_of(only_stain(season, :west)).center.x < -1.7
  expect 1.7 < blot_of(only_stain(season, :east)).center.x < 1.9
}

fn is_drawn(half: Roof, at: Vec2) -> Bool {
  stained(white, half.stains().map(blot_of), at) != white
}

test "Monday's stain stays by the wall when the roof later leaks halfway up" {
  season = with_a_bare_middle()
  expect is_drawn(season.roof(:west), vec2(-3.24, 2.6))
  expect not is_drawn(season.roof(:west), vec2(-2.65, 2.6))
  expect is_drawn(season.roof(:west), vec2(-1.75, 2.6))
  expect is_drawn(season.roof(:east), vec2(1.75, 2.6))
  expect not is_drawn(season.roof(:east), vec2(3.24, 2.6))
}

test "each of a side's stains has its own water, place and size" {
  season = with_a_bare_middle()
  shown = season.roofs.flat_map(half => half.stains()).map(stain => {
    blot = blot_of(stain)
    "{in_liters(stain.water)} L at {blot.center.x.to_fixed(2)}, radius {blot.radius.to_fixed(2)}"
  })

  expect shown == [
    "0.17 L at -3.24, radius 0.32",
    "6.15 L at -1.75, radius 0.54",
    "5.62 L at 1.75, radius 0.54",
  ]
}

// The ceiling under the middle of a patch, or as near to the wall as a pail can stand.
fn ceiling_under(side: Side, patch: Int) -> Vec2 {
  plan.on_side(side, min(4.55 - 0.1 * F32(patch), 3.24), 2.6)
}

// Each bay in turn is the nearest bare one to its wall, so the dams form in a new place each time.
// The ones by the ridge take months to leak.
test "wherever the leaks move to, the ceiling stays stained under all of them" {
  set_time_limit(240s)
  bare = each(0..6)
  var season = Winter(House {}), wet: List<Vec2> = [ceiling_under(:west, 11)]
  var home = House { is_open: [true, true, true], thermostat: 26 }
  for bay in 0..12 {
    home.insulation[bay] = if bare <= bay < 12 - bare { 0 } else { 3 }
  }

  season.refit(home)
  for _ in 0..20 * 7 * 24 {
    pass_hours(edit season, 1)
    for half in season.roofs {
      for patch, leak in half.leaking {
        at = ceiling_under(half.side, patch)
        if leak > 0 and not wet.has(at) { wet.push(at) }
      }
    }

    for at in wet { expect is_drawn(season.roof(plan.side_of(at.x)), at) }
  }

  expect wet.size > 1
}

test "a stain covers all of its leaks, however little has come through some" (leaks: Leaks) {
  for stain in stains_left_by(leaks) {
    for patch in stain.first..=stain.last {
      expect blot_of(stain).covers(ceiling_under(:west, patch))
    }
  }
}

test "a stain whose leaks have crept two meters up the roof doesn't leave its corner" {
  creeping = [11, 16, 21, 26, 31].map(patch => Leak {
    patch,
    origin: 0,
    water: if patch == 31 { 9_000_000 } else { 1000 },
  })

  [stain] = stains_left_by(creeping) else panic("no two of the leaks are half a meter apart")
  expect blot_of(stain).covers(vec2(-3.24, 2.6)) and not blot_of(stain).covers(vec2(-0.6, 2.6))
}

test "where two stains on one side overlap, a touch finds the smaller, which is drawn on top" {
  season = with_stains_about_to_meet()
  [small, large] = season.roof(:west).stains() else panic("they haven't met yet")
  expect large.water > small.water and in_drawing_order(season)[..2] == [large, small]
  both = vec2(-2.85, 2.6)
  expect blot_of(large).covers(both) and blot_of(small).covers(both)
  expect targets.at(season, both) == :stain(small)
  expect targets.at(season, vec2(-2.2, 2.6)) == :stain(large)
}

test "a streak that has run down the wall can be touched" {
  var season = Winter(House {})
  pass_hours(edit season, 7 * 24)
  streak = vec2(3.46, 1.74)
  expect is_drawn(season.roof(:east), streak)
  expect targets.at(season, streak) == :stain(only_stain(season, :east))
}

// The second house leaks by the ridge, and each of its stains spreads past the middle.
test "wherever a stain is seen, a touch lands on that stain, and a clean floor has none" {
  set_time_limit(240s)
  (home, days) = each(
    (House {}, 28),
    (
      House {
        insulation: [3, 3, 3, 3, 3, 0, 0, 3, 3, 3, 3, 3],
        is_open: [true, true, true],
        thermostat: 26,
      },
      140,
    ),
  )
  var season = Winter(home), seen = 0
  pass_hours(edit season, days * 24)
  drawn = in_drawing_order(season)
  for across in -179..=179 {
    for up in 16..135 {
      at = vec2(F32(across), F32(up)) / 50
      target = targets.at(season, at)
      if at.y < 0.5 { expect target == :nothing }

      // An east stain is drawn over a west one, and the thermostat over all of them.
      top = drawn.last_where(stain => blot_of(stain).over(white, at) != white) else continue
      expect (top.side == :east) == is_drawn(season.roof(:east), at)
      expect target == :stain(top) or (target == :thermostat and (at.x + 0.32).abs() < 0.3)
      seen += 1
    }
  }

  expect seen > 3000
}
