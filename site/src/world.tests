import shading { vec2 }
import ./helpers/figures { amounts_of, in_liters }
import ./helpers/winters {
  bare_in_one_bay, bare_in_the_middle, only_stain, warm_bays, with_a_bare_middle,
  with_stains_about_to_meet,
}
import ./helpers/worlds { drag, is_in_view, pass_seconds, paused_world, touch }
import ./labels
import ./rules/slope
import ./rules/weather { minutes_per_day }
import ./scene/plan
import ./scene/room

fn watching(season: Winter) -> World { World { winter: season, changes: History(season.home) } }

test "a day takes a minute, unless it's paused or hurried" {
  (pace, minutes) = each((Pace.paused, 0), (Pace.steady, 1440), (Pace.fast, 10_800))
  var world = World()
  start = world.winter.minute
  world.set_pace(pace)
  pass_seconds(edit world, 60)
  expect world.winter.minute - start == minutes
}

test "raking the whole roof clears both sides at once, even while the winter is paused" {
  var world = paused_world()
  world.rake_roof()
  for half in world.winter.roofs {
    expect half.account.places[..slope.patch_count].all(cover => cover.snow == 0)
  }

  raked = copy world.winter
  pass_seconds(edit world, 4)
  expect world.sweep is none and world.winter == raked
}

test "she's then seen to bring the snow down, from the west side and then the east" {
  var world = paused_world()
  lying = world.winter.roofs.map(
    half => half.account.places[..slope.patch_count].sum(cover => cover.snow)
  )
  world.rake_roof()
  expect world.unswept().map(side => side.sum()) == lying

  pass_seconds(edit world, 1)
  expect 0 < world.unswept()[0].sum() < lying[0] and world.unswept()[1].sum() == lying[1]
  expect world.owner.chore == :raking(-3) and world.falling.shapes().size > 30

  pass_seconds(edit world, 1)
  expect world.unswept()[0].sum() == 0 and 0 < world.unswept()[1].sum() < lying[1]
  expect world.owner.chore is :raking(x) and x > 0
}

test "raking again before she's seen to finish takes the new snow, and still shows the old" {
  var world = World()
  world.set_pace(:fast)
  pass_seconds(edit world, 9)
  world.rake_roof()
  pass_seconds(edit world, 1)
  (shown, paid) = (world.unswept().sum(side => side.sum()), world.winter.meter.raked)
  world.rake_roof()
  fresh = world.winter.meter.raked - paid
  expect shown > 0 and fresh > 0 and world.unswept().sum(side => side.sum()) == shown + fresh
}

test "raking the whole roof gives the same week at any pace and any frame rate" {
  set_time_limit(120s)
  var skipped = World()
  skipped.rake_roof()
  var watched = copy skipped
  skipped.skip_to_weeks_end()
  watched.set_pace(each(:steady, :fast))
  frames_per_second: F32 = each(4, 30, 60)
  while watched.winter.minute < minutes_per_week { watched.step(1 / frames_per_second) }
  expect watched.winter.days == skipped.winter.days
  expect in_liters(watched.winter.meter.raked) == "1059.19"
  expect (watched.winter.days[6].bill.raking, watched.winter.days[6].bill.total()) == (5296, 16_151)
}

test "a pause stops the water and the snow, but not the homeowner" {
  var world = paused_world()
  pass_seconds(edit world, 2)
  expect (world.playback.time, world.playback.unpaused_time) == (2, 0)
}

test "a trace comes into view, and ends by itself" {
  var world = World()
  world.look_at(:east)
  world.toggle_trace(only_stain(world.winter, :west))
  pass_seconds(edit world, 14)
  expect world.viewpoint.close_up is none
    and world.traced()?.side == :west
    and world.trace.strength == 1
  pass_seconds(edit world, 2)
  expect world.traced() is none and world.trace.strength == 0
}

test "on a phone, a stain that's touched in a close-up brings its warm patch into view" {
  var world = World()
  world.set_aspect(1.18)
  world.look_at(:west)
  pass_seconds(edit world, 2)
  touch(edit world, vec2(-3.2, 2.55))
  pass_seconds(edit world, 2)
  expect world.traced()?.side == :west and is_in_view(world, vec2(-1.5, 3.4))
}

test "a trace shows its stain and all of its warm patch, from any view and in any window" {
  set_time_limit(120s)
  bare = each(0..bay_count)
  side: Side = if bare < 6 { :west } else { :east }
  var season = Winter(bare_in_one_bay(bare))
  while season.roof(side).account.leaked == 0 { season.step() }

  stain = only_stain(season, side)
  west_x = F32(bare) * 0.6 - 3.6
  for aspect in [F32(0.6), 1.18, 1.9, 3] {
    for close_up in [none, some(Side.west), some(Side.east)] {
      var world = watching(season)
      world.set_aspect(aspect)
      world.look_at(close_up)
      world.set_pace(:paused)
      pass_seconds(edit world, 2)
      world.toggle_trace(stain)
      pass_seconds(edit world, 2)
      expect is_in_view(world, room.blot_of(stain).center)
      for x in [west_x, west_x + 0.6] {
        expect is_in_view(world, vec2(x, plan.ceiling_y))
        expect is_in_view(world, vec2(x, plan.roof_y(x)))
      }
    }
  }
}

test "a touch anywhere across a stain traces its own side, in a close-up too" {
  close_up = each(none, some(Side.west), some(Side.east))
  var world = World()
  world.set_pace(:fast)
  pass_seconds(edit world, 24)
  world.set_pace(:paused)
  world.look_at(close_up)
  pass_seconds(edit world, 2)
  for side in Side.all {
    stain = only_stain(world.winter, side)
    blot = room.blot_of(stain)
    for inward in [F32(0), 0.5, 1] {
      place = blot.center - vec2(plan.outward(side) * blot.radius * inward, 0)
      touch(edit world, place)
      expect world.traced() == stain
      touch(edit world, place)
      expect world.traced() is none
    }
  }
}

fn with_high_ponds() -> Winter {
  var season = Winter(bare_in_the_middle)
  winter.run_until(edit season, minutes_per_week)
  season
}

fn pond_of(world: World, side: Side) -> Vec2 {
  labels.at_eave(world.winter, side).first_where(label => label.name == "pond")?.at
    else panic("there's a pond")
}

test "a close-up glides to a pond that's out of sight, but never during a drag" {
  set_time_limit(120s)
  var world = paused_world()
  world.look_at(:west)
  pass_seconds(edit world, 2)
  world.press(vec2(0.05, 0.9))
  held = copy world.viewpoint.framing
  world.winter = with_high_ponds()
  pass_seconds(edit world, 2)
  expect world.viewpoint.framing == held and not is_in_view(world, pond_of(world, :west))

  world.release()
  for _ in 0..120 {
    before = world.viewpoint.in_picture(pond_of(world, :west))
    world.step(1.0 / 60.0)
    expect (world.viewpoint.in_picture(pond_of(world, :west)) - before).length() < 0.02
  }

  expect is_in_view(world, pond_of(world, :west))
}

test "a stain that's held in a close-up brings the whole house into view at once" {
  var world = paused_world()
  world.look_at(:west)
  pass_seconds(edit world, 2)
  world.press(world.viewpoint.in_picture(vec2(-3.2, 2.55)))
  pass_seconds(edit world, 2)
  expect world.viewpoint.framing == camera.whole_house
}

fn outlined(world: World) -> (Int, Int)? { warm_bays(try world.traced()) }

test "each of a side's stains is traced to its own warm patch" {
  var world = watching(with_a_bare_middle())
  touch(edit world, vec2(-3.24, 2.6))
  expect outlined(world) == (2, 3)
  touch(edit world, vec2(-1.75, 2.6))
  expect outlined(world) == (3, 5)
  touch(edit world, vec2(-1.75, 2.6))
  expect world.traced() is none
}

test "a trace of either stain carries on when the two become one" {
  set_time_limit(120s)
  var world = watching(with_stains_about_to_meet())
  world.set_pace(:fast)
  traced = copy world.winter.roof(:west).stains()[each(0, 1)]
  world.toggle_trace(traced)
  pass_seconds(edit world, 14)
  joined = only_stain(world.winter, :west)
  expect world.traced() == joined and joined.water == world.winter.roof(:west).account.leaked

  // A button that was drawn before they met ends it.
  world.toggle_trace(traced)
  expect world.traced() is none
}

test "a dry ceiling has nothing to trace" {
  var world = World()
  touch(edit world, vec2(3.24, 2.6))
  expect world.traced() is none
}

test "a swipe from the open air snaps the icicles that it crosses, and does nothing else" {
  var world = paused_world()
  (before, tally) = (copy world.winter.roof(:west).account.places, world.winter.tally())
  world.press(world.viewpoint.in_picture(vec2(-5.1, 2.65)))
  world.point(world.viewpoint.in_picture(vec2(-3.78, 2.65)))
  after = copy world.winter.roof(:west).account.places
  hanging = before[slope.patch_count..slope.heap].sum(held => held.ice)
  expect hanging > 0 and after[slope.heap].ice == before[slope.heap].ice + hanging
  expect world.winter.tally() == tally

  // It goes on through the attic, the ridge vent, the snow, the thermostat and the stain.
  for (x, y) in [
    (F32(-2.1), F32(3.2)), (0, 5.8), (-2.9, 4), (-0.32, 1.62), (-0.32, 1), (-3.2, 2.55),
  ] {
    world.point(world.viewpoint.in_picture(vec2(x, y)))
  }

  expect world.winter.home == House {} and world.traced() is none
  expect world.winter.roof(:west).account.places == after and world.winter.tally() == tally
}

// A pointer that's held down can stray outside the picture. These are in percents of it.
type Across = Int where -20 <= it <= 120
type Frames = Int where 1 <= it <= 4

type Move =
  | press(Across, Across)
  | point(Across, Across)
  | release
  | leave
  | look(Side?)
  | run(Pace, Frames)
  | rake_all
  | insulate
  | strip
  | slide(Thermostat)
  | undo

type Moves = List<Move> where it.size <= 24

fn make(edit world: World, move: Move) {
  match move {
    :press(x, y) => world.press(vec2(F32(x), F32(y)) / 100)
    :point(x, y) => world.point(vec2(F32(x), F32(y)) / 100)
    :release => world.release()
    :leave => world.leave()
    :look(close_up) => world.look_at(close_up)
    :run(pace, frames) => {
      world.set_pace(pace)
      for _ in 0..frames { world.step(0.25) }
    }
    :rake_all => world.rake_roof()
    :insulate => world.insulate()
    :strip => world.strip()
    :slide(setting) => world.slide_thermostat(setting)
    :undo => world.undo()
  }
}

// The proofs say nothing of a call that panics, so this also shows that the moves run to their end.
test "any moves of the pointer can be undone, and leave the ledger whole with a total that only time changes" (
  moves: Moves,
  is_tall: Bool,
) {
  set_time_limit(240s)
  var world = World()
  world.set_aspect(if is_tall { 0.8 } else { 2.2 })
  for move in moves {
    (minute, before) = (world.winter.minute, world.winter.tally())
    owed = amounts_of(world.winter.bill())
    make(edit world, move)
    for line, amount in amounts_of(world.winter.bill()) { expect amount >= owed[line] }
    _ = world.hint()
    after = world.winter.tally()
    expect after.snow + after.ice + after.water + after.runoff == after.fallen
    expect after == before or (move is :run(_, _) and world.winter.minute > minute)
  }

  while world.changes.can_undo() { world.undo() }
  expect world.winter.home == House {}
}

test "a drag's insulation and a touch's vent are paid for" {
  var world = World()
  drag(edit world, [vec2(-2.1, 3), vec2(-0.9, 3)])
  for _ in 0..2 { touch(edit world, vec2(0, 5.8)) }
  expect amounts_of(world.winter.bill()) == [2400, 4000, 0, 0, 0, 46]
}

test "a skip gives the same week after raking, however much of that she has watched" {
  var world = paused_world()
  world.rake_roof()
  pass_seconds(edit world, each(0, 1, 2))
  world.skip_to_weeks_end()
  expect world.sweep is none and in_liters(world.winter.meter.raked) == "1059.19"
  expect in_liters(world.winter.leaked()) == "18.11"
  expect (world.winter.bill().raking, world.winter.bill().total()) == (5296, 16_151)
}

test "a skip stops at the next Monday 00:00, from the minute before it or from the last one" {
  var world = World()
  winter.run_until(edit world.winter, minutes_per_week - 1)
  for week in 1..=2 {
    world.set_pace(:fast)
    world.skip_to_weeks_end()
    pass_seconds(edit world, 1)
    expect (world.winter.minute, world.playback.pace) == (week * 10_080, :paused)
  }
}

test "a skip leaves nothing in the air, and no trace" {
  var world = World()
  world.rake_roof()
  world.toggle_trace(only_stain(world.winter, :west))
  world.skip_to_weeks_end()
  expect world.falling.shapes().is_empty() and world.traced() is none
}

test "a replay mends the cracks, and starting over also puts the house back as it was found" {
  var world = World()
  world.strip()
  world.insulate()
  world.toggle(:ridge)
  world.set_thermostat(15)
  _ = world.winter.chip(:west, 11)
  expect amounts_of(world.winter.bill()) == [2400, 4000, 0, 1000, 0, 46]
  world.replay()
  expect amounts_of(world.winter.bill())[..5] == [2400, 4000, 0, 0, 0]
  world.start_over()
  expect world.winter.home.insulation == [1, 1, 0, 0, 1, 1, 1, 1, 0, 1, 1, 1]
  expect world.winter.home == House {} and amounts_of(world.winter.bill()) == [0, 0, 0, 0, 0, 46]
}

test "a day is recorded the same whether she plays, hurries or skips through it" {
  set_time_limit(120s)
  var skipped = World()
  skipped.toggle(:ridge)
  _ = skipped.winter.chip(:west, 11)
  var watched = copy skipped
  skipped.skip_to_weeks_end()
  watched.set_pace(each(:steady, :fast))
  while watched.winter.minute < minutes_per_week { watched.step(0.23) }
  expect watched.winter.days.size == 7 and watched.winter.days == skipped.winter.days
}

// Each row's number, its total if it has one, and whether that's the cheapest.
fn totals_on(world: World, day: winter.DayNumber) -> List<(Int, Int?, Bool)> {
  compared = world.tried.compared(tries.doing_nothing(), world.winter.days)
  tries.standings(compared, day)
    .map(row => (row.number, row.figures.map(ended => ended.bill.total()), row.is_cheapest))
}

// She rakes the lowest two meters of both sides at 08:00 each day, until day 21 ends.
fn rake_daily(edit season: Winter) {
  for day in 0..21 {
    winter.run_until(edit season, day * minutes_per_day + 8 * 60)
    for side in Side.all {
      for patch in 0..20 { _ = season.rake(side, patch) }
    }
  }

  winter.run_until(edit season, 21 * minutes_per_day)
}

test "raking every day is cheapest for a week, and a layer of insulation for three" {
  set_time_limit(120s)
  var world = World()
  rake_daily(edit world.winter)
  world.insulate()
  world.replay()
  for _ in 0..3 { world.skip_to_weeks_end() }
  expect totals_on(world, 7) == [(0, 25_608, false), (1, 7522, true), (2, 10_266, false)]
  expect totals_on(world, 21) == [(0, 145_723, false), (1, 17_281, false), (2, 11_666, true)]

  (raked, insulated) = (world.tried.kept[0].days[20], world.winter.days[20])
  expect raked.home.insulation.sum() == 9 and raked.bill.insulation == 0
  expect in_liters(raked.leaked) == "0.54"
  expect insulated.home.insulation.sum() == 21 and insulated.leaked == 0
}

test "a replay or a fresh start keeps its try only once that has reached a midnight" {
  is_fresh = each(false, true)
  var world = World()
  for (minute, kept) in [(1439, 0), (1440, 1), (480, 1)] {
    winter.run_until(edit world.winter, minute)
    if is_fresh { world.start_over() } else { world.replay() }
    expect (world.tried.kept.size, world.tried.current) == (kept, kept + 1)
    expect world.winter.days.is_empty()
  }
}
