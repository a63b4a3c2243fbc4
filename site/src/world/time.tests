import ../helpers/winters { only_stain }
import ../helpers/worlds { pass_seconds, paused_world }

test "a day takes a minute, unless it's paused or hurried" {
  (pace, minutes) = each((Pace.paused, 0), (Pace.steady, 1440), (Pace.fast, 10_800))
  var world = World()
  start = world.winter.minute
  world.set_pace(pace)
  pass_seconds(edit world, 60)
  expect world.winter.minute - start == minutes
}

test "a pause stops the water and the snow, but not the homeowner" {
  var world = paused_world()
  pass_seconds(edit world, 2)
  expect (world.playback.time, world.playback.unpaused_time) == (2, 0)
}

test "a skip stops at the next Monday 00:00, from the minute before it or from the last one" {
  var world = World()
  winter.run_until(edit world.winter, minutes_per_week - 1)
  for week in 1..=2 {
    world.set_pace(:fast)
    world.skip_to_weeks_end()
    pass_seconds(edit world, 1)
    expect (world.winter.minute, world.playback.pace) == (week * 10_080, :paused)
  }
}

test "a skip leaves nothing in the air, and no trace" {
  var world = World()
  world.rake_roof()
  world.toggle_trace(only_stain(world.winter, :west))
  world.skip_to_weeks_end()
  expect world.falling.shapes().is_empty() and world.traced() is none
}

test "a day is recorded the same whether she plays, hurries or skips through it" {
  set_time_limit(120s)
  var skipped = World()
  skipped.toggle(:ridge)
  _ = skipped.winter.chip(:west, 11)
  var watched = copy skipped
  skipped.skip_to_weeks_end()
  watched.set_pace(each(:steady, :fast))
  while watched.winter.minute < minutes_per_week { watched.step(0.23) }
  expect watched.winter.days.size == 7 and watched.winter.days == skipped.winter.days
}
