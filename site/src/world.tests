import ./rules/slope

fn run_for(edit world: World, seconds: Int) {
  for _ in 0..seconds * 16 { world.step(1.0 / 16.0) }
}

test "a day takes a minute, unless it's paused or hurried" {
  (pace, minutes) = each((Pace.paused, 0), (Pace.steady, 1440), (Pace.fast, 10_800))
  var world = World()
  start = world.winter.minute
  world.pace = pace
  run_for(edit world, 60)
  expect world.winter.minute - start == minutes
}

test "raking the whole roof clears both sides, even while the winter is paused" {
  var world = World()
  world.pace = :paused
  world.start_raking()
  run_for(edit world, 4)
  expect world.sweep is none
  for half in world.winter.roofs {
    expect half.account.places[..slope.patch_count].all(cover => cover.snow == 0)
  }
}

test "a pause stops the water and the snow, but not the homeowner" {
  var world = World()
  world.pace = :paused
  run_for(edit world, 2)
  expect (world.time, world.unpaused_time) == (2, 0)
}

test "a trace comes into view, and ends by itself" {
  var world = World()
  world.close_up = :east
  world.toggle_trace(:west)
  run_for(edit world, 14)
  expect world.close_up is none and world.traced() == :west and world.spotlight.strength == 1
  run_for(edit world, 2)
  expect world.traced() is none and world.spotlight.strength == 0
}
