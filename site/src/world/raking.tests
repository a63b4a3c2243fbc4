import ../helpers/figures { in_liters }
import ../helpers/worlds { pass_seconds, paused_world }

test "raking the whole roof clears both sides at once, even while the winter is paused" {
  var world = paused_world()
  world.rake_roof()
  for half in world.winter.roofs {
    expect half.account.places[..slope.patch_count].all(cover => cover.snow == 0)
  }

  raked = copy world.winter
  pass_seconds(edit world, 4)
  expect world.sweep is none and world.winter == raked
}

test "she's then seen to bring the snow down, from the west side and then the east" {
  var world = paused_world()
  lying = world.winter.roofs.map(
    half => half.account.places[..slope.patch_count].sum(cover => cover.snow)
  )
  world.rake_roof()
  expect world.unswept().map(side => side.sum()) == lying

  pass_seconds(edit world, 1)
  expect 0 < world.unswept()[0].sum() < lying[0] and world.unswept()[1].sum() == lying[1]
  expect world.owner.chore == :raking(-3) and world.falling.shapes().size > 30

  pass_seconds(edit world, 1)
  expect world.unswept()[0].sum() == 0 and 0 < world.unswept()[1].sum() < lying[1]
  expect world.owner.chore is :raking(x) and x > 0
}

test "raking again before she's seen to finish takes the new snow, and still shows the old" {
  var world = World()
  world.set_pace(:fast)
  pass_seconds(edit world, 9)
  world.rake_roof()
  pass_seconds(edit world, 1)
  (shown, paid) = (world.unswept().sum(side => side.sum()), world.winter.meter.raked)
  world.rake_roof()
  fresh = world.winter.meter.raked - paid
  expect shown > 0 and fresh > 0 and world.unswept().sum(side => side.sum()) == shown + fresh
}

test "raking the whole roof gives the same week at any pace and any frame rate" {
  set_time_limit(120s)
  var skipped = World()
  skipped.rake_roof()
  var watched = copy skipped
  skipped.skip_to_weeks_end()
  watched.set_pace(each(:steady, :fast))
  frames_per_second: F32 = each(4, 30, 60)
  while watched.winter.minute < minutes_per_week { watched.step(1 / frames_per_second) }
  expect watched.winter.days == skipped.winter.days
  expect in_liters(watched.winter.meter.raked) == "1059.19"
  expect (watched.winter.days[6].bill.raking, watched.winter.days[6].bill.total()) == (5296, 16_151)
}

test "a skip gives the same week after raking, however much of that she has watched" {
  var world = paused_world()
  world.rake_roof()
  pass_seconds(edit world, each(0, 1, 2))
  world.skip_to_weeks_end()
  expect world.sweep is none and in_liters(world.winter.meter.raked) == "1059.19"
  expect in_liters(world.winter.leaked()) == "18.11"
  expect (world.winter.bill().raking, world.winter.bill().total()) == (5296, 16_151)
}
