import shading { vec2 }
import ../helpers/winters {
  bare_in_one_bay, only_stain, warm_bays, with_a_bare_middle, with_stains_about_to_meet,
}
import ../helpers/worlds { is_in_view, pass_seconds, touch }
import ../scene/plan
import ../scene/room

fn watching(season: Winter) -> World { World { winter: season, changes: History(season.home) } }

test "a trace comes into view, and ends by itself" {
  var world = World()
  world.look_at(:east)
  world.toggle_trace(only_stain(world.winter, :west))
  pass_seconds(edit world, 14)
  expect world.viewpoint.close_up is none
    and world.traced()?.side == :west
    and world.trace.strength == 1
  pass_seconds(edit world, 2)
  expect world.traced() is none and world.trace.strength == 0
}

test "on a phone, a stain that's touched in a close-up brings its warm patch into view" {
  var world = World()
  world.set_aspect(1.18)
  world.look_at(:west)
  pass_seconds(edit world, 2)
  touch(edit world, vec2(-3.2, 2.55))
  pass_seconds(edit world, 2)
  expect world.traced()?.side == :west and is_in_view(world, vec2(-1.5, 3.4))
}

test "a trace shows its stain and all of its warm patch, from any view and in any window" {
  set_time_limit(120s)
  bare = each(0..bay_count)
  side: Side = if bare < 6 { :west } else { :east }
  var season = Winter(bare_in_one_bay(bare))
  while season.roof(side).account.leaked == 0 { season.step() }

  stain = only_stain(season, side)
  west_x = F32(bare) * 0.6 - 3.6
  for aspect in [F32(0.6), 1.18, 1.9, 3] {
    for close_up in [none, some(Side.west), some(Side.east)] {
      var world = watching(season)
      world.set_aspect(aspect)
      world.look_at(close_up)
      world.set_pace(:paused)
      pass_seconds(edit world, 2)
      world.toggle_trace(stain)
      pass_seconds(edit world, 2)
      expect is_in_view(world, room.blot_of(stain).center)
      for x in [west_x, west_x + 0.6] {
        expect is_in_view(world, vec2(x, plan.ceiling_y))
        expect is_in_view(world, vec2(x, plan.roof_y(x)))
      }
    }
  }
}

test "a touch anywhere across a stain traces its own side, in a close-up too" {
  close_up = each(none, some(Side.west), some(Side.east))
  var world = World()
  world.set_pace(:fast)
  pass_seconds(edit world, 24)
  world.set_pace(:paused)
  world.look_at(close_up)
  pass_seconds(edit world, 2)
  for side in Side.all {
    stain = only_stain(world.winter, side)
    blot = room.blot_of(stain)
    for inward in [F32(0), 0.5, 1] {
      place = blot.center - vec2(plan.outward(side) * blot.radius * inward, 0)
      touch(edit world, place)
      expect world.traced() == stain
      touch(edit world, place)
      expect world.traced() is none
    }
  }
}

fn traced_bays(world: World) -> (Int, Int)? { warm_bays(try world.traced()) }

test "each of a side's stains is traced to its own warm patch" {
  var world = watching(with_a_bare_middle())
  touch(edit world, vec2(-3.24, 2.6))
  expect traced_bays(world) == (2, 3)
  touch(edit world, vec2(-1.75, 2.6))
  expect traced_bays(world) == (3, 5)
  touch(edit world, vec2(-1.75, 2.6))
  expect world.traced() is none
}

test "a trace of either stain carries on when the two become one" {
  set_time_limit(120s)
  var world = watching(with_stains_about_to_meet())
  world.set_pace(:fast)
  traced = copy world.winter.roof(:west).stains()[each(0, 1)]
  world.toggle_trace(traced)
  pass_seconds(edit world, 14)
  joined = only_stain(world.winter, :west)
  expect world.traced() == joined and joined.water == world.winter.roof(:west).account.leaked

  // A button that was drawn before they met ends it.
  world.toggle_trace(traced)
  expect world.traced() is none
}

test "a dry ceiling has nothing to trace" {
  var world = World()
  touch(edit world, vec2(3.24, 2.6))
  expect world.traced() is none
}
