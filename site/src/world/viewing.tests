import shading { vec2 }
import ../helpers/winters { bare_in_the_middle }
import ../helpers/worlds { is_in_view, pass_seconds, paused_world }
import ../labels
import ../scene/camera

fn with_high_ponds() -> Winter {
  var season = Winter(bare_in_the_middle)
  winter.run_until(edit season, minutes_per_week)
  season
}

fn pond_of(world: World, side: Side) -> Vec2 {
  labels.at_eave(world.winter, side).first_where(label => label.subject is :pond)?.at
    else panic("there's a pond")
}

test "a close-up glides to a pond that's out of sight, but never during a drag" {
  set_time_limit(120s)
  var world = paused_world()
  world.look_at(:west)
  pass_seconds(edit world, 2)
  world.press(vec2(0.05, 0.9))
  held = copy world.viewpoint.framing
  world.winter = with_high_ponds()
  pass_seconds(edit world, 2)
  expect world.viewpoint.framing == held and not is_in_view(world, pond_of(world, :west))

  world.release()
  for _ in 0..120 {
    before = world.viewpoint.in_picture(pond_of(world, :west))
    world.step(1.0 / 60.0)
    expect (world.viewpoint.in_picture(pond_of(world, :west)) - before).length() < 0.02
  }

  expect is_in_view(world, pond_of(world, :west))
}

test "a stain that's held in a close-up brings the whole house into view at once" {
  var world = paused_world()
  world.look_at(:west)
  pass_seconds(edit world, 2)
  world.press(world.viewpoint.in_picture(vec2(-3.2, 2.55)))
  pass_seconds(edit world, 2)
  expect world.viewpoint.framing == camera.whole_house
}
