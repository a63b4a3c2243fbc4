// Watching and touching a World, with no page around it. Places are in meters.
import shading { Vec2 }
import ../world { World }

pub fn paused_world() -> World {
  var world = World()
  world.set_pace(:paused)
  world
}

pub fn pass_seconds(edit world: World, seconds: Int) {
  for _ in 0..seconds * 16 { world.step(1.0 / 16.0) }
}

// Presses at the first of these places, drags through the rest and lets go.
pub fn drag(edit world: World, places: [Vec2]) {
  world.press(world.viewpoint.in_picture(places[0]))
  for place in places[1..] { world.point(world.viewpoint.in_picture(place)) }
  world.release()
}

pub fn touch(edit world: World, place: Vec2) { drag(edit world, [place]) }

pub fn is_in_view(world: World, place: Vec2) -> Bool {
  at = world.viewpoint.in_picture(place)
  0 <= at.x <= 1 and 0 <= at.y <= 1
}
