import shading { vec2 }
import ../helpers/figures { amounts_of }
import ../helpers/worlds { drag, paused_world, touch }

test "a swipe from the open air snaps the icicles that it crosses, and does nothing else" {
  var world = paused_world()
  (before, tally) = (copy world.winter.roof(:west).account.places, world.winter.tally())
  world.press(world.viewpoint.in_picture(vec2(-5.1, 2.65)))
  world.point(world.viewpoint.in_picture(vec2(-3.78, 2.65)))
  after = copy world.winter.roof(:west).account.places
  hanging = before[slope.patch_count..slope.heap].sum(held => held.ice)
  expect hanging > 0 and after[slope.heap].ice == before[slope.heap].ice + hanging
  expect world.winter.tally() == tally

  // It goes on through the attic, the ridge vent, the snow, the thermostat and the stain.
  for (x, y) in [
    (F32(-2.1), F32(3.2)), (0, 5.8), (-2.9, 4), (-0.32, 1.62), (-0.32, 1), (-3.2, 2.55),
  ] {
    world.point(world.viewpoint.in_picture(vec2(x, y)))
  }

  expect world.winter.home == House {} and world.traced() is none
  expect world.winter.roof(:west).account.places == after and world.winter.tally() == tally
}

test "a drag's insulation and a touch's vent are paid for" {
  var world = World()
  drag(edit world, [vec2(-2.1, 3), vec2(-0.9, 3)])
  for _ in 0..2 { touch(edit world, vec2(0, 5.8)) }
  expect amounts_of(world.winter.bill()) == [2400, 4000, 0, 0, 0, 46]
}

// A pointer that's held down can stray outside the picture. These are in percents of it.
type Across = Int where -20 <= it <= 120
type Frames = Int where 1 <= it <= 4

type Move =
  | press(Across, Across)
  | point(Across, Across)
  | release
  | leave
  | look(Side?)
  | run(Pace, Frames)
  | rake_all
  | lay
  | lift
  | slide(Thermostat)
  | undo

type Moves = List<Move> where it.size <= 24

fn make(edit world: World, move: Move) {
  match move {
    :press(x, y) => world.press(vec2(F32(x), F32(y)) / 100)
    :point(x, y) => world.point(vec2(F32(x), F32(y)) / 100)
    :release => world.release()
    :leave => world.leave()
    :look(close_up) => world.look_at(close_up)
    :run(pace, frames) => {
      world.set_pace(pace)
      for _ in 0..frames { world.step(0.25) }
    }
    :rake_all => world.rake_roof()
    :lay => world.lay_insulation()
    :lift => world.lift_insulation()
    :slide(setting) => world.slide_thermostat(setting)
    :undo => world.undo()
  }
}

// The proofs say nothing of a call that panics, so this also shows that the moves run to their end.
test "any moves of the pointer can be undone, and leave the ledger whole with a total that only time changes" (
  moves: Moves,
  is_tall: Bool,
) {
  set_time_limit(240s)
  var world = World()
  world.set_aspect(if is_tall { 0.8 } else { 2.2 })
  for move in moves {
    (minute, before) = (world.winter.minute, world.winter.tally())
    owed = amounts_of(world.winter.bill())
    make(edit world, move)
    for line, amount in amounts_of(world.winter.bill()) { expect amount >= owed[line] }
    _ = world.hint()
    after = world.winter.tally()
    expect after.snow + after.ice + after.water + after.runoff == after.fallen
    expect after == before or (move is :run(_, _) and world.winter.minute > minute)
  }

  while world.changes.can_undo() { world.undo() }
  expect world.winter.home == House {}
}
