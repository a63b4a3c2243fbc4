// Undo, against a plain model that only sees the house before and after each whole deed.
import shading { Vec2, vec2 }
import ../helpers/figures { amounts_of }
import ../helpers/worlds { drag, touch }
import ../rules/house { Bay, House, Thermostat, Vent }
import ../world { World }

fn in_bay(bay: Bay) -> Vec2 { vec2(F32(bay) * 0.6 - 3.3, 3) }

// The thermostat moves by a degree for each twelfth of a meter.
fn from_dial(degrees: Int) -> Vec2 { vec2(-0.32, 1.62 + F32(degrees) / 12) }

type Degrees = Int where -2 <= it <= 2
type Stops = List<Bay> where 1 <= it.size <= 3
type Turns = List<Degrees> where it.size <= 3

type Deed =
  | unroll(Stops)
  | turn_dial(Turns)
  | slide(Degrees, Turns)
  | touch_ridge
  | toggle(Vent)
  | lay
  | lift
  | rake
  | chip
  | wait
  | undo

type Deeds = List<Deed> where it.size <= 16

fn perform(edit shown: World, deed: Deed) {
  match deed {
    :unroll(stops) => drag(edit shown, stops.map(in_bay))
    :turn_dial(turns) => drag(edit shown, [from_dial(0)] + turns.map(from_dial))
    :slide(first, turns) => {
      shown.set_thermostat(21 + first)
      for turn in turns { shown.slide_thermostat(21 + turn) }
    }
    :touch_ridge => touch(edit shown, vec2(0, 5.8))
    :toggle(vent) => shown.toggle(vent)
    :lay => shown.lay_insulation()
    :lift => shown.lift_insulation()
    :rake => shown.rake_roof()
    :chip => drag(edit shown, [vec2(-3.8, 3.4), vec2(-4.6, 3.4)])
    :wait => shown.step(0.25)
    :undo => shown.undo()
  }
}

test "Undo takes back each whole deed that changed the house, latest first" (deeds: Deeds) {
  set_time_limit(240s)
  var shown = World(), houses = List<House>()
  for deed in deeds + List.filled(deeds.size, Deed.undo) {
    before = copy shown.winter
    perform(edit shown, deed)
    after = shown.winter
    if deed is :undo {
      expect after.home == (houses.pop() else before.home)
      expect (after.minute, after.roofs, after.bill())
        == (before.minute, before.roofs, before.bill())
    } else if after.home != before.home {
      houses.push(before.home)
    }

    expect shown.changes.can_undo() == not houses.is_empty()
  }

  expect shown.winter.home == House {}
}

test "one drag of the thermostat in the picture is one change" {
  var shown = World()
  drag(edit shown, List.filled_by(7, degrees => from_dial(-degrees)))
  shown.lift_insulation()
  shown.undo()
  expect shown.winter.home == House { thermostat: 15 }
  shown.undo()
  expect shown.winter.home == House {} and not shown.changes.can_undo()
}

test "Undo goes back to the house that this try began with, and leaves the roof raked" {
  var shown = World()
  for _ in 0..3 { shown.lay_insulation() }
  shown.toggle(:ridge)
  shown.replay()
  touch(edit shown, in_bay(5))
  expect not shown.changes.can_undo()

  shown.toggle(:ridge)
  shown.lift_insulation()
  shown.rake_roof()
  raked = copy shown.winter.roofs
  shown.undo()
  expect shown.winter.home == House { insulation: [3; 12] }
  shown.undo()
  expect shown.winter.home == House { insulation: [3; 12], is_open: [false, true, false] }
  expect shown.winter.roofs == raked and not shown.changes.can_undo()
}

test "a layer and a vent that are undone stay paid for, until a replay" {
  var shown = World()
  touch(edit shown, in_bay(5))
  shown.toggle(:ridge)
  for _ in 0..2 { shown.undo() }
  expect shown.winter.home == House {}
  expect amounts_of(shown.winter.bill()) == [800, 4000, 0, 0, 0, 46]
  shown.replay()
  expect amounts_of(shown.winter.bill()) == [0, 0, 0, 0, 0, 46]
}

test "a change can still be undone after a skip, and the days keep the house that they had" {
  var shown = World()
  shown.lay_insulation()
  shown.skip_to_weeks_end()
  days = copy shown.winter.days
  shown.undo()
  expect shown.winter.home == House {} and shown.winter.days == days
  expect days[6].home.insulation.sum() == 21
}

test "ten thousand changes can all be undone" {
  set_time_limit(120s)
  var shown = World(), presses = 0
  for _ in 0..10_001 { shown.toggle(:ridge) }
  while shown.changes.can_undo() {
    shown.undo()
    presses += 1
  }

  expect presses == 10_001 and shown.winter.home == House {}
}
