fn at(thermostat: house.Thermostat) -> House { House { thermostat } }

fn drag_through(edit changes: History, drag: Drag, settings: [house.Thermostat]) {
  changes.begin(drag)
  for setting in settings { changes.note(at(setting), drag: drag) }
}

// The setting after each press of Undo, until there's nothing to take back.
fn undone(take changes: History) -> List<Int> {
  var settings = List<Int>()
  while changes.can_undo() {
    changes.undo()
    settings.push(changes.now.thermostat)
  }

  settings
}

test "each press of a button is a change, unless it leaves the house as it was" {
  var changes = History(at(21))
  for setting in [21, 20, 20, 21, 15] { changes.note(at(setting)) }
  expect undone(changes) == [21, 20, 21]
}

test "a whole drag is one change, even if it passes where it began" {
  drag = each(Drag.picture, Drag.slider)
  var changes = History(at(21))
  drag_through(edit changes, drag, [20, 19, 20, 21, 22, 23])
  drag_through(edit changes, drag, [22, 21])
  expect undone(changes) == [23, 21]
}

test "a drag that ends where it began is no change" {
  var changes = History(at(21))
  drag_through(edit changes, :slider, [20])
  drag_through(edit changes, :slider, [19, 18, 19, 20])
  expect undone(changes) == [21]
}

test "the rest of a drag is a change of its own, after an undo or another change" {
  var changes = History(at(21))
  changes.note(at(25))
  drag_through(edit changes, :picture, [20, 19])
  changes.undo()
  changes.note(at(18), drag: :picture)
  changes.note(at(12), drag: :slider)
  changes.note(at(17), drag: :picture)
  expect undone(changes) == [12, 18, 25, 21]
}

test "a touch that changes nothing doesn't break up a drag on the slider" {
  var changes = History(at(21))
  drag_through(edit changes, :slider, [20])
  drag_through(edit changes, :picture, [20])
  changes.note(at(19), drag: :slider)
  expect undone(changes) == [21]
}
