fn run_for(edit shown: World, seconds: Int) {
  for _ in 0..seconds * 4 { shown.step(0.25) }
}

test "the story follows her from the puzzle to a cold roof" {
  var shown = World()
  expect tell(shown).starts_with("There's a stain on the ceiling")
  shown.toggle_trace(:west)
  expect tell(shown).starts_with("55% of this stain was melted over the outlined patch, where the")
  shown.toggle_trace(:west)
  expect tell(shown).starts_with("The pond behind the ice stands higher")

  for _ in 0..3 { shown.insulate() }
  for vent in house.Vent.all { shown.toggle(vent) }
  run_for(edit shown, 4)
  expect tell(shown).starts_with("The dam is still holding a pond")
  shown.replay()
  expect tell(shown).starts_with("Hardly any snow is melting, so there's nothing")
}

test "the story moves on for someone who goes straight to mending" {
  var shown = World()
  shown.toggle(:ridge)
  expect tell(shown).starts_with("The pond behind the ice stands higher")
}

test "she isn't sent to touch a stain that a replay has undone" {
  var shown = World()
  for vent in house.Vent.all { shown.toggle(vent) }
  shown.replay()
  for vent in house.Vent.all { shown.toggle(vent) }
  expect shown.winter.home == House {} and shown.winter.leaked() == 0
  expect not tell(shown).contains("stain")
}
