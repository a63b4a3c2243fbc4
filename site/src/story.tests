import shading { vec2 }
import ./helpers/leaks { Leaks, stains_left_by }
import ./helpers/winters { only_stain, pass_hours, warm_bays, with_a_bare_middle }
import ./helpers/worlds { drag, pass_seconds, touch }
import ./rules/roof { Side }
import ./rules/slope { millimeter }

test "the story follows her from the puzzle to a cold roof" {
  var shown = World()
  expect tell(shown).starts_with("There's a stain on the ceiling")
  shown.toggle_trace(only_stain(shown.winter, :west))
  expect tell(shown).starts_with("55% of this stain was melted over the outlined patch, where the")
  shown.toggle_trace(only_stain(shown.winter, :west))
  expect tell(shown).starts_with("The pond behind the ice stands higher")

  for _ in 0..3 { shown.lay_insulation() }
  for vent in house.Vent.all { shown.toggle(vent) }
  pass_seconds(edit shown, 4)
  expect tell(shown).starts_with("The dam is still holding a pond")
  shown.replay()
  expect tell(shown).starts_with("Hardly any snow is melting, so there's nothing")
}

test "the story moves on for someone who goes straight to mending" {
  var shown = World()
  shown.toggle(:ridge)
  expect tell(shown).starts_with("The pond behind the ice stands higher")
}

test "she isn't sent to touch a stain that a replay has undone" {
  var shown = World()
  for vent in house.Vent.all { shown.toggle(vent) }
  shown.replay()
  for vent in house.Vent.all { shown.toggle(vent) }
  expect shown.winter.home == House {} and shown.winter.leaked() == 0
  expect not tell(shown).contains("stain")
}

test "she isn't told to chip a dam that she has chipped away in a pause" {
  var shown = World()
  shown.set_pace(:paused)
  shown.toggle(:ridge)
  for _ in 0..5 {
    drag(edit shown, [vec2(-3.8, 3.35), vec2(-4.6, 3.4), vec2(-3.4, 3.4)])
  }

  pass_seconds(edit shown, 1)
  expect shown.winter.roof(:west).dam_height() == 0
  expect tell(shown).starts_with("Meltwater is ponding behind the ice. It isn't yet deep enough")
}

test "she isn't told to rake a roof that she has raked bare" {
  var shown = World()
  shown.set_pace(each(:paused, :steady))
  shown.lift_insulation()
  shown.set_thermostat(26)
  shown.rake_roof()
  pass_seconds(edit shown, 4)
  expect shown.winter.roofs.all(half => half.account.snow() == half.account.places[slope.heap].snow)
  expect tell(shown).starts_with("The dam is still holding a pond")
}

test "she isn't told to open vents that are all open" {
  var shown = World()
  for vent in house.Vent.all { shown.toggle(vent) }
  while shown.winter.minute < 9 * 60 { shown.step(1.0 / 32.0) }
  leak = "The pond behind the ice stands higher than the shingles overlap, so it's getting in."
  expect tell(shown) == "{leak} Lay insulation or rake the snow."
  shown.toggle(:ridge)
  expect tell(shown) == "{leak} Lay insulation, open the vents or rake the snow."
}

test "she isn't told to rake a bare roof just because it's snowing" {
  var shown = World()
  shown.set_pace(:fast)
  pass_seconds(edit shown, 9)
  shown.set_pace(:paused)
  shown.rake_roof()
  pass_seconds(edit shown, 4)
  expect shown.winter.sky().snowfall > 0
  expect tell(shown).ends_with("so it's getting in. Lay insulation or open the vents.")
}

// Only the west side leaks on Monday at 09:00, and both do in Tuesday's storm.
test "a leak's story suggests each remedy that's left, and none that's used up" {
  var leaking = Winter(House {})
  pass_hours(edit leaking, each(1, 27))
  raked = each([false, false], [true, false], [false, true], [true, true])
  for side in Side.all.filter(side => raked[Int(side)]) {
    for patch in 0..slope.patch_count { _ = leaking.rake(side, patch) }
  }

  can_rake = leaking.roofs.any(half => half.is_leaking() and not raked[Int(half.side)])
  is_melting_snow = can_rake or leaking.sky().snowfall > 0

  // Bay 12 and vent 3 stand for none.
  for thin in 0..=12 {
    for shut in 0..=3 {
      var season = copy leaking, home = House {}
      for bay in 0..12 {
        home.insulation[bay] = if bay == thin { 2 } else { 3 }
      }

      for vent in 0..3 { home.is_open[vent] = vent != shut }
      season.refit(home)
      said = words(advice(season)).lower_ascii()
      suggested = ["insulation", "vent", "rake"].map(word => said.contains(word))
      expect suggested == [thin < 12 and is_melting_snow, shut < 3 and is_melting_snow, can_rake]
      expect said.contains("chip") == not suggested.has(true)
      expect said.contains("crack") == said.contains("chip")
    }
  }
}

test "the sun on a day of frost isn't called a thaw, and Sunday's thaw is" {
  var shown = World()
  for _ in 0..3 { shown.lay_insulation() }
  shown.replay()
  while shown.winter.minute < 12 * 60 { shown.step(1.0 / 32.0) }
  expect shown.winter.sky().air.to_fixed(1) == "-4.7"
  expect tell(shown).contains("the sun") and not tell(shown).contains("thaw")
  while shown.winter.minute < (6 * 24 + 14) * 60 { shown.step(1.0 / 32.0) }
  expect tell(shown).starts_with("It's thawing")
}

test "a trace blames missing insulation only while some is missing from its own patch" {
  var shown = World()
  shown.toggle_trace(only_stain(shown.winter, :west))
  gave = percents_in(tell(shown))
  (over, rest) = (
    "{gave[0]}% of this stain was melted over the outlined patch",
    "{gave[1]}% over the rest of the attic and {gave[2]}% by the weather. It ran down under the snow, and ponded behind the ice.",
  )

  // The patch is the two bare bays by the lamp. The hatch's stays bare throughout.
  for (x, cause) in [(F32(-2.1), ", where the insulation is missing"), (-1.5, "")] {
    touch(edit shown, vec2(x, 3))
    shown.toggle_trace(only_stain(shown.winter, :west))
    expect tell(shown) == "{over}{cause}, {rest}"
  }

  for _ in 0..3 { shown.lay_insulation() }
  expect tell(shown) == "{over}, {rest}"
}

test "each trace gives its own stain's share, to the nearest percent" {
  var shown = World()
  shown.set_pace(:fast)
  for _ in 0..6 {
    pass_seconds(edit shown, 24)
    for side in Side.all {
      stain = only_stain(shown.winter, side)
      shown.toggle_trace(stain)
      patch = stain.warm_patch() else panic("the attic has melted some of each")
      percent = tell(shown).cut('%').0.to_int() else panic("a trace begins with its percentage")
      share = F64(stain.melted_by[patch.first..=patch.last].sum()) / F64(stain.melted_by.sum())
      expect (F64(percent) - 100.0 * share).abs() <= 0.5
    }
  }
}

test "after three weeks, the east stain's trace says how much the weather gave" {
  var shown = World()
  shown.set_pace(:fast)
  pass_seconds(edit shown, 21 * 8)
  expect readings.liters(shown.winter.leaked()) == "284.6 L"
  expect shown.winter.roofs.all(half => half.stains().size == 1)
  stain = only_stain(shown.winter, :east)
  expect warm_bays(stain) == (8, 8)
  shown.toggle_trace(stain)
  expect tell(shown)
    == "19% of this stain was melted over the outlined patch, where the insulation is missing, 41% over the rest of the attic and 40% by the weather. It ran down under the snow, and ponded behind the ice."
}

// The percentage that comes just before some words, or 0 if they go unsaid.
fn percent_before(said: Str, phrase: Str) -> Int {
  (before, some(_)) = said.cut_text("% {phrase}") else return 0
  before.split(' ').list().last()?.to_int() else panic("no number comes before {phrase}")
}

fn percents_in(said: Str) -> [Int; 3] {
  [
    percent_before(said, "of this stain was melted over the outlined patch"),
    percent_before(said, "over the rest of the attic"),
    percent_before(said, "by the weather"),
  ]
}

test "two stains on one side each tell of their own water" {
  season = with_a_bare_middle()
  told = season.roof(:west).stains().map(stain => percents_in(words(explain(season, stain))))
  expect told == [[50, 45, 5], [76, 0, 24]]
}

test "a trace accounts for all of its stain, whatever melted it" (leaks: Leaks) {
  season = winter.before_the_storm(House {})
  for stain in stains_left_by(leaks) {
    patch = stain.warm_patch() else continue
    var gave = [0.0, 0.0, 0.0]
    for leak in leaks.filter(leak => stain.holds(max(leak.patch, 9))) {
      is_outlined = patch.first <= leak.origin <= patch.last
      gave[if is_outlined { 0 } else if leak.origin < 12 { 1 } else { 2 }] += F64(leak.water)
    }

    said = percents_in(words(explain(season, stain)))
    expect said.sum() == 100
    for index, percent in said {
      expect percent >= 0 and (F64(percent) - 100.0 * gave[index] / gave.sum()).abs() < 1.0
    }
  }
}

expect words(:weather_alone) == "The weather alone melted this stain's water."

// What's so, read from the roofs and the sky. A side that melts over 4 grams a minute is melting.
data Facts {
  is_leaking: Bool,
  is_melting: Bool,
  is_mild: Bool,
  is_frost: Bool,
  is_stained: Bool,
  pond: Int,
}

fn facts_of(before: Winter, season: Winter) -> Facts {
  sky = season.sky()
  Facts {
    is_leaking: season.leaked() > before.leaked(),
    is_melting: season.roofs.any(half => half.melting.sum() > 4000),
    is_mild: sky.air + 7 * sky.sunshine() > 0,
    is_frost: sky.air <= 0,
    is_stained: season.leaked() > 0,
    pond: max(season.roof(:west).deepest_pond(), season.roof(:east).deepest_pond()),
  }
}

fn is_true(sentence: Str, so: Facts) -> Bool {
  is_quiet = not so.is_leaking and not so.is_melting and not so.is_mild
  match sentence {
    "There's a stain on the ceiling, and it hasn't rained all winter" => so.is_stained
    "The pond behind the ice stands higher than the shingles overlap, so it's getting in" =>
      so.is_leaking and so.pond >= 75 * millimeter and so.is_melting and not so.is_mild
    "The dam is still holding a pond above the shingles' overlap" =>
      so.is_leaking and so.pond >= 75 * millimeter
    "It's thawing" => not so.is_frost and not so.is_leaking
    "The air is freezing, but the sun melts the top of any snow" =>
      so.is_mild and so.is_frost and not so.is_leaking
    "Meltwater is ponding behind the ice" =>
      so.is_melting and not so.is_leaking and 20 * millimeter < so.pond <= 75 * millimeter
    "The attic's warmth is melting snow from below, and the water freezes again over the cold overhang" =>
      so.is_melting and not so.is_leaking and not so.is_mild
    "Hardly any snow is melting now" => is_quiet and so.is_stained
    "Hardly any snow is melting, so there's nothing for a dam to grow from" =>
      is_quiet and not so.is_stained
    else => false
  }
}

// Lets days go by, and checks what's said after each minute.
fn listen(edit shown: World, days: Int, edit heard: Set<Text>) {
  for _ in 0..days * minutes_per_day {
    before = copy shown.winter
    while shown.winter.minute == before.minute { shown.step(1.0 / 32.0) }
    sentence = Text(tell(shown).cut('.').0)
    expect is_true(sentence, facts_of(before, shown.winter))
    heard.add(sentence)
  }
}

test "all that the story says is true when it's said, and each of its nine remarks is heard" {
  set_time_limit(120s)
  var shown = World(), heard = Set<Text>()
  listen(edit shown, 7, edit heard)
  for _ in 0..3 { shown.lay_insulation() }
  listen(edit shown, 10, edit heard)
  shown.replay()
  listen(edit shown, 2, edit heard)
  for _ in 0..3 { shown.lift_insulation() }
  listen(edit shown, 5, edit heard)
  expect heard.size == 9
}

test "a week's summary says that the ceiling is dry only if nothing at all has leaked" {
  var season = winter.before_the_storm(House {})
  while season.leaked() == 0 {
    expect sum_up(season, 2) == "Week 2 is over, and the ceiling is dry."
    season.step()
  }

  expect sum_up(season, 3) == "Week 3 is over, and 0.1 L has leaked indoors so far."
}
