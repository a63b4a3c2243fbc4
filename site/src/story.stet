// What's going on, and what might be done about it.
import ./readings
import ./rules/heat
import ./rules/house { House }
import ./rules/laws
import ./rules/roof { Roof }
import ./rules/slope
import ./rules/stains { Percents, Stain }
import ./rules/weather { Weather, minutes_per_day }
import ./rules/winter { Winter }
import ./scene/ponds
import ./world { World }

// A side's snow is melting if it makes this many milligrams of water a minute.
const steady_melt = 4000

// What melts on a patch with no snow is ice, unless snow is falling and melts as it lands.
fn is_melting(half: Roof, sky: Weather) -> Bool {
  claim if result {
    sky.snowfall > 0 or any patch: slope.Patch { half.account.places[patch].snow > 0 }
  }

  var melted = 0
  for patch in 0..slope.patch_count {
    if half.account.places[patch].snow > 0 or sky.snowfall > 0 { melted += half.melting[patch] }
  }

  melted > steady_melt
}

table Remedy | wording: Str {
  insulate   | "lay insulation"
  vent       | "open the vents"
  rake       | "rake the snow"
}

// Raking only helps on a side that's leaking.
fn is_left(remedy: Remedy, season: Winter) -> Bool {
  match remedy {
    :insulate => season.home.insulation.any(layers => layers < house.most_layers)
    :vent => season.home.is_open.has(false)
    :rake => season.roofs.any(
      half => half.is_leaking()
        and half.account.places[..slope.patch_count].any(cover => cover.snow > 0)
    )
  }
}

// What there is to say is decided apart from its words, so that claims can speak of it.
type Remark =
  | puzzle
  | warm_patch(gave: Percents, is_bare: Bool)
  | weather_alone
  | getting_in(remedies: List<Remedy>)
  | still_ponded
  | thawing
  | sunlit
  | ponding
  | melting
  | quiet_but_stained
  | quiet_and_dry

pub fn tell(shown: World) -> Text { words(remark(shown)) }

fn remark(shown: World) -> Remark {
  spec season = shown.winter
  spec is_leaking = any half in season.roofs {
    any patch: slope.Patch { laws.is_ponded_too_deep(half.account, patch) }
  }

  // She's never sent to a stain that isn't there, or told that a stained ceiling is dry.
  claim if result is :puzzle | :quiet_but_stained { season.leaked() > 0 }
  claim if result is :quiet_and_dry { season.leaked() == 0 }

  // She's never told to rake snow, or that the attic is melting it, unless there is some.
  claim if result is :getting_in(_) | :ponding | :melting {
    season.sky().snowfall > 0 or any half in season.roofs {
      any patch: slope.Patch { half.account.places[patch].snow > 0 }
    }
  }

  // A frost is never called a thaw, nor a thaw a frost.
  claim if result is :thawing { season.sky().air > 0 }
  claim if result is :sunlit { not (season.sky().air > 0) }

  // She's never told to do what can't be done any more.
  claim if result is :getting_in(remedies) {
    remedies.size > 0
      and remedies.has(:insulate) == (any bay: house.Bay { season.home.insulation[bay] < 3 })
      and remedies.has(:vent) == (any vent: house.Vent { not season.home.has_open(vent) })
      and remedies.has(:rake) == any half in season.roofs {
        half.is_leaking() and any patch: slope.Patch { half.account.places[patch].snow > 0 }
      }
  }

  // A trace is always explained. Otherwise, once past the puzzle, she's told of a leak just when
  // a pond stands over the overlap.
  claim (result is :warm_patch(_, _) | :weather_alone) == (shown.traced() is not none)
  claim if shown.traced() is none and result is not :puzzle {
    (result is :getting_in(_) | :still_ponded) == is_leaking
  }

  // A trace accounts for all of its stain. The insulation is said to be missing just when a bay of
  // its patch has none.
  claim if shown.traced() is some(stain) {
    match stain.warm_patch() {
      none => result is :weather_alone
      some(patch) => result is :warm_patch(gave, is_bare)
        and stain.is_told_by(patch, gave)
        and is_bare == any bay in patch.first..=patch.last { season.home.insulation[bay] == 0 }
    }
  }

  if shown.traced() is some(stain) { return explain(shown.winter, stain) }
  is_untouched = not shown.trace.has_ever_begun and shown.winter.home == House {}
  if is_untouched and shown.winter.minute < minutes_per_day and shown.winter.leaked() > 0 {
    return :puzzle
  }

  advice(shown.winter)
}

fn advice(season: Winter) -> Remark {
  sky = season.sky()
  is_top_melting = heat.felt_air(sky) > 0
  is_fed = season.roofs.any(half => half.is_leaking() and is_melting(half, sky))
  remedies = Remedy.all.filter(remedy => is_left(remedy, season))
  if is_fed and not is_top_melting and not remedies.is_empty() {
    :getting_in(remedies)
  } else if season.roofs.any(half => half.is_leaking()) {
    :still_ponded
  } else if sky.air > 0 {
    :thawing
  } else if is_top_melting {
    :sunlit
  } else if season.roofs.any(
    half => is_melting(half, sky) and half.deepest_pond() > ponds.told_above
  ) {
    :ponding
  } else if season.roofs.any(half => is_melting(half, sky)) {
    :melting
  } else if season.leaked() > 0 {
    :quiet_but_stained
  } else {
    :quiet_and_dry
  }
}

fn explain(season: Winter, stain: Stain) -> Remark {
  patch = stain.warm_patch() else return :weather_alone
  is_bare = season.home.insulation[patch.first..=patch.last].any(layers => layers == 0)
  :warm_patch(stain.percents(patch), is_bare)
}

fn words(said: Remark) -> Text {
  match said {
    :puzzle => "There's a stain on the ceiling, and it hasn't rained all winter. Touch it to see where the water came from."
    :warm_patch(gave, is_bare) => {
      cause = if is_bare { ", where the insulation is missing" } else { "" }
      "{gave.patch}% of this stain was melted over the outlined patch{cause}, {gave.attic}% over the rest of the attic and {gave.weather}% by the weather. It ran down under the snow, and ponded behind the ice."
    }
    :weather_alone => "The weather alone melted this stain's water."
    :getting_in(remedies) => "The pond behind the ice stands higher than the shingles overlap, so it's getting in. {suggest(remedies)}"
    :still_ponded => "The dam is still holding a pond above the shingles' overlap. Drag across the ice to chip a way out for it, but not down to the shingles, or they'll crack."
    :thawing => "It's thawing. Any snow melts from above, and any icicles drip away."
    :sunlit => "The air is freezing, but the sun melts the top of any snow."
    :ponding =>
      "Meltwater is ponding behind the ice. It isn't yet deep enough to get under the shingles."
    :melting => "The attic's warmth is melting snow from below, and the water freezes again over the cold overhang."
    :quiet_but_stained => "Hardly any snow is melting now. Replay the week to see whether this house would ever have leaked."
    :quiet_and_dry =>
      "Hardly any snow is melting, so there's nothing for a dam to grow from. The ceiling is dry."
  }
}

fn suggest(remedies: [Remedy]) -> Text {
  phrases = remedies.map(remedy => remedy.wording)
  (others, last) = (phrases[..phrases.size - 1], phrases[phrases.size - 1])
  listed = if others.is_empty() { Text(last) } else { "{others.join(", ")} or {last}" }
  "{listed[..1].upper_ascii()}{listed[1..]}."
}

pub fn sum_up(season: Winter, week: Int) -> Text {
  if season.leaked() == 0 { return "Week {week} is over, and the ceiling is dry." }
  "Week {week} is over, and {readings.liters(season.leaked())} has leaked indoors so far."
}
