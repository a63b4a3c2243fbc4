// What's going on, and what might be done about it.
import ./readings
import ./rules/heat
import ./rules/house { House }
import ./rules/roof { Roof, Side }
import ./rules/slope { millimeter }
import ./rules/weather { minutes_per_day }
import ./rules/winter { Winter }
import ./world { World }

// A side is melting if it makes this many milligrams of water a minute.
const steady_melt = 4000

fn is_melting(half: Roof) -> Bool { half.melting.sum() > steady_melt }

pub fn tell(shown: World) -> Text {
  season = shown.winter
  if shown.traced() is some(side) { return explain(season, side) }
  is_puzzled = not shown.has_traced and season.home == House {} and season.minute < minutes_per_day
  if is_puzzled and season.leaked() > 0 {
    return "There's a stain on the ceiling, and it hasn't rained all winter. Touch it to see where the water came from."
  }

  advice(season)
}

fn advice(season: Winter) -> Str {
  is_thawing = heat.felt_air(season.sky()) > 0
  if season.roofs.any(half => half.is_leaking() and is_melting(half)) and not is_thawing {
    "The pond behind the ice stands higher than the shingles overlap, so it's getting in. Lay insulation, open the vents or rake the snow."
  } else if season.roofs.any(half => half.is_leaking()) {
    "The dam is still holding a pond above the shingles' overlap. Drag across the ice to chip a way out for it."
  } else if is_thawing {
    "It's thawing. The snow melts from above, and the icicles drip away."
  } else if season.roofs.any(half => is_melting(half) and half.deepest_pond() > 20 * millimeter) {
    "Meltwater is ponding behind the ice. It isn't yet deep enough to get under the shingles."
  } else if season.roofs.any(is_melting) {
    "The attic's warmth is melting snow from below, and the water freezes again over the cold overhang."
  } else if season.leaked() > 0 {
    "Hardly any snow is melting now. Replay the week to see whether this house would ever have leaked."
  } else {
    "Hardly any snow is melting, so there's nothing for a dam to grow from. The ceiling is dry."
  }
}

fn explain(season: Winter, side: Side) -> Text {
  patch = season.roof(side).origins.warm_patch()
    else return "The weather alone melted this stain's water."
  percent = (patch.share * 100).round().to_int_clamped(0, 100)
  is_bare = season.home.insulation[patch.first..=patch.last].any(layers => layers == 0)
  cause = if is_bare { ", where the insulation is missing" } else { "" }
  "{percent}% of this stain was melted over the outlined patch{cause}. It ran down under the snow, and ponded behind the ice."
}

pub fn sum_up(season: Winter, week: Int) -> Text {
  if season.leaked() == 0 { return "Week {week} is over, and the ceiling is dry." }
  "Week {week} is over, and {readings.liters(season.leaked())} has leaked indoors so far."
}
