// What a try has cost her.
import ./house { House, Layers, Vent, bay_count }
import ./parcel { Heat, Mass }

// What she has used in this try that can't be read off the house or its roof any more.
pub type Meter {
  pub readonly most_layers: [Layers; bay_count],
  pub readonly was_open: [Bool; 3],
  pub readonly raked: Mass = 0,
  pub readonly heat_lost: Heat = 0,
}

pub fn Meter.new(home: House) -> Meter {
  Meter { most_layers: home.insulation, was_open: home.is_open }
}

pub fn Meter.note_house(edit self, home: House) {
  for bay in 0..bay_count {
    @most_layers[bay] = max(@most_layers[bay], home.insulation[bay])
  }

  for vent in Vent.all {
    if home.has_open(vent) { @was_open[Int(vent)] = true }
  }
}

pub fn Meter.add_raked(edit self, snow: Mass) { @raked += snow }

pub fn Meter.add_heat(edit self, lost: Heat) { @heat_lost += lost }

pub type Cents = Int where it >= 0

const cents_per_layer = 800
const cents_per_vent = 4000
const cents_per_kilogram_raked = 5
const cents_per_crack = 1000
const cents_per_kilowatt_hour = 20
const cents_per_liter_leaked = 500

// A liter of water weighs a kilogram.
const kilogram = 1_000_000
const kilowatt_hour = 3_600_000_000

pub table Line | label: Str {
  insulation   | "Insulation"
  vents        | "Vents"
  raking       | "Raking"
  shingles     | "Shingles"
  heating      | "Heating"
  ceiling      | "Ceiling"
}

pub data Bill {
  insulation: Cents,
  vents: Cents,
  raking: Cents,
  shingles: Cents,
  heating: Cents,
  ceiling: Cents,
}

pub fn Bill.new(used: Meter, cracks: Size, leaked: Mass) -> Bill {
  var layers = 0
  for bay in 0..bay_count {
    layers += max(used.most_layers[bay] - house.as_found[bay], 0)
  }

  Bill {
    insulation: layers * cents_per_layer,
    vents: used.was_open.count(was_open => was_open) * cents_per_vent,
    raking: (used.raked * cents_per_kilogram_raked).ceil_div(kilogram),
    shingles: cracks * cents_per_crack,
    heating: (used.heat_lost * cents_per_kilowatt_hour).ceil_div(kilowatt_hour),
    ceiling: (leaked * cents_per_liter_leaked).ceil_div(kilogram),
  }
}

pub fn Bill.amount(self, line: Line) -> Cents {
  match line {
    :insulation => @insulation
    :vents => @vents
    :raking => @raking
    :shingles => @shingles
    :heating => @heating
    :ceiling => @ceiling
  }
}

pub fn Bill.total(self) -> Cents {
  @insulation + @vents + @raking + @shingles + @heating + @ceiling
}
