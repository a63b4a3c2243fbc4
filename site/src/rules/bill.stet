// What a try has cost her.
import ./house { House, Layers, Vent, bay_count }
import ./parcel { Heat, Mass }

// What she has used in this try that can't be read off the house or its roof any more.
pub type Meter {
  pub readonly most_layers: [Layers; bay_count],
  pub readonly was_open: [Bool; 3],
  pub readonly raked: Mass = 0,
  pub readonly heat_lost: Heat = 0,
}

// Nothing has been taken off the meter.
pub spec fn runs_on(before: Meter, after: Meter) -> Bool {
  after.raked >= before.raked
    and after.heat_lost >= before.heat_lost
    and every bay in 0..bay_count { after.most_layers[bay] >= before.most_layers[bay] }
    and every vent in 0..3 { after.was_open[vent] or not before.was_open[vent] }
}

// The meter has taken note of this house, and of no other insulation or vents.
pub spec fn has_noted(before: Meter, after: Meter, home: House) -> Bool {
  (every bay in 0..bay_count {
    after.most_layers[bay] == max(before.most_layers[bay], home.insulation[bay])
  })
    and every vent in 0..3 {
      after.was_open[vent] == (before.was_open[vent] or home.is_open[vent])
    }
}

pub fn Meter.new(home: House) -> Meter {
  Meter { most_layers: home.insulation, was_open: home.is_open }
}

pub fn Meter.note_house(edit self, home: House) {
  claim has_noted(old self, self, home)
  claim (@raked, @heat_lost) == (old @raked, old @heat_lost)

  for bay in 0..bay_count {
    @most_layers[bay] = max(@most_layers[bay], home.insulation[bay])
  }

  for vent in Vent.all {
    if home.has_open(vent) { @was_open[Int(vent)] = true }
  }
}

pub fn Meter.add_raked(edit self, snow: Mass) { @raked += snow }

pub fn Meter.add_heat(edit self, lost: Heat) { @heat_lost += lost }

pub type Cents = Int where it >= 0

const cents_per_layer = 800
const cents_per_vent = 4000
const cents_per_kilogram_raked = 5
const cents_per_crack = 1000
const cents_per_kilowatt_hour = 20
const cents_per_liter_leaked = 500

// A liter of water weighs a kilogram.
const kilogram = 1_000_000
const kilowatt_hour = 3_600_000_000

pub table Line | label: Str {
  insulation   | "Insulation"
  vents        | "Vents"
  raking       | "Raking"
  shingles     | "Shingles"
  heating      | "Heating"
  ceiling      | "Ceiling"
}

pub data Bill {
  insulation: Cents,
  vents: Cents,
  raking: Cents,
  shingles: Cents,
  heating: Cents,
  ceiling: Cents,
}

// The prices are written out again here, so that a slip in the code's own isn't shared. A cent buys
// 200 grams of raking or 180 kilojoules of heat, and pays for 2 grams of leak.
pub spec fn Bill.is_for(self, used: Meter, cracks: Int, leaked: Int) -> Bool {
  @insulation == 800 * range_list(0, 12).sum(bay => layers_bought(used, bay))
    and @vents == 4000 * used.was_open.count(was_open => was_open)
    and is_rounded_up(@raking, used.raked, 200_000)
    and @shingles == 1000 * cracks
    and is_rounded_up(@heating, used.heat_lost, 180_000_000)
    and is_rounded_up(@ceiling, leaked, 2000)
}

// Bays 2, 3 and 8 were found bare, and the rest with one layer.
spec fn layers_bought(used: Meter, bay: Int) -> Int {
  if bay is 2 | 3 | 8 {
    used.most_layers[bay]
  } else if 0 <= bay < 12 {
    max(used.most_layers[bay] - 1, 0)
  } else {
    0
  }
}

spec fn is_rounded_up(cents: Int, amount: Int, per_cent: Int) -> Bool {
  (cents - 1) * per_cent < amount <= cents * per_cent
}

pub fn Bill.new(used: Meter, cracks: Size, leaked: Mass) -> Bill {
  claim result.is_for(used, cracks, leaked)

  var layers = 0
  for bay in 0..bay_count {
    layers += max(used.most_layers[bay] - house.as_found[bay], 0)
  }

  Bill {
    insulation: layers * cents_per_layer,
    vents: used.was_open.count(was_open => was_open) * cents_per_vent,
    raking: (used.raked * cents_per_kilogram_raked).ceil_div(kilogram),
    shingles: cracks * cents_per_crack,
    heating: (used.heat_lost * cents_per_kilowatt_hour).ceil_div(kilowatt_hour),
    ceiling: (leaked * cents_per_liter_leaked).ceil_div(kilogram),
  }
}

pub fn Bill.amount(self, line: Line) -> Cents {
  match line {
    :insulation => @insulation
    :vents => @vents
    :raking => @raking
    :shingles => @shingles
    :heating => @heating
    :ceiling => @ceiling
  }
}

pub fn Bill.total(self) -> Cents {
  claim result == Line.all.sum(line => @amount(line))

  @insulation + @vents + @raking + @shingles + @heating + @ceiling
}
