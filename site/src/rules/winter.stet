// The whole simulation: a house, its attic and its roof, going through the weather by minutes.
import ./attic { Attic, column_count }
import ./house { House }
import ./parcel { Mass }
import ./roof { Roof, Side }
import ./slope { overhang_patches, patch_count }
import ./tally { Tally }
import ./weather { Weather }

pub type Winter {
  pub home: House,
  pub readonly minute: Int = weather.first_minute,
  pub readonly loft: Attic = Attic(),
  pub roofs: [Roof; 2] = [Roof(:west), Roof(:east)],
}

const waking_minute = 8 * 60

// Monday morning, after this house has stood through the weekend's storm.
pub fn Winter.new(home: House) -> Winter {
  var winter = Winter { home }
  while winter.minute < waking_minute { winter.step() }
  winter
}

pub fn Winter.sky(self) -> Weather { weather.at(@minute) }

pub fn Winter.roof(self, side: Side) -> edit Roof { @roofs[Int(side)] }

pub fn Winter.tally(self) -> Tally { Tally(@roof(:west).account, @roof(:east).account) }

pub fn Winter.leaked(self) -> Mass { @roof(:west).account.leaked + @roof(:east).account.leaked }

// The watts that rise through the whole ceiling, of which each column has a tenth of a square
// meter.
pub fn Winter.heat_loss(self) -> F32 {
  List.filled_by(column_count, column => @loft.heat_loss(@home, column)).sum() / 10
}

pub fn Winter.step(edit self) {
  sky = @sky()
  @loft.step(@home, sky.air, @deck())
  for edit half in @roofs { half.step(sky, @loft) }
  @minute += 1
}

// The temperature of the roof above each column of the attic.
fn Winter.deck(self) -> [F32; column_count] {
  var deck: [F32; column_count] = [0.0; column_count]
  for half in @roofs {
    for patch in overhang_patches..patch_count {
      deck[roof.column_under(half.side, patch)] = half.deck[patch]
    }
  }

  deck
}
