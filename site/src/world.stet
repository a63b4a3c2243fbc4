// The winter as it's watched: it runs at some pace, and is seen through a camera.
import shading { Camera2d }
import ./rules/house { House }
import ./rules/winter { Winter }
import ./scene/camera
import ./scene/debris { Debris }

pub table Pace | label: Str | minutes_per_second: F32 {
  paused       | "Pause"    | 0.0
  steady       | "Play"     | 24.0
  fast         | "Hurry"    | 180.0
}

// `unspent` is how much of the winter's next minute has gone by, and `time` is in real seconds.
// `aspect` is the picture's width over its height.
pub type World {
  pub readonly winter: Winter,
  pub readonly falling: Debris = Debris(),
  pub pace: Pace = :steady,
  pub aspect: F32 = 1.6,
  pub readonly unspent: F32 = 0,
  pub readonly time: F64 = 0,
}

pub fn World.new() -> World { World { winter: Winter(House {}) } }

pub fn World.camera(self) -> Camera2d { camera.whole_house.camera(@aspect) }

pub fn World.step(edit self, seconds: F32) {
  @time += seconds
  @unspent += seconds * @pace.minutes_per_second
  while @unspent >= 1 {
    @pass_minute()
    @unspent -= 1
  }

  @falling.step(@winter, seconds)
}

fn World.pass_minute(edit self) {
  @winter.step()
  for half in @winter.roofs {
    for fall in half.falls { @falling.add_fall(half.side, fall) }
  }
}
