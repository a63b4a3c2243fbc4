// The winter as it's watched: it runs at some pace, and is seen through a camera.
import shading { Vec2 }
import ./hand { Grip }
import ./homeowner { Homeowner }
import ./playback { Pace, Playback }
import ./rules/bill
import ./rules/history { History }
import ./rules/house { House, Thermostat, Vent, bay_count }
import ./rules/roof { Side }
import ./rules/slope
import ./rules/stains { Stain }
import ./rules/tries { Tries }
import ./rules/weather { minutes_per_week }
import ./rules/winter { Winter }
import ./scene/debris { Debris }
import ./scene/profile { Unswept }
import ./scene/sweep { Sweep }
import ./targets
import ./trace { Trace }
import ./viewpoint { Overlay, Viewpoint }

part world/chores, world/raking, world/replaying, world/time
part world/touching, world/tracing, world/viewing

pub type World {
  pub readonly winter: Winter,
  pub readonly changes: History,
  pub readonly tried: Tries = Tries(),
  pub readonly falling: Debris = Debris(),
  pub readonly owner: Homeowner = Homeowner(),
  sweep: Sweep? = none,
  // This runs from (0, 0) to (1, 1) across the picture.
  pub readonly pointer: Vec2? = none,
  grip: Grip? = none,
  pub readonly trace: Trace = Trace(),
  pub readonly viewpoint: Viewpoint = Viewpoint(),
  pub readonly playback: Playback = Playback(),
}
  claim @winter.minute >= 0
  // Only a replay starts the account again.
  claim every method except [replay, start_over, begin_try] {
    winter.carries_on(old @winter, @winter)
  }
  // Only a replay ends a try, or touches those that have ended.
  claim every method except [replay, start_over, begin_try] { @tried == old @tried }
  // Outside a minute, nothing falls, melts, freezes or leaks, whatever is touched.
  claim every method except [replay, start_over, begin_try, step, pass_minute, skip_to_weeks_end] {
    winter.is_same_minute(old @winter, @winter)
  }
  // Only a touch, a chore, Undo or a new try changes the house or its history. So the house never
  // changes by itself, and time doesn't break up a drag.
  claim every method except [
    press,
    point,
    lay_insulation,
    lift_insulation,
    toggle,
    set_thermostat,
    slide_thermostat,
    undo,
    replay,
    start_over,
    begin_try,
  ] {
    @winter.home == old @winter.home and @changes == old @changes
  }
  // Only the pointer changes what she holds, so nothing else lets the chisel strike a patch again.
  claim every method except [press, point, release, leave] { identical(@grip, old @grip) }
  // The view never moves during a drag. Only a stain that's held doesn't count as one.
  claim every method {
    if old @grip is some(held) and held.target is not :stain(_) {
      identical(@viewpoint.framing, old @viewpoint.framing)
    }
  }
  // Each house that she can go back to has been paid for already.
  claim every home in @changes.earlier { bill.has_noted(@winter.meter, @winter.meter, home) }
  // No change to the house escapes Undo, which always leads back to the house that the try began
  // with.
  claim @changes.now == @winter.home
  claim every method except [replay, start_over, begin_try] {
    @changes.first() == old @changes.first()
  }

pub fn World.new() -> World {
  claim not result.changes.can_undo()

  World { winter: Winter(House {}), changes: History(House {}) }
}
