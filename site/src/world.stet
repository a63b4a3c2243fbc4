// The winter as it's watched: it runs at some pace, and is seen through a camera.
import shading { Vec2 }
import ./hand { Grip }
import ./homeowner { Homeowner }
import ./playback { Pace, Playback }
import ./rules/bill
import ./rules/history { History }
import ./rules/house { House, Thermostat, Vent, bay_count }
import ./rules/roof { Side }
import ./rules/slope
import ./rules/stains { Stain }
import ./rules/tries { Tries }
import ./rules/weather { minutes_per_week }
import ./rules/winter { Winter }
import ./scene/camera { Overlay }
import ./scene/debris { Debris }
import ./scene/profile { Unswept }
import ./scene/sweep { Sweep }
import ./targets
import ./trace { Trace }
import ./viewpoint { Viewpoint }

pub type World {
  pub readonly winter: Winter,
  pub readonly changes: History,
  pub readonly tried: Tries = Tries(),
  pub readonly falling: Debris = Debris(),
  pub readonly owner: Homeowner = Homeowner(),
  sweep: Sweep? = none,
  // This runs from (0, 0) to (1, 1) across the picture.
  pub readonly pointer: Vec2? = none,
  grip: Grip? = none,
  pub readonly trace: Trace = Trace(),
  pub readonly viewpoint: Viewpoint = Viewpoint(),
  pub readonly playback: Playback = Playback(),
}
  claim @winter.minute >= 0
  // Only a replay starts the account again.
  claim every method except [replay, start_over, begin_try] {
    winter.carries_on(old @winter, @winter)
  }
  // Only a replay ends a try, or touches those that have ended.
  claim every method except [replay, start_over, begin_try] { @tried == old @tried }
  // Outside a minute, nothing falls, melts, freezes or leaks, whatever is touched.
  claim every method except [replay, start_over, begin_try, step, pass_minute, skip_to_weeks_end] {
    winter.is_same_minute(old @winter, @winter)
  }
  // The house only changes by a touch, by one of these chores, by Undo or by starting over.
  claim every method except [
    press,
    point,
    insulate,
    strip,
    toggle,
    set_thermostat,
    slide_thermostat,
    undo,
    start_over,
    begin_try,
  ] { @winter.home == old @winter.home }
  // Nothing else adds a change or drops one, and time doesn't break up a drag.
  claim every method except [
    press,
    point,
    insulate,
    strip,
    toggle,
    set_thermostat,
    slide_thermostat,
    undo,
    replay,
    start_over,
    begin_try,
  ] { @changes == old @changes }
  // Only the pointer changes what she holds, so nothing else lets the chisel strike a patch again.
  claim every method except [press, point, release, leave] { identical(@grip, old @grip) }
  // The view never moves during a drag. Only a stain that's held doesn't count as one.
  claim every method {
    if old @grip is some(held) and held.target is not :stain(_) {
      identical(@viewpoint.framing, old @viewpoint.framing)
    }
  }
  // Each house that she can go back to has been paid for already.
  claim every home in @changes.earlier { bill.has_noted(@winter.meter, @winter.meter, home) }
  // No change to the house escapes Undo, which always leads back to the house that the try began
  // with.
  claim @changes.now == @winter.home
  claim every method except [replay, start_over, begin_try] {
    @changes.first() == old @changes.first()
  }

pub fn World.new() -> World {
  claim not result.changes.can_undo()

  World { winter: Winter(House {}), changes: History(House {}) }
}

pub fn World.look_at(edit self, close_up: Side?) { @viewpoint.close_up = close_up }

pub fn World.set_aspect(edit self, aspect: F32) { @viewpoint.aspect = aspect }

pub fn World.set_overlay(edit self, take overlay: Overlay) { @viewpoint.overlay = overlay }

// A view that moved would drag her tool with it. A stain isn't dragged, and its trace needs the
// whole house at once.
fn World.holds_view(self) -> Bool {
  @grip is some(grip) and (grip.target is not :stain(_) or @viewpoint.close_up is not none)
}

// ## Touching

pub fn World.press(edit self, pointer: Vec2) {
  spec place = (old @viewpoint).place_of(pointer)
  spec target = targets.at(old @winter, place)
  claim hand.is_pressed(old @winter, @winter, target)
  claim @grip is some(held) and held.target == target and identical(held.at, place)
  claim @grip is some(held)
    and hand.is_struck_once(old @winter, @winter, hand.none_struck, held.struck)
  claim history.has_one_more(old @changes, @changes, @winter.home)
  claim (@changes.open == :picture) == (@winter.home != old @winter.home)

  // Touching a stain traces that stain. Touching it again, or anything else, ends the trace.
  claim match target {
    :stain(stain) if (old self).traced() != stain => @traced() == stain
    else => @traced() is none
  }

  @pointer = pointer
  grip = hand.press(edit @winter, edit @falling, @viewpoint.place_of(pointer))
  @grip = grip
  @changes.begin(:picture)
  @changes.note(@winter.home, drag: :picture)
  @owner.attend(grip.target, grip.at.x)
  if grip.target is :stain(stain) { @toggle_trace(stain) } else { @trace.fade_out() }
}

pub fn World.toggle_trace(edit self, stain: Stain) {
  claim if @winter.roof(stain.side).stains().has(stain) {
    if (old self).traced() == stain { @traced() is none } else { @traced() == stain }
  }

  @trace.toggle(@winter, stain)

  // A close-up only has room for the bays that are nearest to its wall.
  if @trace.is_on() { @look_at(none) }
}

pub fn World.traced(self) -> Stain? { @trace.stain(@winter) }

pub fn World.point(edit self, pointer: Vec2) {
  spec to = (old @viewpoint).place_of(pointer)
  claim match old @grip {
    none => @grip is none and identical(@winter, old @winter)
    some(held) => hand.is_dragged(old @winter, @winter, held, to)
      and @grip is some(moved)
      and moved.target == held.target
      and identical(moved.at, to)
      and hand.is_struck_once(old @winter, @winter, held.struck, moved.struck)
  }

  claim history.has_gone_on(old @changes, @changes, :picture)

  @pointer = pointer
  place = @viewpoint.place_of(pointer)
  if edit @grip is some(grip) { grip.drag(edit @winter, edit @falling, place) }
  @changes.note(@winter.home, drag: :picture)
}

pub fn World.release(edit self) {
  claim @grip is none

  @grip = none
}

pub fn World.leave(edit self) {
  claim @grip is none

  (@pointer, @grip) = (none, none)
}

// What a touch would do where the pointer is. It keeps out of the way of the work and of a trace.
pub fn World.hint(self) -> Text? {
  held = @grip?.target
  if held is not none and held != :thermostat { return none }
  target = held else targets.at(@winter, @viewpoint.place_of(try @pointer))
  if target is :stain(stain) and @traced() == stain { none } else { targets.hint(@winter, target) }
}

// ## Chores for the whole house

pub fn World.insulate(edit self) {
  claim history.has_one_more(old @changes, @changes, @winter.home)

  for bay in 0..bay_count { @winter.lay_insulation(bay) }
  @changes.note(@winter.home)
  @owner.attend(:bay(0), -1)
}

pub fn World.strip(edit self) {
  claim history.has_one_more(old @changes, @changes, @winter.home)

  for bay in 0..bay_count { @winter.lift_insulation(bay) }
  @changes.note(@winter.home)
  @owner.attend(:bay(0), 1)
}

pub fn World.toggle(edit self, vent: Vent) {
  claim history.has_one_more(old @changes, @changes, @winter.home)

  @winter.toggle(vent)
  @changes.note(@winter.home)
}

// This is the slider's first step, and `slide_thermostat` takes any others in the same drag.
pub fn World.set_thermostat(edit self, setting: Thermostat) {
  claim history.has_one_more(old @changes, @changes, @winter.home)
  claim (@changes.open == :slider) == (@winter.home != old @winter.home)

  @changes.begin(:slider)
  @slide_thermostat(setting)
}

pub fn World.slide_thermostat(edit self, setting: Thermostat) {
  claim history.has_gone_on(old @changes, @changes, :slider)

  @winter.set_thermostat(setting)
  @changes.note(@winter.home, drag: :slider)
  @owner.attend(:thermostat, 0)
}

pub fn World.undo(edit self) {
  claim if old @changes.can_undo() {
    @changes.earlier + [@winter.home] == old @changes.earlier and @winter.home != old @winter.home
  }

  claim if not @changes.can_undo() { @winter.home == old @changes.first() }

  // What the winter and her tools have done stays done.
  claim identical(@winter.roofs, old @winter.roofs) and identical(@winter.loft, old @winter.loft)

  // She's never charged for putting something back.
  claim @winter.meter == old @winter.meter

  @changes.undo()
  @winter.refit(@changes.now)
}

// The roof is cleared at once, so that the pace can make no difference. The sweep only shows it.
pub fn World.rake_roof(edit self) {
  claim winter.is_raked_below(old @winter, @winter, slope.patch_count)

  @sweep = Sweep(@winter, @unswept())
  winter.rake_roof(edit @winter)
}

pub fn World.unswept(self) -> Unswept { @sweep?.unswept else profile.all_swept }

fn World.show_raking(edit self, seconds: F32) {
  if edit @sweep is some(sweep) {
    @owner.attend(:snow, sweep.pull(@winter, edit @falling, seconds))
    if sweep.is_over() { @sweep = none }
  }
}

// ## Passing time

// Goes back to Monday, as it would have been if the house had always been as it is now.
pub fn World.replay(edit self) {
  claim identical(@winter, Winter(old @winter.home)) and not @changes.can_undo()
  claim tries.has_ended(old @tried, @tried, old @winter.days)

  @begin_try(copy @winter.home)
}

pub fn World.start_over(edit self) {
  claim identical(@winter, Winter(House {})) and not @changes.can_undo()
  claim tries.has_ended(old @tried, @tried, old @winter.days)

  @begin_try(House {})
}

fn World.begin_try(edit self, home: House) {
  @tried.end(@winter.days)
  (@winter, @changes) = (Winter(home), History(home))
  @settle_after_jump()
}

// Once the clock has jumped, whatever was falling has landed, and any raking or trace is over.
fn World.settle_after_jump(edit self) {
  (@falling, @sweep) = (Debris(), none)
  @trace.end_at_once()
  @playback.drop_unspent()
}

pub fn World.set_pace(edit self, pace: Pace) { @playback.pace = pace }

// Goes to the next Monday 00:00.
pub fn World.skip_to_weeks_end(edit self) {
  claim @winter.minute % 10_080 == 0 and 0 < @winter.minute - old @winter.minute <= 10_080
  claim @playback.pace is :paused and @sweep is none
  claim winter.has_only_waited(old @winter, @winter)

  winter.run_until(edit @winter, (@winter.minute / minutes_per_week + 1) * minutes_per_week)
  @settle_after_jump()
  @set_pace(:paused)
}

pub fn World.step(edit self, seconds: F32) {
  claim winter.has_only_waited(old @winter, @winter)

  @playback.step(seconds)
  while @playback.spend_minute() { @pass_minute() }

  if @grip is some(grip) { @owner.attend(grip.target, grip.at.x) }
  if not @holds_view() { @viewpoint.glide(@winter, seconds) }
  @show_raking(seconds)
  @owner.step(@winter, seconds)
  @falling.step(@winter, seconds)
  @trace.step(seconds)
}

fn World.pass_minute(edit self) {
  claim winter.is_a_minute_on(old @winter, @winter)

  @winter.step()
  for half in @winter.roofs {
    for fall in half.falls { @falling.add_fall(half.side, fall) }
  }
}
