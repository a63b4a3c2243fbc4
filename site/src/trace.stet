// Which stain is being traced, and for how much longer.
import shading { saturate }
import ./rules/roof { Side }
import ./rules/slope { Patch }
import ./rules/stains { Stain }
import ./rules/winter { Winter }

// A trace dims the rest of the picture, so it ends by itself once there's been time to read about
// it.
const tracing_seconds: F32 = 15

// It goes by one of the stain's leaks, so that it carries on when two stains become one.
pub type Trace {
  side: Side = :west,
  leak: Patch = 0,
  seconds_left: F32 = 0,
  // This fades in while there's time left, and out afterward.
  pub readonly strength: F32 = 0,
  // This lasts from one try to the next, so that she's only set the opening puzzle once.
  pub readonly has_ever_begun: Bool = false,
}

pub fn Trace.new() -> Trace { Trace {} }

pub fn Trace.is_on(self) -> Bool { @seconds_left > 0 }

pub fn Trace.stain(self, season: Winter) -> Stain? {
  if @is_on() { @latest_stain(season) } else { none }
}

// This still gives the stain once its trace has ended, and is fading.
pub fn Trace.latest_stain(self, season: Winter) -> Stain? {
  season.roof(@side).stains().first_where(stain => stain.holds(@leak))
}

// A button's stain is as it was last drawn, and may have grown since.
pub fn Trace.toggle(edit self, season: Winter, stain: Stain) {
  is_traced = @stain(season) is some(now) and now.side == stain.side and now.holds(stain.first)
  @seconds_left = if is_traced { 0 } else { tracing_seconds }
  (@side, @leak, @has_ever_begun) = (stain.side, stain.first, true)
}

pub fn Trace.fade_out(edit self) { @seconds_left = 0 }

pub fn Trace.end_at_once(edit self) { self = Trace { has_ever_begun: @has_ever_begun } }

pub fn Trace.step(edit self, seconds: F32) {
  @seconds_left = max(@seconds_left - seconds, 0)
  @strength = saturate(@strength + seconds * (if @is_on() { 3 } else { -3 }))
}
