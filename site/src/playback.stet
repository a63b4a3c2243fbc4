// How fast the winter goes by, and how much real time has passed.

pub table Pace | label: Str | minutes_per_second: F32 {
  paused       | "Pause"    | 0.0
  steady       | "Play"     | 24.0
  fast         | "Hurry"    | 180.0
}

pub type Playback {
  pub pace: Pace = :steady,
  // This is how much of the winter's next minute has gone by.
  pub readonly unspent: F32 = 0,
  // These are in real seconds.
  pub readonly time: F64 = 0,
  pub readonly unpaused_time: F64 = 0,
}

pub fn Playback.new() -> Playback { Playback {} }

pub fn Playback.step(edit self, seconds: F32) {
  @time += seconds
  if @pace is not :paused { @unpaused_time += seconds }
  @unspent += seconds * @pace.minutes_per_second
}

// Returns false if the winter's next minute isn't due yet.
pub fn Playback.spend_minute(edit self) -> Bool {
  is_due = @unspent >= 1
  if is_due { @unspent -= 1 }
  is_due
}

// The winter has jumped to the start of some other minute.
pub fn Playback.drop_unspent(edit self) { @unspent = 0 }
