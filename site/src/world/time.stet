// Playing, hurrying and skipping.
part of world

pub fn World.set_pace(edit self, pace: Pace) { @playback.pace = pace }

pub fn World.step(edit self, seconds: F32) {
  claim winter.has_only_waited(old @winter, @winter)

  @playback.step(seconds)
  while @playback.spend_minute() { @pass_minute() }

  if @grip is some(grip) { @owner.attend(grip.target, grip.at.x) }
  if not @holds_view() { @viewpoint.glide(@winter, seconds) }
  @show_raking(seconds)
  @owner.step(@winter, seconds)
  @falling.step(@winter, seconds)
  @trace.step(seconds)
}

fn World.pass_minute(edit self) {
  claim winter.is_a_minute_on(old @winter, @winter)

  @winter.step()
  for half in @winter.roofs {
    for fall in half.falls { @falling.add_fall(half.side, fall) }
  }
}

// Goes to the next Monday 00:00.
pub fn World.skip_to_weeks_end(edit self) {
  claim @winter.minute % 10_080 == 0 and 0 < @winter.minute - old @winter.minute <= 10_080
  claim @playback.pace is :paused and @sweep is none
  claim winter.has_only_waited(old @winter, @winter)

  winter.run_until(edit @winter, (@winter.minute / minutes_per_week + 1) * minutes_per_week)
  @settle_after_jump()
  @set_pace(:paused)
}

// Once the clock has jumped, whatever was falling has landed, and any raking or trace is over.
fn World.settle_after_jump(edit self) {
  (@falling, @sweep) = (Debris(), none)
  @trace.end_at_once()
  @playback.drop_unspent()
}
