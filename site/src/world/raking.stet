// The Rake button, and the show that follows it.
part of world

// The roof is cleared at once, so that the pace can make no difference. The sweep only shows it.
pub fn World.rake_roof(edit self) {
  claim winter.is_raked_below(old @winter, @winter, slope.patch_count)

  @sweep = Sweep(@winter, @unswept())
  winter.rake_roof(edit @winter)
}

pub fn World.unswept(self) -> Unswept { @sweep?.unswept else profile.all_swept }

fn World.show_raking(edit self, seconds: F32) {
  if edit @sweep is some(sweep) {
    @owner.attend(:snow, sweep.pull(@winter, edit @falling, seconds))
    if sweep.is_over() { @sweep = none }
  }
}
