// Changing the house by its controls, and taking changes back.
part of world

// Lay and Lift work on every bay at once.
pub fn World.lay_insulation(edit self) {
  claim history.has_one_more(old @changes, @changes, @winter.home)

  for bay in 0..bay_count { @winter.lay_insulation(bay) }
  @changes.note(@winter.home)
  @owner.attend(:bay(0), -1)
}

pub fn World.lift_insulation(edit self) {
  claim history.has_one_more(old @changes, @changes, @winter.home)

  for bay in 0..bay_count { @winter.lift_insulation(bay) }
  @changes.note(@winter.home)
  @owner.attend(:bay(0), 1)
}

pub fn World.toggle(edit self, vent: Vent) {
  claim history.has_one_more(old @changes, @changes, @winter.home)

  @winter.toggle(vent)
  @changes.note(@winter.home)
}

// This is the slider's first step, and `slide_thermostat` takes any others in the same drag.
pub fn World.set_thermostat(edit self, setting: Thermostat) {
  claim history.has_one_more(old @changes, @changes, @winter.home)
  claim (@changes.open == :slider) == (@winter.home != old @winter.home)

  @changes.begin(:slider)
  @slide_thermostat(setting)
}

pub fn World.slide_thermostat(edit self, setting: Thermostat) {
  claim history.has_gone_on(old @changes, @changes, :slider)

  @winter.set_thermostat(setting)
  @changes.note(@winter.home, drag: :slider)
  @owner.attend(:thermostat, 0)
}

pub fn World.undo(edit self) {
  claim if old @changes.can_undo() {
    @changes.earlier + [@winter.home] == old @changes.earlier and @winter.home != old @winter.home
  }

  claim if not @changes.can_undo() { @winter.home == old @changes.first() }

  // What the winter and her tools have done stays done.
  claim identical(@winter.roofs, old @winter.roofs) and identical(@winter.loft, old @winter.loft)

  // She's never charged for putting something back.
  claim @winter.meter == old @winter.meter

  @changes.undo()
  @winter.refit(@changes.now)
}
