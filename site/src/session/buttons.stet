// What the buttons and the slider do.
part of session

pub fn set_pace(pace: Pace) { @shown.set_pace(pace) }

pub fn look_at(close_up: Side?) { @shown.look_at(close_up) }

pub fn set_comparing(is_open: Bool) { @is_comparing = is_open }

pub fn replay() { @shown.replay() }

pub fn start_over() { @shown.start_over() }

pub fn skip_to_weeks_end() { @shown.skip_to_weeks_end() }

pub fn toggle_trace(stain: Stain) { @shown.toggle_trace(stain) }

pub fn lay_insulation() { @shown.lay_insulation() }

pub fn lift_insulation() { @shown.lift_insulation() }

pub fn toggle(vent: Vent) { @shown.toggle(vent) }

pub fn rake_roof() { @shown.rake_roof() }

pub fn set_thermostat(setting: Thermostat) { @shown.set_thermostat(setting) }

pub fn slide_thermostat(setting: Thermostat) { @shown.slide_thermostat(setting) }

pub fn undo() { @shown.undo() }
