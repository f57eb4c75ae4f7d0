// Rebuilds a road's height, at even distances, from a test car's laser, accelerometer and wheel.

import ./settings

pub type Settings = settings.Settings
pub type BadSetting = settings.BadSetting

// Returns the usual settings for a wheel that gives a pulse every `pulse_length_m` meters.
export fn default_settings(pulse_length_m: F64) -> Settings { Settings { pulse_length_m } }
