// What's known about one spacing of road, as it passes from one stage to the next.

// Whether a point can be trusted. An invalid point gives the first of these reasons that applies.
pub type Quality =
  // Valid. The laser read the road within the point's own spacing.
  | measured
  // Valid. The height is interpolated across a short gap in the laser's readings.
  | bridged
  // The car was under the minimum speed, or stopped here.
  | too_slow
  // The accelerometer's readings were too far apart to follow the body's motion.
  | no_acceleration
  // The laser's readings were missing, and couldn't be bridged.
  | no_laser
  // The readings were good, but not for long enough to tell drift from the road.
  | too_short

pub table Quality.is_valid(self) -> Bool {
  :measured or :bridged                                    => true
  :too_slow or :no_acceleration or :no_laser or :too_short => false
}

// How the body moved during a cell, if it began at height zero with no vertical velocity. Starting
// afresh in each cell keeps the numbers small, however long the drive.
pub data Motion { seconds: F64 = 0.0, rise_m: F64 = 0.0, velocity_gain: F64 = 0.0 }

// The average of the laser's good readings in a cell.
pub data Measurement {
  // The road's height, measured from the same start as the cell's Motion.
  height_m: F64,
  // The mean and the variance of the readings' times, in seconds from the cell's start.
  delay: F64,
  delay_variance: F64,
  // How much of the cell lies before the first reading, and how much after the last.
  before_nm: Margin,
  after_nm: Margin,
  // Whether the reading before the first was reported as missing.
  follows_missing: Bool = false,
  // The longest distance between two of these readings that have missing ones between them.
  inner_gap_nm: Margin = 0,
  // The longest distance from one of these readings to the next, whatever was reported between.
  inner_step_nm: Margin = 0,
}

pub type Margin = Int where 0 <= it <= 500_000_000

pub data Cell { quality: Quality, motion: Motion = Motion {}, measurement: Measurement? = none }

pub spec fn marks_of(cells: [Cell]) -> [Quality] { cells.map(cell => cell.quality) }

// Says that each mark is as it was, except that valid road may have been found too short.
pub spec fn keeps_marks(before: [Quality], after: [Quality]) -> Bool {
  after.size == before.size and every i in 0..after.size {
    after[i] == before[i] or (after[i] == :too_short and before[i] is :measured | :bridged)
  }
}
