// What the builder chooses for a trial.
import ./body { SensorRange }
import ./search_limit { SearchLimit }
import ./units { Acceleration, ticks_per_second }

// How many cells the planner may repair in a tick.
pub type Allowance = Int where it >= 1

pub const max_margin_seconds = 60

// The gain in the timed run that isn't worth looking for, in ticks.
pub type Margin = u16 where it <= max_margin_seconds * ticks_per_second

pub data Settings {
  acceleration: Acceleration,
  range: SensorRange,
  allowance: Allowance,
  search_limit: SearchLimit = :seconds(0),
  margin: Margin = 0,  // As it was asked for. The robot gets `margin_in_force`.
}

// A search with no limit always ends sure, so it looks for any gain at all (rule 9 in NOTES.md).
pub fn Settings.margin_in_force(self) -> Margin {
  if @search_limit is :unlimited { 0 } else { @margin }
}

pub fn Settings.ignores_margin(self) -> Bool { @margin_in_force() != @margin }
