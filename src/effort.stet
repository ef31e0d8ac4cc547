// How much work a search may still do.

const steps_per_entry = 5

pub data TooComplex {}

// Work is limited by counting steps and not by the clock, so a lookup always has the same outcome.
// The last `reserve` steps are kept for finding some solution, and aren't spent on a better one.
pub data Effort { steps_left: Int, reserve: Int = 0, was_cut_short: Bool = false }

pub fn Effort.is_low(self) -> Bool { @steps_left < @reserve }

pub fn Effort.spend(edit self, steps: Int) fails TooComplex {
  if steps > @steps_left { fail TooComplex {} }
  @steps_left -= steps
}

// Counts the work of looking part numbers up in the catalog.
pub fn Effort.look_up(edit self, entries: Int) fails TooComplex {
  @spend(entries * steps_per_entry)
}
