// How much work a search may still do.

const steps_per_entry = 5

pub data TooComplex {}

// Work is limited by counting steps and not by the clock, so a lookup always has the same outcome.
// The last `reserve` steps are kept for finding some solution, and aren't spent on a better one.
pub data Effort { steps_left: Int, reserve: Int = 0, was_cut_short: Bool = false }

pub fn Effort.is_low(self) -> Bool { @steps_left < @reserve }

// Runs a search for which any solution will do, so it doesn't count as cut short.
pub fn Effort.in_a_hurry<T>(
  edit self,
  steps: Int,
  search: fn(edit Effort) -> T fails TooComplex,
) -> T fails TooComplex {
  var hurried = Effort { steps_left: steps, reserve: steps }
  found = search(edit hurried) catch too_complex {
    @steps_left -= steps - hurried.steps_left
    fail too_complex
  }

  @steps_left -= steps - hurried.steps_left
  found
}

pub fn Effort.spend(edit self, steps: Int) fails TooComplex {
  if steps > @steps_left { fail TooComplex {} }
  @steps_left -= steps
}

// Counts the work of looking part numbers up in the catalog.
pub fn Effort.look_up(edit self, entries: Int) fails TooComplex {
  @spend(entries * steps_per_entry)
}
