// How much work a search may still do, and how much memory it may take.

const steps_per_entry = 5

// Memory is counted in cells of about 64 bytes. These leave room for the answer in what a call has.
const max_cells = 3_400_000

pub data TooComplex {}

// Work is limited by counting steps and not by the clock, so a lookup always has the same outcome.
// The last `reserve` steps are kept for finding some solution, and aren't spent on a better one.
// Code that frees what it held puts `cells_held` back as it was.
pub data Effort {
  steps_left: Int,
  reserve: Int = 0,
  was_cut_short: Bool = false,
  cells_held: Int = 0,
}

pub fn Effort.is_low(self) -> Bool { @steps_left < @reserve }

// Runs a search for which any solution will do, so it doesn't count as cut short.
pub fn Effort.in_a_hurry<T>(
  edit self,
  steps: Int,
  search: fn(edit Effort) -> T fails TooComplex,
) -> T fails TooComplex {
  var hurried = Effort { steps_left: steps, reserve: steps }
  found = search(edit hurried) catch too_complex {
    @steps_left -= steps - hurried.steps_left
    fail too_complex
  }

  @steps_left -= steps - hurried.steps_left
  found
}

pub fn Effort.spend(edit self, steps: Int) fails TooComplex {
  if steps > @steps_left { fail TooComplex {} }
  @steps_left -= steps
}

// Counts the work of looking part numbers up in the catalog.
pub fn Effort.look_up(edit self, entries: Int) fails TooComplex {
  @spend(entries * steps_per_entry)
}

// Fails unless there's room for this much more, so that a search that's too large can fall back.
pub fn Effort.check_room(self, cells: Int) fails TooComplex {
  if cells > max_cells - @cells_held { fail TooComplex {} }
}

pub fn Effort.is_cramped(self) -> Bool { @cells_held > max_cells / 2 }

pub fn Effort.hold(edit self, cells: Int) fails TooComplex {
  @check_room(cells)
  @cells_held += cells
}
