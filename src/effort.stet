// How much work a search may still do, and how much memory it may take.

const steps_per_entry = 5

// Memory is counted in cells. This many leave room for the answer in the 256 MiB that a call has.
const max_cells = 3_400_000
pub const bytes_per_cell = 64

pub data TooComplex {}

// Work is limited by counting steps and not by the clock, so a lookup always has the same outcome.
// That makes each count part of the answer: changing one can change which lookups settle.
pub type Effort {
  pub readonly steps_left: Int,
  reserve: Int,  // These last steps are for finding some solution, and not a better one.
  pub was_cut_short: Bool = false,
  pub readonly cells_held: Int = 0,
}

pub fn Effort.new(steps: Int, reserve: Int = 0) -> Effort { Effort { steps_left: steps, reserve } }

// For a search that settles for the best that it has after half of its steps.
pub fn Effort.settling(steps: Int) -> Effort { Effort(steps, reserve: steps / 2) }

// For a search where any solution will do.
pub fn Effort.hurried(steps: Int) -> Effort { Effort(steps, reserve: steps) }

pub fn Effort.is_low(self) -> Bool { @steps_left < @reserve }

pub fn Effort.steps_above_reserve(self) -> Int { @steps_left - @reserve }

pub fn Effort.top_up_to(edit self, steps: Int) { @steps_left = max(@steps_left, steps) }

// How some work ended, with what it found.
pub type Ending<T> = finished(T) | cut_short(T) | gave_up

// Runs `work` on a share of the steps, and pays for those that it takes. The share has its own
// count of memory, and being cut short there doesn't count here.
pub fn Effort.lend<T>(
  edit self,
  share: Effort,
  work: fn(edit Effort) -> T fails TooComplex,
) -> Ending<T> {
  var lent = share
  found: T? = some(work(edit lent)) catch TooComplex(_) { none }
  @steps_left -= share.steps_left - lent.steps_left
  value = take found else return :gave_up
  if lent.was_cut_short { :cut_short(value) } else { :finished(value) }
}

pub fn Effort.spend(edit self, steps: Int) fails TooComplex {
  if steps > @steps_left { fail TooComplex {} }
  @steps_left -= steps
}

// Counts the work of looking part numbers up in the catalog.
pub fn Effort.look_up(edit self, entries: Int) fails TooComplex {
  @spend(entries * steps_per_entry)
}

// Fails unless there's room for this much more, so that a search that's too large can fall back.
pub fn Effort.check_room(self, cells: Int) fails TooComplex {
  if cells > max_cells - @cells_held { fail TooComplex {} }
}

pub fn Effort.is_cramped(self) -> Bool { @cells_held > max_cells / 2 }

pub fn Effort.hold(edit self, cells: Int) fails TooComplex {
  @check_room(cells)
  @cells_held += cells
}

// What was held at some point. As in an arena, all that came later can be freed at once.
pub type Mark { cells: Int }

pub fn Effort.mark(self) -> Mark { Mark { cells: @cells_held } }

pub fn Effort.free_since(edit self, mark: Mark) { @cells_held = mark.cells }

// A search calls this first. One that ends frees nothing, so its count stays until the next begins.
pub fn Effort.free_all(edit self) { @cells_held = 0 }
