// What a search is asked for.
import ./catalog { Catalog }
import ./listing { Days, PartList, PartNumber, max_days }
import ./vehicle { Vehicle }

// A call makes one of these, and its search narrows it to fewer lines, days or kinds of set.
pub data Lookup {
  catalog: read Catalog,
  vehicle: read Vehicle,
  needs: read PartList,
  have: read PartList,
  within_days: Days?,  // It's 0 for a set from the shelf, and none for the soonest plan.
  scope: Scope = :any_set,
}

// A set is a plan within 0 days. The two calls differ in how they word an answer or a failure.
pub type Goal = set | plan

// The sets that a search chooses among. Each scope is narrower and quicker than the one before it.
// Only the shop's kits stay shut, and not the customer's.
pub type Scope =
  | any_set
  | kits_shut
  | toward_have(Days)  // Like the next, but it follows a number that `have` could stand for too.
  | as_listed(Days)  // Kits stay shut, and a number that can be had in full by then isn't followed.

// The longest that any part may take.
pub fn Lookup.days(self) -> Days { @within_days else max_days }

// Whether the shop's kits may be opened.
pub fn Lookup.opens_kits(self) -> Bool { @scope is :any_set }

// Whether the scope lets any kit of this number be opened.
pub fn Lookup.opens_any(self, kit: PartNumber) -> Bool { @opens_kits() or @have.has(kit) }

pub fn Lookup.by_day(self, day: Days) -> Lookup { Lookup { ..self, within_days: day } }

pub fn Lookup.for_lines(self, lines: PartList) -> Lookup { Lookup { ..self, needs: lines } }
