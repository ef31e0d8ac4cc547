// Puts a search's answer into words, for tests to compare.
import ./calls { Failure }
import ./catalog { Catalog }
import ./listing { Days, PartList }
import ./part_set { PartSet }
import ./shop { Found }

// `full` adds an answer's items, or a failure's message.
pub type Detail = brief | full

// Returns the picks in the form that `shop.list` reads, in order of their numbers. The customer's
// come last, as in "BOLT*2 own KIT*1".
pub fn items(found: PartSet?) -> Text {
  set = found else return "none"
  words = set.picks.map(pick => {
    "{if pick.item.is_brought { "own " } else { "" }}{pick.item.part}*{pick.quantity}"
  })

  words.sorted().join(" ")
}

// Returns "12.00" if it's all here at once, and otherwise "12.00 on day 6".
pub fn price(found: PartSet?) -> Text {
  set = found else return "none"
  day = set.ready_in_days()
  if day == 0 { "{set.total()}" } else { "{set.total()} on day {day}" }
}

// Returns a price and whether it's called the best, as in "12.00, best" or "13.00, unsure". For a
// failure it's the code and whom it blames, as in "no_plan [PUMP too_late]".
pub fn summary(search: fn() -> Found fails Failure, detail: Detail = :brief) -> Text {
  Found { set, is_sure } = search() catch failure {
    return blame(failure) + if detail is :full { " {failure.message}" } else { "" }
  }

  brief = "{price(set)}, {if is_sure { "best" } else { "unsure" }}"
  if detail is :full { "{items(set)} for {brief}" } else { brief }
}

fn blame(failure: Failure) -> Text {
  Failure { code, parts, reasons, .. } = failure
  expect reasons.keys() == if code is :no_plan { parts } else { [] }
  blamed = parts.map(number => {
    if reasons.get(number) is some(reason) { "{number} {reason.name}" } else { "{number}" }
  })

  "{code.name} [{blamed.join(", ")}]"
}

// The summary of `find_set`, which a plan has to agree with.
pub fn agreed_summary(catalog: Catalog, needs: PartList, within_days: Days? = 30) -> Text {
  set = summary(() => shop.find_set(catalog, needs))
  plan = summary(() => shop.plan_order(catalog, needs, within_days))
  expect if set.starts_with("no_") { plan.starts_with("no_plan") } else { plan == set }
  set
}
