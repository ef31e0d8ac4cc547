// Shares a call's steps among the lines of its list, and falls back where they run out.
//
// Most lists are searched whole, in a small part of the steps. Any other is split into portions
// that can't affect each other, so that a hard one settles or falls back by itself.
//
// planning.stet splits a list and chooses its day too, but only to find that day in fewer steps. It
// then searches all of the lines at once, so one hard line would make them all settle. Here each
// portion keeps an answer of its own from planning.stet. Those may be ready on different days, so
// `use_last_day` then lets each of them wait as long as the slowest.
import ./effort { Effort, TooComplex }
import ./listing { Days, PartList, PartNumber }
import ./lookup { Lookup, Scope }
import ./offers
import ./part_set { PartSet }
import ./planning
import ./portions { Portion, split_list }
import ./put_back
import ./sourcing

// A portion of the list, and what's been found for it.
data Task {
  needs: PartList,
  order_days: List<Days> = [],  // the days on which something could arrive for it
  on_shelf: PartSet? = none,
  best: PartSet? = none,
  is_finished: Bool = false,  // Searching again wouldn't improve on `best`.
}

// Some portion is sure to have no set.
data NoSet {}

spec fn includes(lookup: Lookup, lines: PartList) -> Bool {
  every number, _ in lines { lookup.needs.has(number) }
}

// Whether each pick and swap of this set could be part of the answer. The rest of what makes an
// answer valid is checked once it's whole.
spec fn admits(lookup: Lookup, set: PartSet) -> Bool {
  every pick in set.picks {
    pick.item.may_serve(lookup.catalog.listing, lookup.vehicle, lookup.needs, lookup.days())
  } and every swap in set.swaps { lookup.catalog.listing.allows(swap.substitution) }
}

spec fn admits_task(lookup: Lookup, task: Task) -> Bool {
  includes(lookup, task.needs)
    and (task.best is none or task.best is some(best) and admits(lookup, best))
    and (task.on_shelf is none or task.on_shelf is some(set) and admits(lookup, set))
}

// Returns none if there's sure to be no plan, and fails if it can't tell. If it settles or falls
// back, with `spare_steps` for each fallback, it sets `effort.was_cut_short`.
pub fn best_answer(lookup: Lookup, edit effort: Effort, spare_steps: Int) -> PartSet?
    fails TooComplex {
  claim if succeeds and result is some(set) { set.is_valid(lookup) }

  var first_try = Effort(first_try_steps(effort.steps_left, lookup.needs.size))
  {
    found = planning.best_plan(lookup, edit first_try)
    if not first_try.was_cut_short { return found }
  } catch TooComplex(_) {}

  // An unsure plan mustn't be worse than what `find_set` gives, so that very search comes first. It
  // leaves the plan at least a quarter of the steps.
  var shelf: PartSet? = none
  if lookup.within_days != 0 {
    least_steps = effort.steps_left / 4

    // allow(may-not-terminate): a search within 0 days doesn't come here.
    shelf = best_answer(lookup.by_day(0), edit effort, spare_steps) catch TooComplex(_) { none }
    if shelf is not none and lookup.within_days is none { return shelf }
    effort.top_up_to(least_steps)
  }

  var set = try by_portions(lookup, shelf, edit effort, spare_steps)
  if effort.was_cut_short { set = put_back.extras(lookup, set) }

  set.check(lookup.catalog, lookup.needs, lookup.have)
  set
}

// These come on top of what the portions get. They're enough for a long list of easy lines.
fn first_try_steps(all_steps: Int, lines: Size) -> Int {
  min(all_steps / 20 + 1000 * lines, all_steps / 4)
}

fn by_portions(lookup: Lookup, shelf: PartSet?, edit effort: Effort, spare_steps: Int) -> PartSet?
    fails TooComplex {
  proved require if shelf is some(set) { admits(lookup, set) }
  claim if succeeds and result is some(set) { admits(lookup, set) }

  var tasks = split(lookup, shelf, edit effort)

  // A task that starts out finished is only as sure as the shelf's set.
  effort.was_cut_short = effort.was_cut_short and tasks.any(task => task.is_finished)
  take_turns(lookup, edit tasks, by_day: none, edit effort) catch NoSet(_) { return none }
  complete(lookup, edit tasks, spare_steps)
  if not tasks.all(task => task.is_finished) { effort.was_cut_short = true }

  // With `within_days`, a later day can only break a tie, which matters only to the best plan.
  if lookup.within_days is none or not effort.was_cut_short {
    use_last_day(lookup, edit tasks, edit effort)
  }

  join(tasks.filter_map(task => task.best))
}

// Splits the list, and the shelf's set with it. A list that's too large even for that is one task.
fn split(lookup: Lookup, shelf: PartSet?, edit effort: Effort) -> List<Task> {
  proved require if shelf is some(set) { admits(lookup, set) }
  claim every task in result { admits_task(lookup, task) }

  portions = split_list(lookup, edit effort) catch TooComplex(_) {
    return [Task { needs: lookup.needs, on_shelf: shelf }]
  }

  var tasks =
    portions.map(portion => Task { needs: portion.needs, order_days: portion.days_after(0) })
  set = shelf else return tasks

  shares = share_out(set, portions)
  for index, edit task in tasks {
    // With nothing to order, another search would only repeat the shelf's.
    task.is_finished = task.order_days.is_empty()
    if task.is_finished { task.best = shares[index] } else { task.on_shelf = shares[index] }
  }

  tasks
}

fn share_out(set: PartSet, portions: [Portion]) -> List<PartSet> {
  claim every share in result {
    every pick in share.picks {
      any whole in set.picks { whole.item == pick.item }
    }
      and every swap in share.swaps {
        any whole in set.swaps { identical(whole, swap) }
      }
  }

  var owners = Map<PartNumber, Size>()
  for index, portion in portions {
    for number in portion.numbers { owners[number] = index }
  }

  var shares = List.filled(portions.size, PartSet { picks: [], swaps: [] })
  for pick in set.picks { shares[owners[pick.item.part]].picks.push(pick) }
  for swap in set.swaps { shares[owners[swap.substitution.part]].swaps.push(swap) }
  shares
}

// Searches each unfinished task for its best plan, or for its cheapest set `by_day`.
//
// They get equal shares of the steps, so that a task's place on the list doesn't matter. The first
// round takes a tenth of the steps. The tasks that are left start again with the rest, so long as
// that at least doubles their share.
fn take_turns(lookup: Lookup, edit tasks: [Task], by_day: Days?, edit effort: Effort) fails NoSet {
  proved require (by_day else 0) <= lookup.days(), every task in tasks { admits_task(lookup, task) }
  claim every task in tasks { admits_task(lookup, task) }

  var share = 0
  loop {
    waiting = tasks.count(task => not task.is_finished)
    if waiting == 0 { return }
    next_share = effort.steps_left / waiting / (if share == 0 and waiting > 1 { 10 } else { 1 })
    if next_share <= 2 * share { return }
    share = next_share

    for edit task in tasks {
      if task.is_finished { continue }
      ending = effort.lend(Effort.settling(share), turn => {
        search_lines(lookup, task.needs, by_day, edit turn)
      })

      match take ending {
        :finished(found) => {
          task.best = found else fail NoSet {}
          task.is_finished = true
        }
        :cut_short(some(set)) => {
          task.keep_better(set, is_soonest: lookup.within_days is none and by_day is none)
        }
        :cut_short(none) | :gave_up => {}
      }
    }
  }
}

fn search_lines(lookup: Lookup, lines: PartList, by_day: Days?, edit effort: Effort) -> PartSet?
    fails TooComplex {
  proved require includes(lookup, lines), (by_day else 0) <= lookup.days()
  claim if succeeds and result is some(set) { admits(lookup, set) }

  match by_day {
    none => planning.best_plan(lookup.for_lines(lines), edit effort)
    some(day) => sourcing.cheapest_set(lookup.for_lines(lines).by_day(day), edit effort)
  }
}

fn Task.keep_better(edit self, take set: PartSet, is_soonest: Bool) {
  if @best is some(best) {
    (day, best_day) = if is_soonest { (set.ready_in_days(), best.ready_in_days()) } else { (0, 0) }
    if (day, set.total()) >= (best_day, best.total()) { return }
  }

  @best = set
}

// Gives each unfinished task a fallback if it has nothing, and the shelf's set if that costs less.
fn complete(lookup: Lookup, edit tasks: [Task], spare_steps: Int) fails TooComplex {
  proved require every task in tasks { admits_task(lookup, task) }
  claim every task in tasks { admits_task(lookup, task) }

  unsolved = tasks.count(task => task.best is none)
  for edit task in tasks {
    if task.is_finished { continue }
    if task.best is none {
      task.best = fall_back(lookup, task.needs, spare_steps / unsolved)
    }

    if task.on_shelf.take() is some(set) { task.keep_better(set, is_soonest: false) }
    if task.best is none { fail TooComplex {} }
  }
}

// Lets each task use all of the days that the slowest one takes.
fn use_last_day(lookup: Lookup, edit tasks: [Task], edit effort: Effort) {
  proved require every task in tasks { admits_task(lookup, task) }
  claim every task in tasks { admits_task(lookup, task) }

  last_day = tasks.map(task => task.ready_in_days()).max() else 0
  for edit task in tasks {
    task.is_finished = not task.order_days.any(day => task.ready_in_days() < day <= last_day)
  }

  take_turns(lookup, edit tasks, by_day: last_day, edit effort) catch NoSet(_) {
    panic("waiting longer lost a set")
  }

  if not tasks.all(task => task.is_finished) { effort.was_cut_short = true }
}

fn Task.ready_in_days(self) -> Days { @best?.ready_in_days() else 0 }

fn join(sets: [PartSet]) -> PartSet {
  PartSet { picks: sets.flat_map(set => set.picks), swaps: sets.flat_map(set => set.swaps) }
}

// Tries narrower and narrower searches. That none of them finds a set doesn't show that there's
// none.
fn fall_back(lookup: Lookup, lines: PartList, steps: Int) -> PartSet? {
  proved require includes(lookup, lines)
  claim if result is some(set) { admits(lookup, set) }

  for scope in fallback_scopes(lookup.have, lookup.days()) {
    var effort = Effort.settling(steps)
    {
      return planning.best_plan(Lookup { ..lookup, needs: lines, scope }, edit effort)
    } catch TooComplex(_) {}
  }

  line_by_line(lookup, lines)
}

fn fallback_scopes(have: PartList, days: Days) -> List<Scope> {
  var scopes: List<Scope> = [:kits_shut]
  for day in [0, days] {
    if not have.is_empty() { scopes.push_unique(:toward_have(day)) }
    scopes.push_unique(:as_listed(day))
  }

  scopes
}

// Gets just the lines' own numbers, if they can all be had. With nothing to follow and nothing to
// open, each takes a few steps, and no list is too long for that.
//
// A known gap: a plan still walks what stands for a brought kit, to choose its day. If that's
// hundreds of thousands of numbers, the walk has no room, and the panic below stops the call.
fn line_by_line(lookup: Lookup, lines: PartList) -> PartSet? {
  proved require includes(lookup, lines)
  claim if result is some(set) { admits(lookup, set) }

  if not offers.short_as_listed(lookup.for_lines(lines)).is_empty() { return none }

  var sets = List<PartSet>(), effort = Effort(Int.max_value())
  for number, quantity in lines {
    invariant every set in sets { admits(lookup, set) }

    var line = PartList(), brought = PartList()
    line[number] = quantity
    if lookup.have.get(number) is some(count) { brought[number] = count }
    alone = Lookup { ..lookup, needs: line, have: brought, scope: :as_listed(lookup.days()) }
    found = planning.best_plan(alone, edit effort) catch TooComplex(_) { none }
    sets.push(found else panic("a number that can be had has a set"))
  }

  join(sets)
}
