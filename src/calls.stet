// The calls that a terminal can make, and what each one answers.
import cores
import tasks
import server/listener
import ./blame { Blame, Obstacle }
import ./catalog { Catalog }
import ./effort { Effort, TooComplex }
import ./listing { Days, PartList, PartNumber, Quantity, max_days }
import ./lookup { Goal, Lookup }
import ./part_set { PartSet }
import ./search
import ./vehicle { Vehicle }

const search_timeout = 8s  // This includes the wait for a free core.

// The `spare` steps are for each thing that's tried when a search has no set.
pub data StepLimits { search: Int, spare: Int }

pub const full_steps = StepLimits { search: 100_000_000, spare: 20_000_000 }  // a few seconds

// A search only estimates its memory. If it's stopped for that anyway, the second attempt goes
// straight to the fallbacks, with too few steps to fill it again.
pub table Attempt | limits: StepLimits {
  first           | full_steps
  in_less_memory  | StepLimits { search: 0, spare: full_steps.spare / 100 }
}

// An argument is written out, or is the answer of the call at an earlier position in the batch.
pub type Input<T> = given(T) | answer_of(Size)

pub type Request =
  | identify_vehicle(vin: Text)
  | list_parts(vehicle: Input<Vehicle>, repair: Text)
  | find_set(vehicle: Input<Vehicle>, lists: List<Input<PartList>>, have: Input<PartList>?)
  | plan_order(
    vehicle: Input<Vehicle>,
    lists: List<Input<PartList>>,
    have: Input<PartList>?,
    within_days: Days?,
  )
  | malformed(Failure)  // A call that couldn't be read. It fails in its turn, like any other.

pub type Answer =
  | vehicle(Vehicle)
  | parts(PartList)
  | set(PartSet, is_cheapest: Bool)
  | plan(PartSet, is_best: Bool)

pub type Answers = Map<Size, Answer>

pub type Code =
  | unknown_method
  | bad_call
  | bad_reference
  | dependency_failed
  | stopped
  | unknown_vehicle
  | unknown_repair
  | repair_does_not_apply
  | unknown_part
  | no_complete_set
  | no_plan
  | too_complex
  | busy

// `parts` has the numbers that are to blame, if any are. Only `no_plan` gives `reasons` for them.
pub data Failure {
  code: Code,
  message: Text,
  parts: List<PartNumber> = [],
  reasons: Map<PartNumber, Obstacle> = Map(),
}

const too_complex = Failure {
  code: :too_complex,
  message: "there are too many choices, so ask for fewer parts",
}

pub type Outcome = answered(Answer) | failed(Failure)

pub spec fn Request.refers_to(self, call: Int) -> Bool {
  match self {
    :identify_vehicle(_) | :malformed(_) => false
    :list_parts(vehicle, _) => vehicle.used_call() == call
    :find_set(vehicle, lists, have) | :plan_order(vehicle, lists, have, _) => {
      vehicle.used_call() == call
        or any list in lists { list.used_call() == call }
        or (have is some(list) and list.used_call() == call)
    }
  }
}

pub spec fn Input.used_call(self) -> Size? {
  if self is :answer_of(call) { call } else { none }
}

pub fn Request.references(self) -> List<Size> {
  claim every call: Size { result.has(call) == @refers_to(call) }

  match self {
    :identify_vehicle(_) | :malformed(_) => []
    :list_parts(vehicle, _) => vehicle.references()
    :find_set(vehicle, lists, have) | :plan_order(vehicle, lists, have, _) => {
      for_have = have?.references() else []
      Set.of(vehicle.references() + lists.flat_map(list => list.references()) + for_have).keys()
    }
  }
}

pub fn Request.gives_have(self) -> Bool {
  self is :find_set(_, _, some(_)) | :plan_order(_, _, some(_), _)
}

fn Request.goal_and_days(self) -> (Goal, Days?) {
  if self is :plan_order(_, _, _, within_days) { (:plan, within_days) } else { (:set, 0) }
}

fn Input.references(self) -> List<Size> {
  match self {
    :given(_) => []
    :answer_of(call) => [call]
  }
}

// `answers` has to hold the answer of each call in `request.references()`.
pub fn answer(
  catalog: Catalog,
  request: Request,
  answers: Answers,
  attempt: Attempt = :first,
) -> Answer fails Failure {
  // A VIN is answered just when it's listed, and with its own vehicle.
  claim if request is :identify_vehicle(vin) {
    match catalog.listing.vehicles.get(vin) {
      some(vehicle) => succeeds and result == :vehicle(vehicle)
      none => fails
    }
  }

  // A repair is answered just when a version of it fits the vehicle, and with that version's parts.
  claim if request is :list_parts(input, repair) {
    match vehicle_named(input, answers) {
      some(vehicle) if catalog.listing.has_repair(repair, vehicle) => {
        succeeds and result is :parts(parts) and catalog.listing.calls_for(repair, vehicle, parts)
      }
      else => fails
    }
  }

  // A set is for the vehicle that the call names, and covers all of the lists that it names.
  claim if succeeds and request is :find_set(input, lists, _) {
    result is :set(set, _)
      and vehicle_named(input, answers) is some(vehicle)
      and set.is_for_sale(catalog.listing, vehicle, within_days: 0)
      and every swap in set.swaps { catalog.listing.allows(swap.substitution) }
      and every list in lists { list_named(list, answers) is not none }
      and every number: PartNumber {
        set.supplied(catalog.listing, number) >= asked_for(lists, answers, number)
      }
  }

  // So is a plan, and all of it can be pulled or ordered in time.
  claim if succeeds and request is :plan_order(input, lists, _, within_days) {
    result is :plan(plan, _)
      and vehicle_named(input, answers) is some(vehicle)
      and plan.is_for_sale(catalog.listing, vehicle, within_days else max_days)
      and plan.ready_in_days() <= (within_days else max_days)
      and every swap in plan.swaps { catalog.listing.allows(swap.substitution) }
      and every list in lists { list_named(list, answers) is not none }
      and every number: PartNumber {
        plan.supplied(catalog.listing, number) >= asked_for(lists, answers, number)
      }
  }

  // An old kit is never opened to make up a number that replaced it.
  claim if succeeds
      and request is :find_set(_, lists, _) | :plan_order(_, lists, _, _)
      and result is :set(set, _) | :plan(set, _) {
    every number: PartNumber {
      not set.may_go_backward(catalog.listing, number, asked_for(lists, answers, number) > 0)
    }
  }

  // A call that asks only for newer numbers never gets the old one, whole or opened.
  claim if succeeds
      and request is :find_set(_, lists, _) | :plan_order(_, lists, _, _)
      and result is :set(set, _) | :plan(set, _) {
    every pick in set.picks {
      any number: PartNumber {
        asked_for(lists, answers, number) > 0
          and not pick.item.is_replaced_by(catalog.listing, number)
      }
    }
  }

  // The customer gets credit for what the call names as `have`, and for no more.
  claim if succeeds
      and request is :find_set(_, _, have) | :plan_order(_, _, have, _)
      and result is :set(set, _) | :plan(set, _) {
    have_named(have, answers) is some(brought) and set.is_fair(catalog.listing, brought)
  }

  // The search is for those quantities and no more, with all of `have`.
  claim before look_up(lookup, _, _) {
    request is :find_set(_, lists, have) | :plan_order(_, lists, have, _)
      and have_named(have, answers) == lookup.have
      and every number: PartNumber {
        (lookup.needs.get(number) else 0) == asked_for(lists, answers, number)
      }
  }

  match request {
    :identify_vehicle(vin) => :vehicle(identify_vehicle(catalog, vin))
    :list_parts(vehicle, repair) =>
      :parts(list_parts(catalog, vehicle_from(vehicle, answers), repair))
    :find_set(vehicle_input, lists, have_input)
        | :plan_order(vehicle_input, lists, have_input, _) => {
      run_search(() => {
        vehicle = vehicle_from(vehicle_input, answers)
        (needs, have) = (add_up(lists, answers), have_from(have_input, answers))
        (goal, within_days) = request.goal_and_days()
        look_up(Lookup { catalog, vehicle, needs, have, within_days }, goal, attempt.limits)
      })
    }
    :malformed(failure) => fail failure
  }
}

fn run_search(work: pure fn() -> Answer fails Failure) -> Answer {
  if listener.is_stopping() {
    fail Failure { code: :busy, message: "the server is shutting down, so try again" }
  }

  tasks.limit_waits(search_timeout, () => cores.compute(work))
    else fail Failure { code: :busy, message: "too many searches are waiting, so try again" }
}

spec fn vehicle_named(input: Input<Vehicle>, answers: Answers) -> Vehicle? {
  match input {
    :given(vehicle) => vehicle
    :answer_of(call) => if answers.get(call) is some(:vehicle(vehicle)) { vehicle } else { none }
  }
}

fn vehicle_from(input: Input<Vehicle>, answers: Answers) -> Vehicle {
  match input {
    :given(vehicle) => vehicle
    :answer_of(call) => {
      :vehicle(vehicle) = answers[call]
        else fail Failure { code: :bad_reference, message: "that answer isn't a vehicle" }
      vehicle
    }
  }
}

spec fn list_named(input: Input<PartList>, answers: Answers) -> PartList? {
  match input {
    :given(parts) => parts
    :answer_of(call) => if answers.get(call) is some(:parts(parts)) { parts } else { none }
  }
}

fn parts_from(input: Input<PartList>, answers: Answers) -> PartList {
  match input {
    :given(parts) => parts
    :answer_of(call) => {
      :parts(parts) = answers[call]
        else fail Failure { code: :bad_reference, message: "that answer isn't a list of parts" }
      parts
    }
  }
}

spec fn have_named(input: Input<PartList>?, answers: Answers) -> PartList? {
  if input is some(list) { list_named(list, answers) } else { PartList() }
}

fn have_from(input: Input<PartList>?, answers: Answers) -> PartList {
  if input is some(list) { parts_from(list, answers) } else { PartList() }
}

spec fn asked_for(lists: [Input<PartList>], answers: Answers, number: PartNumber) -> Int {
  lists.sum(list => list_named(list, answers)?.get(number) else 0)
}

fn add_up(lists: [Input<PartList>], answers: Answers) -> PartList {
  claim if succeeds {
    every number: PartNumber {
      (result.get(number) else 0) == asked_for(lists, answers, number)
    }
  }

  claim if succeeds {
    every list in lists { list_named(list, answers) is not none }
  }

  var total = PartList()
  for list in lists { add_to(edit total, parts_from(list, answers)) }

  total
}

fn add_to(edit total: PartList, list: PartList) {
  claim if succeeds {
    every number: PartNumber {
      (total.get(number) else 0) == ((old total).get(number) else 0) + (list.get(number) else 0)
    }
  }

  for number, quantity in list {
    total[number] = Quantity.of(quantity + (total.get(number) else 0)) else fail Failure {
      code: :bad_call,
      message: "the lists add up to too many",
      parts: [number],
    }
  }
}

fn identify_vehicle(catalog: Catalog, vin: Str) -> Vehicle {
  catalog.listing.vehicles.get(vin)
    else fail Failure { code: :unknown_vehicle, message: "no vehicle has the VIN {vin}" }
}

fn list_parts(catalog: Catalog, vehicle: Vehicle, repair: Str) -> PartList {
  versions = catalog.listing.repairs.get(repair)
    else fail Failure { code: :unknown_repair, message: "there is no repair named {repair}" }
  version = versions.first_where(version => vehicle.matches(version.fits))
    else fail Failure { code: :repair_does_not_apply, message: "{repair} isn't for this vehicle" }
  version.parts
}

fn check_known(lookup: Lookup) {
  Lookup { catalog, needs, have, .. } = lookup
  numbers = needs.keys() + have.keys().filter(number => not needs.has(number))
  unknown = numbers.filter(number => not catalog.listing.parts.has(number))
  if not unknown.is_empty() {
    fail Failure { code: :unknown_part, message: "these aren't in the catalog", parts: unknown }
  }
}

// Answers `find_set` and `plan_order`.
pub fn look_up(lookup: Lookup, goal: Goal, limits: StepLimits) -> Answer fails Failure {
  check_known(lookup)
  var effort = Effort(limits.search)
  found = search.best_answer(lookup, edit effort, limits.spare) catch TooComplex(_) {
    // A number that's short by itself still shows that there's no answer.
    blamed = blame.find(lookup, goal, unused_steps: 0, limits.spare)
    fail if blamed.is_any_short { shortage(goal, blamed) } else { too_complex }
  }

  set = found else fail shortage(goal, blame.find(lookup, goal, effort.steps_left, limits.spare))
  match goal {
    :set => :set(set, is_cheapest: not effort.was_cut_short)
    :plan => :plan(set, is_best: not effort.was_cut_short)
  }
}

fn shortage(goal: Goal, blamed: Blame) -> Failure {
  Blame { parts, reasons, is_whole, .. } = blamed
  code: Code = if goal is :set { :no_complete_set } else { :no_plan }
  Failure { code, message: shortage_message(is_whole, parts.is_empty(), goal), parts, reasons }
}

table shortage_message(is_whole: Bool, blames_none: Bool, goal: Goal) -> Str {
  false | _     | _     => "other parts may be short as well"
  true  | true  | _     => "each part can be had alone, but not all of them together"
  true  | false | :set  => "the shelf has too little that fits for these"
  true  | false | :plan => "too little that fits can be pulled or ordered in time for these"
}
