import sim
import ./calls { Input }
import ./listing { PartList }
import ./shop { car }
import ./vehicle { Vehicle }

type Behavior = quick | slow | failing | slowly_failing | panicking | greedy | greedy_at_first

// The name of the vehicle's engine says how the call behaves.
fn call_that(behavior: Behavior, used_calls: [Size]) -> Call {
  vehicle = Vehicle { ..car, engine: behavior.name }
  lists = used_calls.map(call => Input<PartList>.answer_of(call))
  Call { id: behavior.name, request: :find_set(:given(vehicle), lists, none) }
}

fn hold_memory(bytes: Size) {
  blocks = List.filled_by(bytes >> 20, _ => List.filled(1 << 20, u8(1)))
  expect blocks.sum(block => block.size) == bytes
}

fn behave(request: Request, answers: Answers, attempt: Attempt) -> Answer fails Failure {
  expect answers.keys() == request.references()
  :find_set(:given(Vehicle { engine: name, .. }), _, _) = request else panic("not from call_that")
  if name.starts_with("slow") { _ = tasks.sleep(1s) }
  if name == "panicking" { panic("a bug in one call") }
  if name == "greedy" or (name == "greedy_at_first" and attempt is :first) {
    hold_memory(800 << 20)
  }

  if name.ends_with("failing") { fail Failure { code: :unknown_vehicle, message: "" } }
  :parts(PartList())
}

// Returns each reply's call and code, in the order that they were sent.
fn replies(take calls: List<Call>) -> List<(Int, Text)> {
  var sent = List<(Int, Text)>()
  Batch { id: "b", calls }.run(behave, (call, outcome) => {
    sent.push((call, if outcome is :failed(failure) { failure.code.name } else { "ok" }))
  })

  sent
}

test "a slow call holds up only the calls that need it" {
  sent = replies([
    call_that(:slow, []),
    call_that(:quick, [0]),
    call_that(:quick, []),
    call_that(:quick, [2]),
  ])
  expect sent == [(2, "ok"), (3, "ok"), (0, "ok"), (1, "ok")]
}

test "a batch runs four calls at a time" {
  start = Clock.monotonic()
  expect replies(List.filled(9, call_that(:slow, []))).size == 9
  expect (Clock.monotonic() - start).seconds() == 3
}

test "a panic in a call fails only the calls that need it" {
  sim.allow_panics(1)
  sent = replies([call_that(:panicking, []), call_that(:quick, [0]), call_that(:slow, [])])
  expect sent == [(0, "stopped"), (1, "dependency_failed"), (2, "ok")]
}

test "a call that takes too much memory fails only the calls that need it" {
  sim.allow_panics(2)
  sent = replies([call_that(:greedy, []), call_that(:quick, [0]), call_that(:slow, [])])
  expect sent == [(0, "stopped"), (1, "dependency_failed"), (2, "ok")]
}

test "a call that fits in its memory on the second attempt gets that answer, once" {
  sim.allow_panics(1)
  expect replies([call_that(:greedy_at_first, []), call_that(:quick, [0])])
    == [(0, "ok"), (1, "ok")]
}

data Planned { is_slow: Bool, is_failing: Bool, used_calls: List<u8> } where used_calls.size <= 3
type Plans = List<Planned> where it.size <= 8

test "in any order, each call gets the one reply that running them in turn would give" (
  plans: Plans,
) {
  var calls = List<Call>(), expected = List<(Int, Text)>()
  for index, plan in plans {
    used_calls = if index > 0 { plan.used_calls.map(call => Size(Int(call) % index)) } else { [] }
    behavior: Behavior = match (plan.is_slow, plan.is_failing) {
      (false, false) => :quick
      (true, false) => :slow
      (false, true) => :failing
      (true, true) => :slowly_failing
    }

    calls.push(call_that(behavior, used_calls))
    if used_calls.any(call => expected[call].1 != "ok") {
      expected.push((index, "dependency_failed"))
    } else {
      expected.push((index, if plan.is_failing { "unknown_vehicle" } else { "ok" }))
    }
  }

  expect simulate(only: [], () => replies(calls)).sorted() == expected
}
