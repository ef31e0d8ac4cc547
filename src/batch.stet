// Runs the calls of a batch side by side, each once it has the answers that it needs.
import queue
import tasks
import server/listener
import ./calls { Answer, Answers, Attempt, Failure, Outcome, Request }
import ./schedule { Schedule }

// With only a few calls running for each batch, a large batch can't crowd other terminals out.
const max_running_calls = 4
const call_limits = tasks.Limits { memory: 256 << 20 }

pub data Batch { id: Text, calls: List<Call> }
pub data Call { id: Text, request: Request }

// A call that has all the answers that it needs.
data ReadyCall { call: Size, answers: Answers }
data Finished { call: Size, outcome: Outcome }

shared port FinishedCalls = queue.Queue<Finished> { handle }

fn finished(take request: queue.Request<Finished>) -> queue.Response<Finished> {
  FinishedCalls.handle(request)
}

// Gets each call's outcome from `answer`, and passes it to `reply` as soon as it's known. A call
// that runs out of memory gets a second try.
pub fn Batch.run(
  self,
  answer: concurrent fn(Request, Answers, Attempt) -> Answer fails Failure,
  reply: fn(Size, Outcome) fails listener.EndReason,
) fails listener.EndReason {
  room = @calls.size + 1  // Neither queue ever fills, so the workers and this task can't deadlock.
  with FinishedCalls = queue.Queue<Finished>.new(room) {
    queue.Queue<ReadyCall>.new(room).feed_workers(
      max_tasks: max_running_calls,
      start => @direct(ready => start(ready), () => queue.pop(finished), reply),
      ready => {
        outcome = outcome_of(attempt => answer(@calls[ready.call].request, ready.answers, attempt))

        // This is refused only if the batch was canceled, and then nobody is listening.
        _ = queue.put(finished, Finished { call: ready.call, outcome })
      },
    ) catch queue.Unfinished(_) {
      fail listener.EndReason.aborted
    }
  }
}

fn Batch.direct(
  self,
  start: fn(take ReadyCall) -> Bool,
  next_finished: fn() -> tasks.Next<Finished>,
  reply: fn(Size, Outcome) fails listener.EndReason,
) {
  // Every call gets exactly one reply.
  claim before send_reply(call, _, _) { send_reply(call) never called }
  claim if succeeds {
    every call in 0..@calls.size { send_reply(call) called }
  }

  // A call starts with the very answers that were sent for the calls that it refers to.
  claim before start_call(ready, _) {
    every need: Size {
      if @calls[ready.call].request.refers_to(need) {
        ready.answers.get(need) is some(answer) and was_answered(need, answer)
      }
    }
  }

  // A call's reply is its own outcome, unless a call that it refers to has failed.
  claim before send_reply(call, outcome, _) {
    (last wait_for_call returned done and done.call == call and identical(done.outcome, outcome))
      or (outcome is :failed(Failure { code: :dependency_failed, .. })
        and any need: Size { @calls[call].request.refers_to(need) and was_failed(need) })
  }

  var schedule = Schedule(@calls.map(call => call.request.references())), answers = Answers()
  loop {
    invariant schedule.needs.size == @calls.size
    invariant every call, needs in schedule.needs {
      every need: Size { needs.has(need) == @calls[call].request.refers_to(need) }
    }

    invariant every call, status in schedule.statuses {
      (send_reply(call) called) == (status is :answered | :failed | :skipped)
    }

    invariant every call, status in schedule.statuses {
      if status is :failed | :skipped { was_failed(call) }
    }

    invariant every call, answer in answers { was_answered(call, answer) }

    match schedule.next() {
      some(:run(call)) => {
        needed = Map.of(schedule.needs[call], need => (need, answers[need]))
        start_call(ReadyCall { call, answers: needed }, start)
      }
      some(:skip(call, failed_call)) => {
        message = "it needs the answer of {@calls[failed_call].id}, which failed"
        send_reply(call, :failed(Failure { code: :dependency_failed, message }), reply)
      }
      none => {
        if not schedule.has_running_calls() { return }
        Finished { call, outcome } = wait_for_call(next_finished)
        schedule.finish(call, is_answered: outcome is :answered(_))
        if outcome is :answered(answer) { answers[call] = answer }
        send_reply(call, outcome, reply)
      }
    }
  }
}

// `direct` uses its callbacks only through these three, so that its claims can name their calls.
fn start_call(take ready: ReadyCall, start: fn(take ReadyCall) -> Bool) {
  if not start(ready) { fail listener.EndReason.aborted }
}

fn wait_for_call(next_finished: fn() -> tasks.Next<Finished>) -> Finished {
  :ok(done) = next_finished() else fail listener.EndReason.aborted
  done
}

fn send_reply(call: Size, outcome: Outcome, reply: fn(Size, Outcome) fails listener.EndReason) {
  reply(call, outcome)
}

spec fn was_answered(call: Int, answer: Answer) -> Bool {
  any send_reply(replied, outcome, _) returned _ {
    replied == call and outcome is :answered(sent) and identical(sent, answer)
  }
}

spec fn was_failed(call: Int) -> Bool {
  any send_reply(replied, outcome, _) returned _ { replied == call and outcome is :failed(_) }
}

// Even a panic or an exceeded limit fails only this call.
fn outcome_of(answer: concurrent fn(Attempt) -> Answer fails Failure) -> Outcome {
  var attempt = Attempt.first
  loop {
    return Outcome.answered(
      tasks.isolated(limits: call_limits, () => answer(attempt))
    ) catch error {
      match error {
        Failure(failure) => :failed(failure)
        tasks.StopReport(report) if report.reason is :memory and attempt is :first => {
          attempt = :in_less_memory
          continue
        }
        tasks.StopReport(report) => {
          :failed(Failure { code: :stopped, message: "the call was stopped: {report.reason}" })
        }
      }
    }
  }
}
