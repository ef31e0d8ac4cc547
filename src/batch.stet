// Runs the calls of a batch side by side, each once it has the answers that it needs.
import queue
import tasks
import server/listener
import ./calls { Answer, Answers, Failure, Outcome, Request }
import ./schedule { Schedule }

// With only a few calls running for each batch, a large batch can't crowd other terminals out.
const max_running_calls = 4
const call_limits = tasks.Limits { memory: 256 << 20 }

pub data Batch { id: Text, calls: List<Call> }
pub data Call { id: Text, request: Request }

data Job { call: Size, answers: Answers }
data Finished { call: Size, outcome: Outcome }

shared port FinishedCalls = queue.Queue<Finished> { handle }

fn finished(take request: queue.Request<Finished>) -> queue.Response<Finished> {
  FinishedCalls.handle(request)
}

// Gets each call's outcome from `answer`, and passes it to `reply` as soon as it's known.
pub fn Batch.run(
  self,
  answer: concurrent fn(Request, Answers) -> Answer fails Failure,
  reply: fn(Size, Outcome) fails listener.EndReason,
) fails listener.EndReason {
  room = @calls.size + 1  // Neither queue ever fills, so the workers and this task can't deadlock.
  with FinishedCalls = queue.Queue<Finished>.new(room) {
    queue.Queue<Job>.new(room).feed_workers(
      max_tasks: max_running_calls,
      start => @direct(job => start(job), () => queue.pop(finished), reply),
      job => {
        outcome = outcome_of(() => answer(@calls[job.call].request, job.answers))

        // This is refused only if the batch was canceled, and then nobody is listening.
        _ = queue.put(finished, Finished { call: job.call, outcome })
      },
    ) catch queue.Unfinished(_) {
      fail listener.EndReason.aborted
    }
  }
}

fn Batch.direct(
  self,
  start: fn(take Job) -> Bool,
  next_finished: fn() -> tasks.Next<Finished>,
  reply: fn(Size, Outcome) fails listener.EndReason,
) {
  var plan = Schedule(@calls.map(call => call.request.references())), answers = Answers()
  loop {
    match plan.next() {
      some(:run(call)) => {
        needed = Map.of(plan.needs[call], need => (need, answers[need]))
        if not start(Job { call, answers: needed }) { fail listener.EndReason.aborted }
      }
      some(:skip(call, failed_call)) => {
        message = "it needs the answer of {@calls[failed_call].id}, which failed"
        reply(call, :failed(Failure { code: :dependency_failed, message }))
      }
      none => {
        if not plan.has_running_calls() { return }
        :ok(Finished { call, outcome }) = next_finished() else fail listener.EndReason.aborted
        plan.finish(call, is_answered: outcome is :answered(_))
        if outcome is :answered(answer) { answers[call] = answer }
        reply(call, outcome)
      }
    }
  }
}

// Even a panic or an exceeded limit fails only this call.
fn outcome_of(answer: concurrent fn() -> Answer fails Failure) -> Outcome {
  Outcome.answered(tasks.isolated(limits: call_limits, answer)) catch error {
    match error {
      Failure(failure) => :failed(failure)
      tasks.StopReport(report) => {
        :failed(Failure { code: :stopped, message: "the call was stopped: {report.reason}" })
      }
    }
  }
}
