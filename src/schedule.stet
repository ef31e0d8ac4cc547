// Decides when each call of a batch runs, and which calls fail along with another. Calls are known
// by their positions in the batch.

// A call is `failed` if it ran and failed, and `skipped` if it lost an answer that it needed.
pub type Status = waiting | running | answered | failed | skipped

pub type Step = run(call: Size) | skip(call: Size, failed_call: Size)

pub type Schedule {
  pub readonly needs: List<List<Size>>,  // for each call, the calls whose answers it uses
  pub readonly statuses: List<Status>,
}
  claim @statuses.size == @needs.size
  claim every call, needs in @needs {
    every need in needs { need < call }
  }
  // A call is skipped only if one that it needed has failed.
  claim every call, needs in @needs {
    if @statuses[call] is :skipped {
      any need in needs { @statuses[need] is :failed | :skipped }
    }
  }
  // A call runs only once it has every answer that it needs.
  claim every call, needs in @needs {
    if @statuses[call] is :running | :answered | :failed {
      every need in needs { @statuses[need] is :answered }
    }
  }

pub fn Schedule.new(take needs: List<List<Size>>) -> Schedule {
  require every call, earlier in needs {
    every need in earlier { need < call }
  }

  claim result.needs == needs and every status in result.statuses { status is :waiting }

  Schedule { statuses: List.filled(needs.size, Status.waiting), needs }
}

// Takes a call whose turn has come. Returns none if the rest have to wait for running calls.
pub fn Schedule.next(edit self) -> Step? {
  claim @needs == old @needs

  // No call has a second turn.
  claim match result {
    some(:run(call)) => {
      (old @statuses)[call] is :waiting
        and @statuses == (old @statuses).with_item_at(call, :running)
    }
    some(:skip(call, _)) => {
      (old @statuses)[call] is :waiting
        and @statuses == (old @statuses).with_item_at(call, :skipped)
    }
    none => @statuses == old @statuses
  }

  claim if result is some(:skip(call, failed_call)) {
    @needs[call].has(failed_call) and @statuses[failed_call] is :failed | :skipped
  }

  // A call waits only for calls that it needs, and never forever.
  claim if result is none {
    every call, needs in @needs {
      if @statuses[call] is :waiting {
        any need in needs { @statuses[need] is :waiting | :running }
      }
    }
  }

  claim if result is none and @statuses.has(:waiting) { @statuses.has(:running) }

  for call, needs in @needs {
    if @statuses[call] is not :waiting { continue }

    if needs.first_where(need => @statuses[need] is :failed | :skipped) is some(failed_call) {
      @statuses[call] = :skipped
      return :skip(call, failed_call)
    }

    if needs.all(need => @statuses[need] is :answered) {
      @statuses[call] = :running
      return :run(call)
    }
  }

  // The first waiting call can't be waiting for another that waits.
  prove if @statuses.find(:waiting) is some(first) {
    any need in @needs[first] { @statuses[need] is :running }
  }

  none
}

pub fn Schedule.finish(edit self, call: Size, is_answered: Bool) {
  require @statuses.get(call) is some(:running)
  claim @needs == old @needs
  claim @statuses
    == (old @statuses).with_item_at(call, if is_answered { :answered } else { :failed })

  @statuses[call] = if is_answered { :answered } else { :failed }
}

pub fn Schedule.has_running_calls(self) -> Bool { @statuses.has(:running) }
