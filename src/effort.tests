// Takes `steps` from a share of 10, and finds "set".
fn borrow(edit effort: Effort, steps: Int, settles: Bool = false) -> Ending<Text> {
  effort.lend<Text>(Effort(10), share => {
    share.spend(4)
    share.spend(steps - 4)
    share.was_cut_short = settles
    "set"
  })
}

test "a lender pays for the steps that were taken, however the work ends" {
  var effort = Effort(100)
  expect borrow(edit effort, 10) == :finished("set") and effort.steps_left == 90
  expect borrow(edit effort, 5, settles: true) == :cut_short("set") and effort.steps_left == 85
  expect borrow(edit effort, 11) == :gave_up and effort.steps_left == 81
  expect not effort.was_cut_short
}

test "freeing since a mark makes room again, and keeps what was held before it" {
  var effort = Effort(0)
  effort.hold(1)
  mark = effort.mark()
  effort.hold(max_cells - 1)
  expect effort.check_room(1) fails TooComplex {}

  effort.free_since(mark)
  expect effort.check_room(max_cells - 1) succeeds
  expect effort.check_room(max_cells) fails TooComplex {}
}
