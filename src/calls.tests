import ./shop { car, list, stocked }

test "a search whose time is up is busy, and doesn't pass for a shortage" {
  catalog = shop.catalog([("PLUG", stocked(9, 300))])
  request = Request.find_set(:given(car), [:given(list("PLUG"))], none)
  expect tasks.limit_waits(0s, () => answer(catalog, request, Answers())) fails Failure {
    code: :busy,
    ..,
  }

  expect answer(catalog, request, Answers()) is :set(_, true)
}

test "a call needs each answer once, however often it refers to it" {
  lists = List<Input<PartList>>.filled(50_000, :answer_of(1))
  expect Request.find_set(:answer_of(0), lists, none).references() == [0, 1]
  expect Request.find_set(:answer_of(0), lists, some(:answer_of(1))).references() == [0, 1]
}
