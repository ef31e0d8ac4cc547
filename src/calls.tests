import time { Date }
import ./listing { Listing }
import ./shop { list, stocked }

test "with fewer steps a search settles for a dearer set and says so, and then gives up" {
  var listing = Listing {}
  listing.parts["PLUG"] = stocked(9, 300)
  listing.parts["PACK"] = stocked(9, 800, "PLUG*4")
  plugs = Catalog(listing)
  vehicle = Vehicle { engine: "V6", built: Date { year: 2004, month: 2, day: 16 } }

  var outcomes = List<Text>()
  for max_steps in reverse 0..200 {
    found = find_set(plugs, vehicle, list("PLUG*7"), max_steps) catch failure {
      outcomes.push(failure.code.name)
      continue
    }

    :set(set, is_cheapest) = found else panic("not a set")
    outcomes.push("{set.total()} {is_cheapest}")
  }

  outcomes.dedup()
  expect outcomes == ["16.00 true", "17.00 false", "too_complex"]
}

test "a call needs each answer once, however often it refers to it" {
  lists = List<Input<PartList>>.filled(50_000, :answer_of(1))
  expect Request.find_set(:answer_of(0), lists).references() == [0, 1]
}
