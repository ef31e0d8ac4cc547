import time { Date }
import ./listing { Listing }
import ./shop { list, stocked }

test "a search that runs out of steps doesn't say that the shelf is short" {
  var listing = Listing {}
  listing.parts["A"] = stocked(1, 100)
  vehicle = Vehicle { engine: "V6", built: Date { year: 2004, month: 2, day: 16 } }
  expect find_set(Catalog(listing), vehicle, list("A"), max_steps: 100).total() == 1
  expect find_set(Catalog(listing), vehicle, list("A"), max_steps: 2) fails Failure {
    code: :too_complex,
    ..,
  }
}
