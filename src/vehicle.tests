fn vehicle(engine: Str, built: Str) -> Vehicle {
  Vehicle { engine, built: Date.read(built) else panic("not a date") }
}

fn fitment(text: Str) -> Fitment { json.decode_strict<Fitment>(text) }

test "a fitment includes its first and last days, and only its engine" {
  fitments = [fitment(`{"engine":"V6","from":"2003-07-01","to":"2005-08-31"}`)]
  expect vehicle("V6", each("2003-07-01", "2004-12-31", "2005-08-31")).matches(fitments)
  expect not vehicle("V6", each("2003-06-30", "2005-09-01", "9999-12-31")).matches(fitments)
  expect not vehicle(each("L4", "*", ""), "2004-01-01").matches(fitments)
}

test "a star fits every engine, and no fitments fit none" {
  expect vehicle("L4", each("1901-01-01", "9999-12-31")).matches([fitment(`{"engine":"*"}`)])
  expect not vehicle("L4", "2004-01-01").matches([])
}

test "fitments overlap if they share an engine and a day" {
  early = fitment(`{"engine":"V6","to":"2005-08-31"}`)
  expect early.overlaps(fitment(`{"engine":"*","from":"2005-08-31"}`))
  expect not early.overlaps(fitment(each(`{"engine":"V6","from":"2005-09-01"}`, `{"engine":"L4"}`)))
}

expect fitment(`{"engine":"V6","from":"2005-01-02","to":"2005-01-01"}`) fails json.Error { .. }
