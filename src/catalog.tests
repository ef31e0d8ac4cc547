import json

fn catalog_of(text: Str) -> Catalog { Catalog(json.decode_strict<Listing>(text)) }

test "a repair can't have two versions for one vehicle" {
  text = `{"repairs":{"tune-up":[`
    + `{"fits":[{"engine":"V6","to":"2005-08-31"}],"parts":{"A":6}},`
    + `{"fits":[{"engine":"L4"},{"engine":"V6","from":"2005-09-01"}],"parts":{"A":4}}]}}`
  expect catalog_of(text).listing.repairs.has("tune-up")
  expect catalog_of(text.replace("09-01", "08-31")) fails :ambiguous_repair("tune-up")
}
