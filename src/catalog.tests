import json

fn catalog_of(text: Str) -> Catalog { Catalog(json.decode_strict<Listing>(text)) }

test "a repair can't have two versions for one vehicle" {
  text = `{"parts":{"A":{"name":"plug"}},"repairs":{"tune-up":[`
    + `{"fits":[{"engine":"V6","to":"2005-08-31"}],"parts":{"A":6}},`
    + `{"fits":[{"engine":"L4"},{"engine":"V6","from":"2005-09-01"}],"parts":{"A":4}}]}}`
  expect catalog_of(text).listing.repairs.has("tune-up")
  expect catalog_of(text.replace("09-01", "08-31")) fails :ambiguous_repair("tune-up")
}

// A catalog of the parts A, B and C, each with the given fields.
fn parts(a: Str, b: Str = `"fits":[]`, c: Str = `"fits":[]`) -> Catalog {
  entries = [("A", a), ("B", b), ("C", c)].map(
    ((number, fields)) => `"` + number + `":{"name":"part",` + fields + "}"
  )
  catalog_of(`{"parts":{` + entries.join(",") + "}}")
}

fn leads_to(catalog: Catalog, number: PartNumber) -> List<PartNumber> {
  catalog.substitutions(number).flat_map(substitution => substitution.by.keys())
}

test "a replacement goes one way, and an interchange goes both" {
  catalog = parts(`"replaced_by":[{"B":1}]`, `"interchanges_with":["C"]`)
  expect leads_to(catalog, "A") == ["B"]
  expect leads_to(catalog, "B") == ["C"]
  expect leads_to(catalog, "C") == ["B"]
}

test "a kit leads to its contents, and is found from each of them" {
  catalog = parts(`"contains":{"B":1,"C":2}`)
  expect leads_to(catalog, "A") == ["B", "C"]
  expect catalog.kits_with("C") == ["A"] and catalog.kits_with("A") == []
}

test "a one-way replacement can't lead back to the old number by any route" {
  way_back = each(`"replaced_by":[{"A":1}]`, `"interchanges_with":["A"]`, `"contains":{"A":1}`)
  expect parts(`"replaced_by":[{"B":1}]`, `"interchanges_with":["C"]`, way_back) fails :circular(
    "A"
  )
  expect parts(`"replaced_by":[{"A":1}]`) fails :circular("A")
}

test "every number that's mentioned has to be a part" {
  mention = each(`"replaced_by":[{"Z":1}]`, `"interchanges_with":["Z"]`, `"contains":{"Z":1}`)
  expect parts(mention) fails :unknown_part("A", "Z")
  expect catalog_of(`{"repairs":{"job":[{"fits":[],"parts":{"Z":1}}]}}`) fails :unknown_part(
    "job",
    "Z",
  )
}

expect parts(`"replaced_by":[{}]`) fails :empty_replacement("A")
expect parts(`"contains":{"B":1}`, `"contains":{"C":1}`) fails :nested_kit("A")
expect parts(`"stock":{"on_hand":-1,"price":1.00}`) fails json.Error { .. }
expect parts(`"stock":{"on_hand":1,"price":-1.00}`) fails json.Error { .. }

test "a part needn't be stocked to be ordered, and comes singly unless it has a pack" {
  (terms, pack) =
    each((`{"price":0,"days":1}`, 1), (`{"price":1000000,"days":365,"pack":9999}`, 9999))
  expect parts(`"order":` + terms).listing.parts["A"].order?.pack == pack
}
