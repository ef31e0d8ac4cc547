// These tests run the real main on a simulated network, with the sample catalog.
import json
import server/scenarios { checkpoint, reload_config, send_sigterm, wait, write_bytes, write_file }
import ./protocol

const sample: [u8] = embed "../sample/catalog.json"
const early_vin = "1RT0EARLY4K000001"
const later_vin = "1RT0LATER5K000002"
const scout_vin = "1RT0SMALL5K000003"
const early_car = `{"engine":"V6-3.8","built":"2004-02-16"}`
const small_car = `{"engine":"L4-2.2","built":"2005-03-10"}`

fn with_server(scenario: fn()) { with_program(main, scenario) }

fn with_room_for_two(scenario: fn()) {
  with_program(() => {
    serve(listener.Options { ..talk.options, max_connections: 2 })
    0
  }, scenario)
}

fn with_program(program: concurrent fn() -> u8, scenario: fn()) {
  scenarios.run(
    program,
    settings: ["--listen", "127.0.0.1:8090", "--catalog", "catalog.json"],
    files: [("catalog.json", sample)],
    scenario,
  )
}

fn call(id: Str, method: Str, args: Str) -> Text {
  json.object().text("id", id).text("method", method).raw("args", args).finish()
}

fn identify(id: Str, vin: Str) -> Text {
  call(id, "identify_vehicle", json.object().text("vin", vin).finish())
}

fn list_parts(id: Str, vehicle: Str, repair: Str) -> Text {
  call(id, "list_parts", json.object().raw("vehicle", vehicle).text("repair", repair).finish())
}

type Method = find_set | plan_order

// The arguments are JSON, so that they can be wrong. An empty one is left out.
fn search(
  id: Str,
  method: Method,
  vehicle: Str,
  lists: Str,
  have: Str = "",
  within_days: Str = "",
) -> Text {
  var args = json.object().raw("vehicle", vehicle).raw("parts", lists)
  if not have.is_empty() { args = args.raw("have", have) }
  if not within_days.is_empty() { args = args.raw("within_days", within_days) }
  call(id, method.name, args.finish())
}

// Their replies fill the connection, so a batch stalls until the terminal reads them.
fn calls_with_long_replies() -> List<Text> {
  List.filled_by(8, index => identify("typo {index}", "x".repeat(30_000)))
}

fn batch_line(id: Str, calls: [Text]) -> Text {
  json.object().text("batch", id).raw("calls", "[{calls.join(",")}]").finish() + "\n"
}

// Sends text on the named connection, and returns the lines that come back.
fn send(connection: Str, text: Str) -> List<Text> {
  lines_in(write_bytes(connection, text, 1s).bytes())
}

fn lines_in(bytes: [u8]) -> List<Text> { bytes.utf8_lossy().lines().map(line => copy line) }

// Sends a batch, and returns "ID ok" or "ID CODE" for each reply, in the order of their ids.
fn outcomes(calls: [Text]) -> List<Text> { outcomes_in(send("terminal", batch_line("b", calls))) }

fn outcomes_in(take lines: List<Text>) -> List<Text> {
  expect lines.pop() == `{"batch":"b","done":true}`
  lines
    .map(line => {
      reply = json.parse(line)
      "{reply.at("id").text()} {reply.at("error").at("code").opt_text() else "ok"}"
    })
    .sorted()
}

// Returns the result or the error of the call with this id.
fn reply_to(lines: [Text], id: Str) -> Text {
  line = lines.first_where(line => json.parse(line).at("id").as_text() == id) else panic("no reply")
  reply = json.parse(line)
  (reply.root().get("result") else reply.at("error")).json()
}

// Identifies the vehicle, lists both repairs, and returns the result or the error of a search.
fn ask(
  method: Method,
  vin: Str,
  lists: Str,
  have: Str = "",
  within_days: Str = "",
  connection: Str = "terminal",
) -> Text {
  lines = send(connection, batch_line("b", [
    identify("car", vin),
    list_parts("pump", `"@car"`, "water pump"),
    list_parts("thermostat", `"@car"`, "thermostat"),
    search("search", method, `"@car"`, lists, have, within_days),
  ]))
  reply_to(lines, "search")
}

fn total_of(set: Str) -> Text { json.parse(set).at("total").json() }

// Puts a set or a plan into words. It has to be called the cheapest or the best.
fn in_words(result: Str) -> Text {
  document = json.parse(result)
  is_plan = document.at("is_best").has_value()
  expect document.at(if is_plan { "is_best" } else { "is_cheapest" }).bool()

  names: List<Text> = if is_plan { ["pull", "order"] } else { ["parts"] }
  var words = names.map(name => {
    lines = document.at(name).items().list()
    items = lines.map(line => "{line.at("part").text()}*{line.at("quantity").int()}")
    "{name} [{items.sorted().join(" ")}]"
  })

  words.push(total_of(result))
  if is_plan { words.push("in {document.at("ready_in_days").int()}") }
  if document.root().get("used") is some(used) { words.push("used {used.json()}") }
  words.join(" ")
}

fn blame_in(failure: Str) -> Text {
  error = json.parse(failure)
  "{error.at("code").text()} {(error.root().get("reasons") else error.at("parts")).json()}"
}

test "a VIN identifies a vehicle's engine and build date" with scenarios {
  with_server(() => {
    expect send("a", batch_line("7", [identify("car", early_vin)])) == [
      `{"batch":"7","id":"car","result":`
        + `{"model":"2004 Ridgeway 1500","engine":"V6-3.8","built":"2004-02-16"}}`,
      `{"batch":"7","done":true}`,
    ]
  })
}

test "a repair lists the parts of the version that fits the vehicle" with scenarios {
  with_server(() => {
    expect send("a", batch_line("7", [list_parts("job", small_car, "water pump")]))[0]
      == `{"batch":"7","id":"job","result":{"WP-900":1,"BT-8":4}}`
    expect outcomes([
      list_parts("a", small_car, "thermostat"),
      list_parts("b", small_car, "muffler"),
      list_parts("c", `{"engine":"L4-2.2","built":"2005-02-30"}`, "water pump"),
    ]) == ["a repair_does_not_apply", "b unknown_repair", "c bad_call"]
  })
}

test "an old pump's number leads to a kit with the new pump and its adapter" with scenarios {
  with_server(() => {
    expect ask(:find_set, early_vin, `["@pump"]`)
      == `{"total":78.80,"is_cheapest":true,"parts":[`
        + `{"part":"BT-8","name":"Bolt, M8 x 30","quantity":6,"price":0.80},`
        + `{"part":"KT-1","name":"Water pump kit","quantity":1,"price":74.00,`
        + `"contains":{"WP-400":1,"AD-40":1,"GK-10":1}}],"substitutions":[`
        + `{"part":"WP-100","quantity":1,"reason":"replaced","by":{"WP-200":1}},`
        + `{"part":"WP-200","quantity":1,"reason":"replaced","by":{"WP-300":1}},`
        + `{"part":"WP-300","quantity":1,"reason":"replaced","by":{"WP-400":1,"AD-40":1}}]}`
  })
}

test "several lists are added up and covered together" with scenarios {
  with_server(() => {
    expect total_of(ask(:find_set, early_vin, `["@pump","@thermostat"]`)) == "89.00"
    expect total_of(ask(:find_set, early_vin, `["@pump","@thermostat",{"BT-8":1}]`)) == "89.80"
    expect total_of(ask(:find_set, early_vin, `["@pump","@pump"]`)) == "157.60"
    expect ask(:find_set, early_vin, `[]`)
      == `{"total":0.00,"is_cheapest":true,"parts":[],"substitutions":[]}`
  })
}

test "a search that fails names the parts that are to blame" with scenarios {
  (lists, code, parts) = each(
    (`[{"BT-8":1,"XX-1":1}]`, "unknown_part", `["XX-1"]`),
    (`[{"BT-8":1,"TH-20":6,"WP-900":1}]`, "no_complete_set", `["TH-20","WP-900"]`),
    (`[{"WP-100":4,"WP-400":4}]`, "no_complete_set", ""),
    (`[{"BT-8":9999},{"BT-8":1}]`, "bad_call", `["BT-8"]`),
    (`[{"BT-8":0}]`, "bad_call", ""),
    (`["@car"]`, "bad_reference", ""),
  )
  with_server(() => {
    error = json.parse(ask(:find_set, early_vin, lists))
    expect error.at("code").text() == code
    expect (error.root().get("parts")?.json() else "") == parts
  })
}

test "terminals that use the same ids at once each get their own vehicle's set" with scenarios {
  with_server(() => {
    totals = simulate(only: [], () => tasks.map([early_vin, later_vin], vin => {
      total_of(ask(:find_set, vin, `["@pump"]`, connection: vin))
    }))

    expect totals == ["78.80", "67.05"]
  })
}

test "a call that is wrong or unreadable fails alone" with scenarios {
  with_server(() => {
    expect outcomes([
      identify("a", "no such VIN"),
      call("b", "sell_part", `{}`),
      call("c", "identify_vehicle", `{"vim":"1RT0EARLY4K000001"}`),
      call("d", "identify_vehicle", `{"vin":"x","vin":"1RT0EARLY4K000001"}`),
      `{"id":"e"}`,
      identify("f", early_vin),
    ])
      == ["a unknown_vehicle", "b unknown_method", "c bad_call", "d bad_call", "e bad_call", "f ok"]
    expect outcomes([]) == []
  })
}

test "a vehicle with a field that the server doesn't know is refused, and not taken to fit"
    with scenarios {
  field = each(`"trim":"4WD"`, `"Engine":"L4-2.2"`)
  vehicle = `{"engine":"V6-3.8","built":"2004-02-16",` + field + "}"
  with_server(() => {
    expect outcomes([
      search("a", :find_set, vehicle, `[{"BT-8":1}]`),
      list_parts("b", vehicle, "thermostat"),
      search("c", :find_set, early_car, `[{"BT-8":1}]`),
      identify("d", early_vin),
    ]) == ["a bad_call", "b bad_call", "c ok", "d ok"]
  })
}

test "a call uses an earlier answer, and fails if that call did" with scenarios {
  with_server(() => {
    expect outcomes([
      identify("a", "no such VIN"),
      identify("b", early_vin),
      list_parts("c", `"@a"`, "thermostat"),
      list_parts("d", `"@b"`, "thermostat"),
    ]) == ["a unknown_vehicle", "b ok", "c dependency_failed", "d ok"]
  })
}

test "a call with several references fails if any one of them does, and the others don't"
    with scenarios {
  failing = each("nothing", "car", "first", "second")
  with_server(() => {
    lines = send("a", batch_line("b", [
      identify("car", if failing == "car" { "typo" } else { early_vin }),
      list_parts("first", early_car, if failing == "first" { "typo" } else { "water pump" }),
      list_parts("second", early_car, if failing == "second" { "typo" } else { "thermostat" }),
      search("both", :find_set, `"@car"`, `["@first","@second"]`),
      search("pump", :find_set, early_car, `["@first"]`),
    ]))

    expect lines.size == 6
    for id in ["car", "first", "second"] {
      expect reply_to(lines, id).contains(`"code"`) == (id == failing)
    }

    lost = json.object()
      .text("code", "dependency_failed")
      .text("message", "it needs the answer of {failing}, which failed")
      .finish()
    (both, pump) = (reply_to(lines, "both"), reply_to(lines, "pump"))
    expect if failing == "nothing" { total_of(both) == "89.00" } else { both == lost }
    expect if failing == "first" { pump == lost } else { total_of(pump) == "78.80" }
  })
}

test "each search in a batch is for the vehicle and the lists that it names" with scenarios {
  with_server(() => {
    lines = send("a", batch_line("b", [
      identify("car 2", later_vin),
      identify("car", early_vin),
      list_parts("JOB", `"@car"`, "thermostat"),
      list_parts("job", `"@car"`, "water pump"),
      search("a", :find_set, `"@car"`, `["@job"]`),
      search("b", :find_set, `"@car 2"`, `["@job"]`),
      search("c", :find_set, `"@car 2"`, `["@JOB"]`),
    ]))
    expect ["a", "b", "c"].map(id => total_of(reply_to(lines, id))) == ["78.80", "67.05", "18.60"]
  })
}

test "a reference has to name an earlier call with the right kind of answer" with scenarios {
  reference = each(`"@a"`, `"@b"`, `"@c"`, `"@nobody"`)
  with_server(() => {
    expect outcomes([
      list_parts("a", small_car, "water pump"),
      list_parts("b", reference, "water pump"),
      identify("c", early_vin),
    ]) == ["a ok", "b bad_reference", "c ok"]
  })
}

test "batches that arrive together are answered in turn, and don't share their answers"
    with scenarios {
  with_server(() => {
    first = batch_line("1", [identify("car", early_vin), list_parts("job", `"@car"`, "thermostat")])
    lines = send("a", first + batch_line("2", [list_parts("job", `"@car"`, "thermostat")]))
    expect lines.map(line => json.parse(line).at("batch").text()) == ["1", "1", "1", "2", "2"]
    expect reply_to(lines[..3], "job") == `{"TH-20":1,"BT-8":2}`
    expect reply_to(lines[3..], "job").contains("bad_reference")
  })
}

test "a terminal that hangs up partway through a batch gives up its place" with scenarios {
  with_room_for_two(() => {
    for terminal in ["a", "b"] {
      _ = write_bytes(terminal, batch_line("b", calls_with_long_replies()), 0s)
      wait(1s)
      scenarios.close(terminal)
    }

    wait(1s)
    expect total_of(ask(:find_set, early_vin, `["@pump"]`)) == "78.80"
  })
}

test "a line that isn't a batch closes the connection" with scenarios {
  bad_line: Text = each(
    "hello\n",
    `{"calls":[]}` + "\n",
    `{"batch":"b","calls":[{"id":"lost"}],"calls":[]}` + "\n",
    batch_line("b", [`{"method":"identify_vehicle"}`]),
    batch_line("b", [identify("car", early_vin), identify("car", early_vin)]),
    batch_line("b", List.filled_by(101, index => identify("{index}", early_vin))),
  )
  with_server(() => {
    reply = write_bytes("a", bad_line + batch_line("next", []), 1s)
    expect json.parse(reply.bytes()).at("error").at("code").text() == "bad_batch"
    expect reply.is_closed()
  })
}

test "a line over the limit is refused" with scenarios {
  with_server(() => {
    expect send("a", " ".repeat(protocol.max_line_size + 1) + "\n")
      == [`{"error":{"code":"too_long","message":"the limit is 262144 bytes"}}`]
  })
}

test "the shelf follows the catalog file, but a wrong file changes nothing" with scenarios {
  with_server(() => {
    text = sample.utf8_lossy()
    write_file(
      "catalog.json",
      text.replace(`"on_hand": 2, "price": 74`, `"on_hand": 0, "price": 74`),
    )
    wait(5s)
    expect total_of(ask(:find_set, early_vin, `["@pump"]`)) == "84.55"

    since = checkpoint()
    reload_config([("catalog.json", text.replace(`{"WP-300": 1}`, `{"WP-100": 1}`))])
    wait(1s)
    expect since.was_logged("of WP-100 lead back to it")
    expect total_of(ask(:find_set, early_vin, `["@pump"]`)) == "84.55"

    for wrong in [copy text[..text.size / 2], text.replace("74.00", "-74.00")] {
      reload_config([("catalog.json", wrong)])
      wait(1s)
      expect total_of(ask(:find_set, early_vin, `["@pump"]`)) == "84.55"
    }

    expect since.was_logged("KT-1.stock.price")
  })
}

fn reload_with_pump_replaced_by(list: Str) {
  name = `"name": "Water pump, short snout",`
  text = sample.utf8_lossy().replace(name, name + `"replaced_by": [` + list + "],")
  reload_config([("catalog.json", text.replace(`"price": 17.00`, `"price": 18.00`))])
  wait(1s)
}

// That reload also changes the thermostat's price.
fn was_reloaded() -> Bool {
  total_of(ask(:find_set, early_vin, `[{"TH-20":1}]`)) == "18.00"
}

test "a part that's now sold in a kit changes no answer, if nothing stands for that kit"
    with scenarios {
  lookups = [`["@pump"]`, `[{"WP-400":1}]`, `[{"WP-400":4}]`, `[{"KT-1":3}]`]
  with_server(() => {
    sets = lookups.map(lists => ask(:find_set, early_vin, lists))
    expect sets.map(set => total_of(set)) == ["78.80", "64.00", "266.00", "227.75"]
    reload_with_pump_replaced_by(`{"KT-1": 1}`)
    expect was_reloaded() and lookups.map(lists => ask(:find_set, early_vin, lists)) == sets
  })
}

test "a reply shows the step to a part's own kit as a replacement" with scenarios {
  catalog = `{"parts":{"P":{"name":"pump","replaced_by":[{"K":1}]},`
    + `"K":{"name":"kit","contains":{"P":1},"replaced_by":[{"K2":1}]},`
    + `"K2":{"name":"new kit","fits":[{"engine":"*"}],"stock":{"on_hand":1,"price":70}}}}`
  with_server(() => {
    reload_config([("catalog.json", catalog)])
    wait(1s)
    set = reply_to(
      send("a", batch_line("b", [search("set", :find_set, early_car, `[{"P":1}]`)])),
      "set",
    )
    expect json.parse(set).at("substitutions").json()
      == `[{"part":"P","quantity":1,"reason":"replaced","by":{"K":1}},`
        + `{"part":"K","quantity":1,"reason":"replaced","by":{"K2":1}}]`
  })
}

test "a list that leads back to its part is refused, unless it's just that part's own kit"
    with scenarios {
  list = each(`{"WP-400": 1, "AD-40": 1}`, `{"KT-1": 1, "BT-8": 1}`, `{"KT-1": 2}`)
  with_server(() => {
    since = checkpoint()
    reload_with_pump_replaced_by(list)
    expect since.was_logged("of WP-400 lead back to it") and not was_reloaded()
  })
}

test "a catalog with a wrong order is refused, and the old one is kept" with scenarios {
  right = `{"price": 1.00, "days": 1}`
  terms = each(
    right,
    `{"price": 1.00, "days": 0}`,
    `{"price": 1.00, "days": 366}`,
    `{"price": 1.00, "days": 1.5}`,
    `{"price": 1.00, "days": 1, "pack": 0}`,
    `{"price": 1.00, "days": 1, "pack": 10000}`,
    `{"price": -0.01, "days": 1}`,
    `{"price": 1000000.01, "days": 1}`,
    `{"days": 1}`,
    `{"price": 1.00}`,
    `{"price": 1.00, "days": 1, "supplier": "Acme"}`,
  )
  with_server(() => {
    text = sample.utf8_lossy().replace(`17.00}`, `18.00}, "order": ` + terms)
    reload_config([("catalog.json", text)])
    wait(1s)
    expect was_reloaded() == (terms == right)
  })
}

test "a batch keeps its catalog through a reload, and the next batch gets the new one"
    with scenarios {
  lookup = [
    identify("car", early_vin),
    list_parts("job", `"@car"`, "water pump"),
    search("set", :find_set, `"@car"`, `["@job"]`),
  ]

  with_server(() => {
    old_set = ask(:find_set, early_vin, `["@pump"]`)
    early = write_bytes("slow", batch_line("b", calls_with_long_replies() + lookup), 0s).bytes()
    expect not early.contains(`"job"`)

    changed = sample.utf8_lossy().replace("Water pump kit", "Pump kit").replace("74.00", "70.00")
    reload_config([("catalog.json", changed)])
    wait(1s)
    expect total_of(ask(:find_set, early_vin, `["@pump"]`)) == "74.80"

    lines = lines_in(early + write_bytes("slow", "", 1s).bytes())
    expect reply_to(lines, "set") == old_set
    expect total_of(ask(:find_set, early_vin, `["@pump"]`, connection: "slow")) == "74.80"
  })
}

test "a full server turns a terminal away, unless another has been silent for a while"
    with scenarios {
  ping = batch_line("b", [])
  pong: List<Text> = [`{"batch":"b","done":true}`]
  with_room_for_two(() => {
    expect send("a", ping) == pong and send("b", ping) == pong

    refusal = write_bytes("c", ping, 1s)
    expect lines_in(refusal.bytes())
      == [`{"error":{"code":"full","message":"the server has no room for this connection"}}`]
    expect refusal.is_closed()
    expect send("a", ping) == pong and send("b", ping) == pong

    wait(10s)
    expect send("b", ping) == pong and send("d", ping) == pong
    expect write_bytes("a", "", 1s).is_closed()
    expect send("b", ping) == pong
  })
}

test "a silent terminal is disconnected after an hour" with scenarios {
  with_server(() => {
    expect outcomes([]) == []
    wait(59m)
    expect not write_bytes("terminal", "", 1s).is_closed()
    wait(2m)
    expect write_bytes("terminal", "", 1s).is_closed()
  })
}

test "a shutdown doesn't wait for an idle terminal" with scenarios {
  with_server(() => {
    expect outcomes([identify("car", early_vin)]) == ["car ok"]
    expect send(each("terminal", "newcomer"), each("", `{"batch":`)) == []
    since = checkpoint()
    send_sigterm()
    expect since.exit_codes() == [0]
    expect checkpoint().at - since.at < 1000
  })
}

test "through a shutdown, every batch that has begun gets each reply and its done line"
    with scenarios {
  // The long replies stall each batch, so its searches haven't begun when the signal comes.
  calls = calls_with_long_replies() + [
    identify("car", early_vin),
    list_parts("job", `"@car"`, "water pump"),
    search("set", :find_set, `"@car"`, `["@job"]`),
    search("plan", :plan_order, `"@car"`, `["@job"]`),
    identify("last", "no such VIN"),
    list_parts("lost", `"@last"`, "water pump"),
  ]
  expected: List<Text> = ["car ok", "job ok", "last unknown_vehicle", "lost dependency_failed"]
    + ["plan busy", "set busy"]
    + List.filled_by(8, index => "typo {index} unknown_vehicle")
  pauses = [0s, each(1s, 3s, 8s), 13s]
  next_batch = each("", `{"batch":`, batch_line("next", calls_with_long_replies()[..1]))

  with_server(() => {
    early = List.filled_by(pauses.size, terminal => {
      write_bytes("{terminal}", batch_line("b", calls) + next_batch, 0s).bytes()
    })

    wait(1s)
    since = checkpoint()
    (_, late) = tasks.all(send_sigterm, () => tasks.map_index(pauses.size, terminal => {
      _ = tasks.sleep(pauses[terminal] + 10ms)
      write_bytes("{terminal}", "", 1s).bytes()
    }))

    for terminal in 0..pauses.size {
      expect outcomes_in(lines_in(early[terminal] + late[terminal])) == expected
    }

    expect since.exit_codes() == [0] and checkpoint().at - since.at < 15_000
  })
}

test "a shutdown ends in time, even if a terminal never reads its replies" with scenarios {
  with_server(() => {
    _ = write_bytes("deaf", batch_line("b", calls_with_long_replies()), 0s)
    wait(1s)
    since = checkpoint()
    send_sigterm()
    expect since.exit_codes() == [0] and checkpoint().at - since.at < 15_000
  })
}

test "a job that has no set gets a plan, and a wrong call for one fails alone" with scenarios {
  with_server(() => {
    lines = send("a", batch_line("b", [
      identify("car", scout_vin),
      list_parts("job", `"@car"`, "water pump"),
      search("set", :find_set, `"@car"`, `["@job"]`),
      search("plan", :plan_order, `"@car"`, `["@job"]`),
      identify("typo", "no such VIN"),
      search("lost", :plan_order, `"@typo"`, `["@job"]`),
      search("1", :plan_order, `"@car"`, `["@job"]`, within_days: "-1"),
      search("2", :plan_order, `"@car"`, `["@job"]`, within_days: "366"),
      search("3", :plan_order, `"@car"`, `["@job"]`, within_days: "1.5"),
      search("4", :plan_order, `"@car"`, `["@job"]`, within_days: `"2"`),
    ]))

    expect outcomes_in(lines)
      == List.filled_by(4, index => "{index + 1} bad_call") + [
        "car ok",
        "job ok",
        "lost dependency_failed",
        "plan ok",
        "set no_complete_set",
        "typo unknown_vehicle",
      ]
    expect reply_to(lines, "plan")
      == `{"total":46.20,"ready_in_days":3,"is_best":true,`
        + `"pull":[{"part":"BT-8","name":"Bolt, M8 x 30","quantity":4,"price":0.80}],`
        + `"order":[{"part":"WP-900","name":"Water pump","quantity":1,"price":43.00,"days":3}],`
        + `"substitutions":[]}`
  })
}

test "a plan's lists are checked as a set's are, and it isn't a vehicle or a list" with scenarios {
  with_server(() => {
    expect outcomes([
      search("a", :plan_order, early_car, `[]`),
      search("b", :plan_order, `"@a"`, `[]`),
      search("c", :plan_order, early_car, `["@a"]`),
      search("d", :find_set, early_car, `["@a"]`),
      search("e", :plan_order, early_car, `[{"XX-1":1}]`),
      search("f", :plan_order, early_car, `["@e"]`),
      search("g", :plan_order, early_car, `[{"BT-8":9999},{"BT-8":1}]`),
      search("h", :find_set, early_car, `[]`, within_days: "1"),
    ])
      == [
        "a ok",
        "b bad_reference",
        "c bad_reference",
        "d bad_reference",
        "e unknown_part",
        "f dependency_failed",
        "g bad_call",
        "h bad_call",
      ]
  })
}

test "a car on the lift gets the soonest plan, and one that can wait the cheapest" with scenarios {
  from_shelf = "pull [BT-8*6 KT-1*1] order [] 78.80 in 0"
  with_server(() => {
    for within_days in ["", "null", "0", "4"] {
      expect in_words(ask(:plan_order, early_vin, `["@pump"]`, within_days: within_days))
        == from_shelf
    }

    for (list, within_days, expected) in [
      (`"@pump"`, "5", "pull [BT-8*6] order [KT-1*1] 72.80 in 5"),
      (`{"WP-100":7}`, "", "pull [AD-40*3 KT-1*2 WP-400*3] order [AD-40*2 WP-400*2] 529.50 in 2"),
      (`{"WP-100":7}`, "30", "pull [] order [KT-1*7] 476.00 in 5"),
      (`{"AD-40":2}`, "9", "pull [AD-40*2] order [] 23.00 in 0"),
      (`{"BT-8":210}`, "", "pull [BT-8*10] order [BT-8*200] 108.00 in 3"),
      (`{"BT-8":220}`, "", "pull [] order [BT-8*225] 112.50 in 3"),
    ] {
      expect in_words(ask(:plan_order, early_vin, "[{list}]", within_days: within_days)) == expected
    }
  })
}

test "terminals that plan at once each get their own plan, and reserve nothing" with scenarios {
  with_server(() => {
    jobs = [(later_vin, "1"), (later_vin, "1"), (early_vin, "365")]
    plans = simulate(only: [], () => tasks.map_index(jobs.size, index => {
      (vin, days) = jobs[index]
      in_words(ask(:plan_order, vin, `["@pump"]`, within_days: days, connection: "{index}"))
    }))

    later = "pull [BT-8*6 FP-3510*1] order [WP-300*1] 59.05 in 1"
    expect plans == [later, later, "pull [BT-8*6] order [KT-1*1] 72.80 in 5"]
  })
}

test "when there's no plan, each number that has none by itself is blamed, with its reason"
    with scenarios {
  (vin, list, within_days, parts, reasons) = each(
    (
      scout_vin,
      `{"WP-100":1,"WP-900":1,"BT-8":4}`,
      "2",
      `["WP-100","WP-900"]`,
      `{"WP-100":"nothing_fits","WP-900":"too_late"}`,
    ),
    (early_vin, `{"TH-20":6}`, "", `["TH-20"]`, `{"TH-20":"unavailable"}`),
    (early_vin, `{"WP-100":4,"WP-400":3}`, "1", "", ""),
  )
  with_server(() => {
    error = json.parse(ask(:plan_order, vin, "[{list}]", within_days: within_days))
    expect error.at("code").text() == "no_plan"
    expect (error.root().get("parts")?.json() else "") == parts
    expect (error.root().get("reasons")?.json() else "") == reasons
  })
}

test "a set sells only what the customer lacks, and says what it uses" with scenarios {
  with_server(() => {
    for (vin, list, have, expected) in [
      (early_vin, `"@pump"`, `{"BT-8":4}`, `parts [BT-8*2 KT-1*1] 75.60 used {"BT-8":4}`),
      (early_vin, `"@pump"`, `{"BT-8":10,"TH-20":1}`, `parts [KT-1*1] 74.00 used {"BT-8":6}`),
      (later_vin, `"@pump"`, `{"FP-3510":1}`, `parts [BT-8*6 WP-300*1] 62.80 used {"FP-3510":1}`),
      (early_vin, `"@pump"`, `{"WP-300":1}`, `parts [BT-8*6 KT-1*1] 78.80 used {}`),
      (early_vin, `"@pump"`, `{"FP-3510":1}`, `parts [BT-8*6 KT-1*1] 78.80 used {}`),
      (early_vin, `"@pump"`, `{}`, `parts [BT-8*6 KT-1*1] 78.80 used {}`),
      (early_vin, `"@pump"`, `null`, `parts [BT-8*6 KT-1*1] 78.80`),
      (early_vin, `"@thermostat"`, `{"KT-2":1}`, `parts [] 0.00 used {"KT-2":1}`),
      (early_vin, `{"TH-20":6}`, `{"TH-20":2}`, `parts [TH-20*4] 68.00 used {"TH-20":2}`),
    ] {
      expect in_words(ask(:find_set, vin, "[{list}]", have)) == expected
    }
  })
}

test "substitutions lead to the customer's own pump" with scenarios {
  with_server(() => {
    set = ask(:find_set, later_vin, `["@pump"]`, `{"WP-300":1}`)
    expect in_words(set) == `parts [BT-8*6 FP-3510*1] 9.05 used {"WP-300":1}`
    expect json.parse(set).at("substitutions").items().list().map(swap => swap.json()).sorted() == [
      `{"part":"GK-10","quantity":1,"reason":"interchange","by":{"FP-3510":1}}`,
      `{"part":"WP-100","quantity":1,"reason":"replaced","by":{"WP-200":1}}`,
      `{"part":"WP-200","quantity":1,"reason":"replaced","by":{"WP-300":1}}`,
    ]
  })
}

test "a plan pulls and orders only what the customer lacks" with scenarios {
  with_server(() => {
    for (vin, list, have, within_days, expected) in [
      (scout_vin, `"@pump"`, `{"WP-900":1}`, "", "pull [BT-8*4] order [] 3.20 in 0"),
      (scout_vin, `"@pump"`, `{"BT-8":4}`, "", "pull [] order [WP-900*1] 43.00 in 3"),
      (early_vin, `{"BT-8":220}`, `{"BT-8":20}`, "", "pull [BT-8*200] order [] 160.00 in 0"),
      (early_vin, `{"BT-8":220}`, `{"BT-8":20}`, "3", "pull [] order [BT-8*200] 100.00 in 3"),
    ] {
      plan = ask(:plan_order, vin, "[{list}]", have, within_days)
      expect in_words(plan) == "{expected} used {have}"
    }

    without_have = ask(:plan_order, early_vin, `["@pump"]`)
    expect ask(:plan_order, early_vin, `["@pump"]`, have: "null") == without_have
    expect in_words(ask(:plan_order, early_vin, `["@pump"]`, have: `{}`))
      == in_words(without_have) + ` used {}`
  })
}

test "a number is blamed only if the customer's parts aren't enough either" with scenarios {
  with_server(() => {
    expect blame_in(ask(:find_set, early_vin, `[{"TH-20":7}]`, `{"TH-20":1}`))
      == `no_complete_set ["TH-20"]`
    expect blame_in(ask(:find_set, early_vin, `[{"TH-20":6,"BT-8":300}]`, `{"TH-20":2}`))
      == `no_complete_set ["BT-8"]`
    expect blame_in(ask(:plan_order, scout_vin, `["@pump"]`, `{"BT-8":4}`, "2"))
      == `no_plan {"WP-900":"too_late"}`
  })
}

test "a have is checked as any list is, and a wrong one fails alone" with scenarios {
  method = each(Method.all)
  cases = [
    (`{"XX-1":1}`, "unknown_part"),
    (`{"BT-8":0}`, "bad_call"),
    (`"@car"`, "bad_reference"),
    (`"@typo"`, "dependency_failed"),
    (`"@job"`, "ok"),
    (`{"BT-8":10000}`, "bad_call"),
    (`["@job"]`, "bad_call"),
    (`"@nobody"`, "bad_reference"),
    (`{"BT-8":1,"BT-8":1}`, "bad_call"),
  ]
  searches = List.filled_by(cases.size, index => {
    search("{index}", method, `"@car"`, `["@job"]`, have: cases[index].0)
  })

  with_server(() => {
    lines = send(
      "a",
      batch_line(
        "b",
        [
          identify("car", early_vin),
          list_parts("job", `"@car"`, "thermostat"),
          list_parts("typo", `"@car"`, "no such repair"),
        ] + searches,
      ),
    )

    expect outcomes_in(lines)
      == List.filled_by(cases.size, index => "{index} {cases[index].1}")
        + ["car ok", "job ok", "typo unknown_repair"]
    expect blame_in(reply_to(lines, "0")) == `unknown_part ["XX-1"]`

    nothing = if method is :find_set { "parts [] 0.00" } else { "pull [] order [] 0.00 in 0" }
    expect in_words(reply_to(lines, "4")) == nothing + ` used {"TH-20":1,"BT-8":2}`
    expect blame_in(ask(:find_set, early_vin, `[{"XX-1":1}]`, `{"XX-2":1,"XX-1":1}`))
      == `unknown_part ["XX-1","XX-2"]`
  })
}

test "a part fits from its first build date, and not the day before" with scenarios {
  (built, expected) =
    each(("2005-08-31", "parts [KT-1*1] 74.00"), ("2005-09-01", "parts [WP-300*1] 58.00"))
  vehicle = json.object().text("engine", "V6-3.8").text("built", built).finish()
  with_server(() => {
    lines = send("a", batch_line("b", [search("set", :find_set, vehicle, `[{"WP-300":1}]`)]))
    expect in_words(reply_to(lines, "set")) == expected
  })
}

test "a kit is made up from another kit, whether it's the shop's or the customer's" with scenarios {
  with_server(() => {
    expect in_words(ask(:find_set, early_vin, `[{"KT-2":2}]`))
      == "parts [BT-8*8 KT-1*1 KT-2*1 TH-20*1] 186.40"
    expect in_words(ask(:find_set, early_vin, `[{"KT-1":1}]`, have: `{"KT-2":1}`))
      == `parts [] 0.00 used {"KT-2":1}`
  })
}

test "kits are pulled, and then ordered, for a gasket that interchanges with theirs"
    with scenarios {
  with_server(() => {
    expect in_words(ask(:find_set, early_vin, `[{"FP-3510":10}]`))
      == "parts [FP-3510*9 KT-1*1] 112.25"
    expect blame_in(ask(:find_set, early_vin, `[{"FP-3510":13}]`)) == `no_complete_set ["FP-3510"]`
    expect in_words(ask(:plan_order, early_vin, `[{"FP-3510":13}]`))
      == "pull [FP-3510*9] order [KT-1*4] 310.25 in 5"
  })
}

test "a plan for no parts uses nothing that the customer brought" with scenarios {
  with_server(() => {
    expect in_words(ask(:plan_order, early_vin, `[]`, have: `{"BT-8":1}`))
      == `pull [] order [] 0.00 in 0 used {}`
  })
}

test "a part number has to match in case too" with scenarios {
  with_server(() => {
    expect blame_in(ask(:find_set, early_vin, `[{"wp-100":1}]`)) == `unknown_part ["wp-100"]`
  })
}
