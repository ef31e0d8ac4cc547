// Tries the built server on real sockets, with a large catalog, the largest requests, too many
// searches and a shutdown. It runs in an empty folder, with the server's path in PROGRAM and a free
// port in PORT.
import exec
import io
import json
import net
import random
import settings
import tasks
import unix { Process }
import server/listener

const families = 20_000

// An old pump, the pump and adapter that replace it, and a kit of those that costs less. The pump
// and the adapter can also be ordered, in $ days.
const family = `"O#":{"name":"old pump","replaced_by":[{"P#":1,"A#":1}]},`
  + `"P#":{"name":"pump","fits":[{"engine":"E"}],"stock":{"on_hand":5,"price":60},`
  + `"order":{"price":61,"days":$}},`
  + `"A#":{"name":"adapter","fits":[{"engine":"E"}],"stock":{"on_hand":5,"price":10},`
  + `"order":{"price":9,"days":$,"pack":4}},`
  + `"K#":{"name":"kit","fits":[{"engine":"E"}],"stock":{"on_hand":1,"price":65},`
  + `"contains":{"P#":1,"A#":1}}`

const tangled_count = 200

fn stocked(number: Str, price: Int, contains: Map<Text, Int> = Map(), on_hand: Int = 9) -> Text {
  entry = json.object()
    .text("name", "tangled")
    .raw("fits", `[{"engine":"E"}]`)
    .object("stock", json.object().put("on_hand", on_hand).put("price", price))
    .put("contains", contains)
  "{json.quote(number)}:{entry.finish()}"
}

// Loose parts under so many overlapping kits that a search for all of them runs out of steps,
// and takes them loose.
fn tangle() -> List<Text> {
  var rng = random.new(1), entries = List.filled_by(tangled_count, index => stocked("T{index}", 10))
  for kit in 0..tangled_count {
    var contains = Map<Text, Int>()
    for _ in 0..6 { contains.increment("T{rng.below(tangled_count)}") }
    entries.push(stocked("TK{kit}", 40 + rng.below(15), contains))
  }

  entries
}

// Like the tangle, but with large kits and large quantities.
fn rebuild() -> List<Text> {
  prices = List.filled_by(150, index => 1 + 37 * index % 199)
  var entries = List.filled_by(150, index => stocked("R{index}", prices[index], on_hand: 99))
  for kit in 0..150 {
    var contains = Map<Text, Int>(), worth = 0
    for j in 0..20 {
      (index, quantity) = ((kit + j * j) % 150, 1 + (kit + 3 * j) % 16)
      contains.get_or_insert("R{index}", 0) += quantity
      worth += prices[index] * quantity
    }

    entries.push(stocked("RK{kit}", worth * (85 + kit % 15) / 100, contains))
  }

  entries
}

// Each kit is replaced by the next, so a search for the first has millions of pairs to keep apart.
fn chain_of_kits() -> List<Text> {
  List.filled_by(3000, index => {
    replaced_by = if index < 2999 { `[{"C` + "{index + 1}" + `":1}]` } else { "[]" }
    entries = `"CP#":{"name":"part","fits":[{"engine":"E"}]},`
      + `"C#":{"name":"kit","fits":[{"engine":"E"}],"stock":{"on_hand":1,"price":5},`
      + `"contains":{"CP#":1},"replaced_by":`
    entries.replace("#", "{index}") + replaced_by + "}"
  })
}

// Twenty brands of the plug S at one price, in boxes of mixed sizes.
fn plugs() -> List<Text> {
  brand = `"S#":{"name":"plug","fits":[{"engine":"E"}],"interchanges_with":["S"]},`
    + `"X#":{"name":"box","fits":[{"engine":"E"}],"stock":{"on_hand":9,"price":$},`
    + `"contains":{"S#":%}}`
  [`"S":{"name":"plug"}`] + List.filled_by(20, index => {
    count = 4 + 2 * (index % 3)
    brand.replace("#", "{index}").replace("$", "{5 * count}").replace("%", "{count}")
  })
}

// The hub has more interchanges than a search could hold.
fn hub() -> List<Text> {
  spoke = `"H#":{"name":"spoke","interchanges_with":["H"]}`
  [stocked("H", 7)] + List.filled_by(330_000, index => spoke.replace("#", "{index}"))
}

fn catalog() -> Text {
  parts = List.filled_by(families, index => {
    family.replace("#", "{index}").replace("$", "{1 + index % 365}")
  })
    + tangle()
    + rebuild()
    + chain_of_kits()
    + plugs()
    + hub()
  `{"vehicles":{"V":{"engine":"E","built":"2004-02-16"}},"parts":{` + parts.join(",") + "}}"
}

// A call for the vehicle that the batch identifies first.
data Search {
  method: Text = "find_set",
  parts: Map<Text, Int>,
  have: Map<Text, Int>? = none,
  within_days: Int? = none,
}

fn Search.call(self, id: Int) -> Text {
  var args = json.object().text("vehicle", "@car").put("parts", [@parts])
  if @have is some(have) { args = args.put("have", have) }
  if @within_days is some(days) { args = args.put("within_days", days) }
  call_text("{id}", @method, args)
}

fn identify(id: Str, vin: Str) -> Text {
  call_text(id, "identify_vehicle", json.object().text("vin", vin))
}

fn call_text(id: Str, method: Str, take args: json.Writer) -> Text {
  json.object().text("id", id).text("method", method).object("args", args).finish()
}

// Lists `quantity` of each of the first `count` numbers with this prefix.
fn numbered(prefix: Str, count: Size, quantity: Int) -> Map<Text, Int> {
  Map.of_pairs(List.filled_by(count, index => ("{prefix}{index}", quantity)))
}

// Asks for `quantity` old pumps from each of the first `count` families.
fn pumps(count: Size, quantity: Int) -> Search { Search { parts: numbered("O", count, quantity) } }

fn one_of(number: Str) -> Search { Search { parts: Map.of_pairs([(copy number, 1)]) } }

// Asks for one more pump than the shelf has, from every family.
fn plan_all_pumps(within_days: Int?) -> Search {
  Search { method: "plan_order", parts: numbered("O", families, 7), within_days }
}

// Asks for `quantity` old pumps from half of the families, and brings a kit for each.
fn bringing_kits(method: Str, quantity: Int) -> Search {
  Search { ..pumps(families / 2, quantity), method, have: numbered("K", families / 2, 1) }
}

// Sends a batch that identifies the vehicle first. Returns each engine, total or error, by its id.
fn ask(port: net.Port, calls: [Text]) -> Map<Text, Text> {
  socket = net.connect("127.0.0.1", port)
  var terminal = listener.wrap_outgoing(socket.id(), 60s), outcomes = Map<Text, Text>()
  terminal.send(`{"batch":"b","calls":[` + identify("car", "V") + "," + calls.join(",") + "]}\n")
  loop {
    reply = json.parse(terminal.read_line(16 << 20))
    if reply.at("done").opt_bool() == true { return outcomes }
    id = reply.at("id").text()
    if outcomes.has(id) { panic("{id} got two replies") }
    answer = reply.at("result")
    outcomes[id] = reply.at("error").at("code").opt_text()
      else answer.at("engine").opt_text()
      else answer.at("total").json()
  }
}

fn check_outcome(found: Str, expected: Str) {
  if found != expected { panic("expected {expected}, and got {found}") }
}

fn check_search(port: net.Port, search: Search, expected: Str) {
  check_outcome(ask(port, [search.call(0)])["0"], expected)
}

// There's one kit, and the rest are loose.
fn price_of(quantity: Int) -> Text {
  if quantity > 6 { "no_complete_set" } else { "{65 + 70 * (quantity - 1)}.00" }
}

// Sends far more searches than the server has time for. Each call still has to get its reply.
fn check_overload(port: net.Port) {
  search = Search { parts: numbered("T", tangled_count, 1) }
  searches = List.filled_by(4, id => search.call(id))
  var busy_count = 0
  for outcomes in tasks.map_index(8, _ => ask(port, searches)) {
    check_outcome(outcomes["car"], "E")
    for id in 0..searches.size {
      outcome = outcomes["{id}"]
      if outcome == "busy" {
        busy_count += 1
      } else {
        check_outcome(outcome, "{10 * tangled_count}.00")
      }
    }
  }

  if busy_count == 0 { panic("no search was busy") }

  // The searches that were given up don't go on using the cores.
  check_search(port, pumps(1, 1), price_of(1))
}

fn check_sizes(port: net.Port) {
  // Many terminals at once.
  tasks.each_index(100, index => {
    check_search(port, pumps(1, 1 + index % 7), price_of(1 + index % 7))
  })

  // As many calls as a batch may have.
  outcomes = ask(port, List.filled_by(99, index => pumps(1, 1 + index % 7).call(index)))
  for index in 0..99 { check_outcome(outcomes["{index}"], price_of(1 + index % 7)) }

  // Nearly as many parts as fit on a line.
  check_search(port, pumps(families, 2), "{135 * families}.00")
  check_search(port, pumps(families, 7), "no_complete_set")

  // Each family takes its kit, five pumps and two adapters, and orders a pump and a pack.
  planned = "{(65 + 5 * 60 + 2 * 10 + 61 + 4 * 9) * families}.00"
  check_search(port, plan_all_pumps(none), planned)
  check_search(port, plan_all_pumps(365), planned)
  check_search(port, plan_all_pumps(0), "no_plan")

  // The customer's kits leave one fewer to find in each family.
  check_search(port, bringing_kits("find_set", 7), "{415 * families / 2}.00")
  check_search(port, bringing_kits("find_set", 8), "no_complete_set")
  check_search(port, bringing_kits("plan_order", 8), "{482 * families / 2}.00")
}

// No search for the plugs can be sure, and the pumps after them still get their kits.
fn check_hard_line(port: net.Port) {
  var parts = Map<Text, Int>()
  parts["S"] = 61
  for index in 0..1000 { parts["O{index}"] = 1 }
  total = "{310 + 65 * 1000}.00"
  check_search(port, Search { parts }, total)
  check_search(port, Search { method: "plan_order", parts, within_days: 2 }, total)
}

// A search that would take gigabytes mustn't put the whole server at risk.
fn check_memory(server: exec.Child, port: net.Port) {
  searches = [0, 2999].map(index => one_of("C{index}").call(index))
  outcomes = ask(port, searches)
  check_outcome(outcomes["2999"], "5.00")
  check_outcome(outcomes["0"], "5.00")
  check_search(port, one_of("H"), "7.00")

  _ = Exec.signal(server, :term, false)
  _ = Exec.wait_without_reaping(server)
  :ok(_, _, some(peak)) = Exec.resource_usage(server) else panic("its peak memory isn't known")
  if peak >= 1_000_000_000 { panic("the server took {peak} bytes") }
}

// Stops the server while a batch has far more searches left than a shutdown has time for.
fn check_shutdown(server: exec.Child, port: net.Port) {
  parts = Map.of_pairs(List.filled_by(150, index => ("R{index}", 1 + 53 * index % 99)))
  search = Search { parts }
  calls = List.filled_by(40, id => search.call(id)) + [identify("typo", "W")]
  (outcomes, _) = tasks.all(
    () => ask(port, calls),
    () => {
      _ = tasks.sleep(300ms)
      stop(server)
    },
  )

  check_outcome(outcomes["typo"], "unknown_vehicle")
  check_outcome(outcomes["0"], "731720.00")
  check_outcome(outcomes["39"], "busy")
  for id in 0..40 {
    if outcomes["{id}"] != "busy" { check_outcome(outcomes["{id}"], "731720.00") }
  }
}

fn start(port: net.Port, take cpus: List<Int>? = none) -> exec.Child {
  program = Env.get("PROGRAM") else panic("PROGRAM isn't set")
  command = exec.any_program(program, ["--listen", "127.0.0.1:{port}", "--catalog", "catalog.json"])
  :started(server) = exec.start(command, exec.Start { output: :pipe, error: :inherit, cpus })
    else panic("the server didn't start")
  if Exec.stream(server, :output)?.next() is none { panic("the server didn't start") }
  server
}

fn stop(server: exec.Child) {
  if exec.stop(server, :term, 15s) is not :exited(0) { panic("the server didn't stop cleanly") }
}

fn main() {
  port = settings.port("PORT") else panic("PORT isn't set")
  io.save("catalog.json", catalog())
  server = start(port)
  check_sizes(port)
  check_hard_line(port)
  check_shutdown(server, port)
  check_memory(start(port), port)

  // With only one CPU, the server can be overloaded on any machine.
  slow_server = start(port, [Process.cpus()[0]])
  check_overload(port)
  stop(slow_server)
}
