// Tries the built server on real sockets, with a large catalog and the largest requests. It runs in
// an empty folder, with the server's path in PROGRAM and a free port in PORT.
import exec
import io
import json
import net
import settings
import tasks
import server/listener

const families = 20_000

// An old pump, the pump and adapter that replace it, and a kit of those that costs less.
const family = `"O#":{"name":"old pump","replaced_by":[{"P#":1,"A#":1}]},`
  + `"P#":{"name":"pump","fits":[{"engine":"E"}],"stock":{"on_hand":5,"price":60}},`
  + `"A#":{"name":"adapter","fits":[{"engine":"E"}],"stock":{"on_hand":5,"price":10}},`
  + `"K#":{"name":"kit","fits":[{"engine":"E"}],"stock":{"on_hand":1,"price":65},`
  + `"contains":{"P#":1,"A#":1}}`

const identify = `{"id":"car","method":"identify_vehicle","args":{"vin":"V"}}`

fn catalog() -> Text {
  parts = List.filled_by(families, index => family.replace("#", "{index}")).join(",")
  `{"vehicles":{"V":{"engine":"E","built":"2004-02-16"}},"parts":{` + parts + "}}"
}

// Asks for `quantity` old pumps from each of the first `count` families.
fn find_set(id: Int, count: Size, quantity: Int) -> Text {
  parts = json.encode([Map.of_pairs(List.filled_by(count, index => ("O{index}", quantity)))])
  args = json.object().text("vehicle", "@car").raw("parts", parts)
  json.object().text("id", "{id}").text("method", "find_set").object("args", args).finish()
}

// Sends a batch that identifies the vehicle first. Returns each search's total or error, by its id.
fn ask(port: net.Port, searches: [Text]) -> Map<Text, Text> {
  socket = net.connect("127.0.0.1", port)
  var terminal = listener.wrap_outgoing(socket.id(), 60s), outcomes = Map<Text, Text>()
  terminal.send(`{"batch":"b","calls":[` + identify + "," + searches.join(",") + "]}\n")
  loop {
    reply = json.parse(terminal.read_line(16 << 20))
    id = reply.at("id").opt_text() else return outcomes
    outcomes[id] =
      reply.at("error").at("code").opt_text() else reply.at("result").at("total").json()
  }
}

fn check_outcome(found: Str, expected: Str) {
  if found != expected { panic("expected {expected}, and got {found}") }
}

// There's one kit, and the rest are loose.
fn price_of(quantity: Int) -> Text {
  if quantity > 6 { "no_complete_set" } else { "{65 + 70 * (quantity - 1)}.00" }
}

fn main() {
  program = Env.get("PROGRAM") else panic("PROGRAM isn't set")
  port = settings.port("PORT") else panic("PORT isn't set")
  io.save("catalog.json", catalog())
  command = exec.any_program(program, ["--listen", "127.0.0.1:{port}", "--catalog", "catalog.json"])
  :started(server) = exec.start(command, exec.Start { output: :pipe, error: :inherit })
    else panic("the server didn't start")
  if Exec.stream(server, :output)?.next() is none { panic("the server didn't start") }

  // Many terminals at once.
  tasks.each_index(100, index => {
    check_outcome(ask(port, [find_set(0, 1, 1 + index % 7)])["0"], price_of(1 + index % 7))
  })

  // As many calls as a batch may have.
  outcomes = ask(port, List.filled_by(99, index => find_set(index, 1, 1 + index % 7)))
  for index in 0..99 { check_outcome(outcomes["{index}"], price_of(1 + index % 7)) }

  // Nearly as many parts as fit on a line.
  check_outcome(ask(port, [find_set(0, families, 2)])["0"], "{135 * families}.00")
  check_outcome(ask(port, [find_set(0, families, 7)])["0"], "no_complete_set")

  if exec.stop(server, :term, 10s) is not :exited(0) { panic("the server didn't stop cleanly") }
}
