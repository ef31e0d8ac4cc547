// Tries the built server on real sockets. It runs in an empty folder, with the server's path in
// PROGRAM and a free port in PORT.
import exec
import io
import net
import settings
import server/listener

fn main() {
  program = Env.get("PROGRAM") else panic("PROGRAM isn't set")
  port = settings.port("PORT") else panic("PORT isn't set")
  io.save("catalog.json", `{"vehicles":{"V":{"engine":"E","built":"2004-02-16"}}}`)
  command = exec.any_program(program, ["--listen", "127.0.0.1:{port}", "--catalog", "catalog.json"])
  :started(server) = exec.start(command, exec.Start { output: :pipe, error: :inherit })
    else panic("the server didn't start")
  if Exec.stream(server, :output)?.next() is none { panic("the server didn't start") }

  socket = net.connect("127.0.0.1", port)
  var terminal = listener.wrap_outgoing(socket.id(), 30s)
  terminal.send(`{"batch":"b","calls":[{"id":"c","method":"identify_vehicle","args":{"vin":"V"}}]}`)
  terminal.send("\n")
  if not terminal.read_line(1000).contains("2004-02-16") { panic("the vehicle wasn't identified") }

  if exec.stop(server, :term, 10s) is not :exited(0) { panic("the server didn't stop cleanly") }
}
