// parts-counter --listen HOST:PORT --catalog FILE
//
// Answers batches of lookups from the terminals at an auto parts counter.

import cli
import net
import tasks
import server/listener
import ./live_catalog { LiveCatalog }
import ./talk

data Options is cli.Cli {
  listen: net.Address,  // where terminals connect
  catalog: cli.File,    // the JSON file of vehicles, repairs, parts and stock
}

fn main() { serve(talk.options) }

fn serve(listener_options: listener.Options) {
  options = cli.read<Options>("parts-counter")
  address = options.listen
  file = options.catalog.path()
  shutdown = tasks.Notify.new()
  with LiveCatalog = live_catalog.open(file) {
    has_listened = listener.serve(
      address.host,
      address.port,
      listener_options,
      port => Console.line("listening on {address.line_with_port(port)}"),
      connection => talk.handle_connection(edit connection, shutdown),
      talk.send_goodbye,
      background: () => {
        _ = tasks.all(() => live_catalog.follow(file), () => talk.announce_shutdown(shutdown))
      },
    )
    if not has_listened { tasks.quit(1) }
  }
}
