// Handles one connection: it reads a batch, and sends a reply for each of its calls.
import net
import tasks
import server/listener
import ./batch { Batch }
import ./calls
import ./catalog { Catalog }
import ./live_catalog { LiveCatalog }
import ./protocol

pub const options: listener.Options = listener.Options {
  idle_timeout: 1h,  // A terminal stays connected between customers.
  read_timeout: 30s,
  request_read_timeout: 60s,
  evict_when_full: :any_idle,
  files_per_connection: 0,
  memory_per_connection: 1 << 20,
}

pub fn handle_connection(edit connection: listener.Connection) {
  loop {
    connection.mark_idle()
    line = connection.read_line(protocol.max_line_size)

    // A line that isn't a batch closes the connection, since it may belong to another protocol.
    batch = protocol.read_batch(line) catch error {
      return connection.send(protocol.closing_line("bad_batch", error.public_message()))
    }

    // All of a batch's calls see the same catalog, even if it's reloaded meanwhile.
    answer_batch(edit connection, LiveCatalog.get().value, batch)
  }
}

fn answer_batch(edit connection: listener.Connection, catalog: Catalog, batch: Batch) {
  claim never uses LiveCatalog

  batch.run(
    (request, answers) => calls.answer(catalog, request, answers),
    (call, outcome) => {
      connection.send(protocol.reply_line(catalog.listing, batch, call, outcome))
      connection.flush()  // Or it could be held back until the slowest call has finished.
    },
  )

  connection.send(protocol.done_line(batch))
  connection.flush()
}

pub fn send_goodbye(socket: net.Conn, reason: listener.EndReason) {
  line = match reason {
    :full => protocol.closing_line("full", "the server has no room for this connection")
    :too_long => protocol.closing_line("too_long", "the limit is {protocol.max_line_size} bytes")
    :draining | :idle | :stopped(_) | :closed | :aborted => return
  }

  _ = Net.write(socket, line)
}
