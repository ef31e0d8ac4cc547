// Handles one connection: it reads a batch, and sends a reply for each of its calls.
import net
import tasks
import server/listener
import ./batch { Batch }
import ./calls
import ./catalog { Catalog }
import ./live_catalog { LiveCatalog }
import ./protocol

const shutdown_check_interval = 500ms

pub const options: listener.Options = listener.Options {
  idle_timeout: 1h,  // A terminal stays connected between customers.
  read_timeout: 30s,
  request_read_timeout: 60s,
  // That's time for a running search to end, and for its replies to be read.
  shutdown_timeout: 14s,
  evict_when_full: :any_idle,
  files_per_connection: 0,
  memory_per_connection: 1 << 20,
}

pub fn handle_connection(edit connection: listener.Connection, shutdown: tasks.Notify) {
  loop {
    connection.mark_idle()
    line =
      connection.read_line_or(protocol.max_line_size, shutdown, listener.is_stopping) else return

    // A line that isn't a batch closes the connection, since it may belong to another protocol.
    batch = protocol.read_batch(line) catch error {
      return connection.send(protocol.closing_line("bad_batch", error.public_message()))
    }

    // All of a batch's calls see the same catalog, even if it's reloaded meanwhile.
    answer_batch(edit connection, LiveCatalog.get().value, batch)

    // There might not be time to finish another.
    if listener.is_stopping() { return }
  }
}

// Without this, a shutdown would wait for a terminal that has sent only part of a line.
pub fn announce_shutdown(shutdown: tasks.Notify) {
  while not listener.is_stopping() {
    if tasks.sleep(shutdown_check_interval) is not :woke { return }
  }

  shutdown.wake_all()
}

fn answer_batch(edit connection: listener.Connection, catalog: Catalog, batch: Batch) {
  claim never uses LiveCatalog

  batch.run(
    (request, answers, attempt) => calls.answer(catalog, request, answers, attempt),
    (call, outcome) => {
      connection.send(protocol.reply_line(catalog.listing, batch, call, outcome))
      connection.flush()  // Or it could be held back until the slowest call has finished.
    },
  )

  connection.send(protocol.done_line(batch))
  connection.flush()
}

pub fn send_goodbye(socket: net.Conn, reason: listener.EndReason) {
  line = match reason {
    :full => protocol.closing_line("full", "the server has no room for this connection")
    :too_long => protocol.closing_line("too_long", "the limit is {protocol.max_line_size} bytes")
    :draining | :idle | :stopped(_) | :closed | :aborted => return
  }

  _ = Net.write(socket, line)
}
