// The lines of JSON that a terminal and the server exchange.
import json { Json }
import ./calls { Failure, Outcome, Request }
import ./vehicle { Vehicle }

pub const max_line_size = 256 << 10
const max_calls = 100
const max_id_size = 64

pub data Batch { id: Text, calls: List<Call> }
pub data Call { id: Text, request: Request }

data IdentifyVehicleArgs is Json { vin: Text }
data ListPartsArgs is Json { vehicle: Vehicle, repair: Text }

// Fails only if the replies couldn't be addressed. Any other mistake in a call belongs to that call
// alone, which is why a repeated name is let through here and refused in `read_request`.
pub fn read_batch(line: [u8]) -> Batch fails json.Error {
  options = json.Options { allow_duplicates: true, keep_deeper_raw: true }
  document = json.parse_with(line, options)
  document.deny_unknown_names(["batch", "calls"])

  var batch = Batch { id: document.at("batch").text(1, max_id_size), calls: [] }
  for node in document.at("calls").items() {
    if batch.calls.size == max_calls { fail node.error("is over the limit of {max_calls} calls") }
    id = node.at("id").text(1, max_id_size)
    if batch.calls.any(call => call.id == id) { fail node.at("id").error("is used twice") }

    request = read_request(node) catch failure { :malformed(failure) }
    batch.calls.push(Call { id, request })
  }

  batch
}

fn read_request(call: json.Node) -> Request fails Failure {
  read_method(call) catch json.Error(error) {
    fail Failure { code: :bad_call, message: error.public_message() }
  }
}

fn read_method(call: json.Node) -> Request {
  call.deny_unknown_names(["id", "method", "args"])
  if call.has_duplicate_names() { fail call.error("repeats a name in one object") }

  args = call.at("args")
  method = call.at("method").text()
  match method {
    "identify_vehicle" => :identify_vehicle(args.decode_strict<IdentifyVehicleArgs>().vin)
    "list_parts" => {
      ListPartsArgs { vehicle, repair } = args.decode_strict<ListPartsArgs>()
      :list_parts(vehicle, repair)
    }
    else => fail Failure { code: :unknown_method, message: "there is no method {method}" }
  }
}

pub fn Batch.reply_line(self, call: Size, outcome: Outcome) -> Text {
  head = json.object().put("batch", @id).put("id", @calls[call].id)
  line(match outcome {
    :answered(:vehicle(vehicle)) => head.put("result", vehicle)
    :answered(:parts(parts)) => head.put("result", parts)
    :failed(failure) => head.object("error", error_object(failure.code.name, failure.message))
  })
}

pub fn Batch.done_line(self) -> Text { line(json.object().put("batch", @id).put("done", true)) }

// The last line on a connection that the server is about to close.
pub fn closing_line(code: Str, message: Str) -> Text {
  line(json.object().object("error", error_object(code, message)))
}

fn error_object(code: Str, message: Str) -> json.Writer {
  json.object().text("code", code).text("message", message)
}

fn line(take object: json.Writer) -> Text { object.finish() + "\n" }
