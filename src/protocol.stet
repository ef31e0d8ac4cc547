// The lines of JSON that a terminal and the server exchange.
import json { Json }
import ./batch { Batch, Call }
import ./blame { Obstacle }
import ./calls { Code, Failure, Input, Outcome, Request }
import ./listing { Days, Listing, Money, PartList, PartNumber, Reason, Substitution, max_days }
import ./part_set { PartSet, Pick, Swap }
import ./vehicle { Vehicle }

pub const max_line_size = 256 << 10
const max_calls = 100
const max_id_size = 64

data Reply<T> { batch: Text, id: Text, result: T }
Reply<T: Json + Owned> is Json

data ErrorReply is Json { batch: Text, id: Text, error: Refusal }

data Refusal {
  code: Code,
  message: Text,
  parts: List<PartNumber>?,
  reasons: Map<PartNumber, Obstacle>?,
}

data SetReply is Json {
  total: Money,
  is_cheapest: Bool,
  parts: List<PickReply>,
  used: Used,
  substitutions: List<SwapReply>,
}

data PlanReply is Json {
  total: Money,
  ready_in_days: Int,
  is_best: Bool,
  pull: List<PickReply>,
  order: List<PickReply>,
  used: Used,
  substitutions: List<SwapReply>,
}

// The customer's items that an answer relies on. It's there just if the call has a `have`.
type Used = Map<PartNumber, Int>?

data PickReply {
  part: PartNumber,
  name: Text,
  quantity: Int,
  price: Money,
  days: Int?,  // only if it's ordered
  contains: PartList?,
}

data SwapReply { part: PartNumber, quantity: Int, reason: Reason, by: PartList }

// Fails only if the replies couldn't be addressed. Any other mistake in a call belongs to that call
// alone, which is why a repeated name is let through here and refused in `read_request`.
pub fn read_batch(line: [u8]) -> Batch fails json.Error {
  // Each call has an id of its own, and refers only to earlier calls.
  claim if succeeds {
    every at, call in result.calls {
      every other in 0..at { result.calls[other].id != call.id }
        and every used: Size { used < at or not call.request.refers_to(used) }
    }
  }

  options = json.Options { allow_duplicates: true, keep_deeper_raw: true }
  document = json.parse_with(line, options)
  document.deny_unknown_names(["batch", "calls"])
  if document.root().entries().count() > 2 { fail document.root().error("repeats a name") }

  batch_id = document.at("batch").text(1, max_id_size)
  var earlier = List<Call>()
  for node in document.at("calls").items() {
    if earlier.size == max_calls { fail node.error("is over the limit of {max_calls} calls") }
    id = node.at("id").text(1, max_id_size)
    if earlier.any(call => call.id == id) { fail node.at("id").error("is used twice") }

    request = read_request(node, earlier) catch error {
      match error {
        Failure(failure) => :malformed(failure)
        json.Error(wrong) =>
          :malformed(Failure { code: :bad_call, message: wrong.public_message() })
      }
    }

    earlier.push(Call { id, request })
  }

  Batch { id: batch_id, calls: earlier }
}

fn read_request(call: json.Node, earlier: [Call]) -> Request {
  claim if succeeds {
    every used: Size { used < earlier.size or not result.refers_to(used) }
  }

  // Each "@id" stands for the call that has that id, and no list is left out.
  claim if succeeds
      and result is :list_parts(vehicle, _)
        | :find_set(vehicle, _, _)
        | :plan_order(vehicle, _, _, _) {
    is_named_by(vehicle.used_call(), call.at("args").at("vehicle"), earlier)
  }

  claim if succeeds and result is :find_set(_, lists, _) | :plan_order(_, lists, _, _) {
    nodes = call.at("args").at("parts").items().list()
    lists.size == nodes.size
      and every at, list in lists { is_named_by(list.used_call(), nodes[at], earlier) }
  }

  claim if succeeds and result is :find_set(_, _, have) | :plan_order(_, _, have, _) {
    node = call.at("args").at("have")
    if have is some(list) {
      node.has_value() and is_named_by(list.used_call(), node, earlier)
    } else {
      not node.has_value()
    }
  }

  call.deny_unknown_names(["id", "method", "args"])
  if call.has_duplicate_names() { fail call.error("repeats a name in one object") }

  args = call.at("args")
  method = call.at("method").text()
  match method {
    "identify_vehicle" => {
      args.deny_unknown_names(["vin"])
      :identify_vehicle(args.at("vin").text())
    }
    "list_parts" => {
      args.deny_unknown_names(["vehicle", "repair"])
      :list_parts(read_input<Vehicle>(args.at("vehicle"), earlier), args.at("repair").text())
    }
    "find_set" => {
      args.deny_unknown_names(["vehicle", "parts", "have"])
      vehicle = read_input<Vehicle>(args.at("vehicle"), earlier)
      :find_set(vehicle, read_lists(args.at("parts"), earlier), read_have(args.at("have"), earlier))
    }
    "plan_order" => {
      args.deny_unknown_names(["vehicle", "parts", "have", "within_days"])
      vehicle = read_input<Vehicle>(args.at("vehicle"), earlier)
      within_days = args.at("within_days").opt_int(0, max_days).map(days => Days(days))
      :plan_order(
        vehicle,
        read_lists(args.at("parts"), earlier),
        read_have(args.at("have"), earlier),
        within_days,
      )
    }
    else => fail Failure { code: :unknown_method, message: "there is no method {method}" }
  }
}

fn read_lists(node: json.Node, earlier: [Call]) -> List<Input<PartList>> {
  claim if succeeds {
    nodes = node.items().list()
    result.size == nodes.size
      and every at, list in result { is_named_by(list.used_call(), nodes[at], earlier) }
  }

  node.items().list().map(list => read_input<PartList>(list, earlier))
}

fn read_have(node: json.Node, earlier: [Call]) -> Input<PartList>? {
  claim if succeeds { (result is not none) == node.has_value() }
  claim if succeeds and result is some(list) { is_named_by(list.used_call(), node, earlier) }

  if node.has_value() { read_input<PartList>(node, earlier) } else { none }
}

spec fn is_named_by(used_call: Size?, node: json.Node, earlier: [Call]) -> Bool {
  text = node.as_text() else return used_call is none
  if not text.starts_with("@") { return used_call is none }
  used_call is some(at) and earlier.get(at) is some(call) and call.id == text[1..]
}

// Reads a T, or a reference such as "@car", which stands for the answer of the call "car".
fn read_input<T: Json + Owned>(node: json.Node, earlier: [Call]) -> Input<T> {
  id = node.as_text()?.strip_prefix("@") else return :given(node.decode_strict<T>())
  position = earlier.find_where(call => call.id == id)
    else fail Failure { code: :bad_reference, message: "no earlier call has the id {id}" }
  :answer_of(position)
}

pub fn reply_line(listing: Listing, batch: Batch, call: Size, outcome: Outcome) -> Text {
  // A terminal that reads the line gets the batch's id, the call's id and the call's outcome.
  claim match outcome {
    :answered(:vehicle(vehicle)) => {
      json.try_decode<Reply<Vehicle>>(result)
        == Reply { batch: batch.id, id: batch.calls[call].id, result: vehicle }
    }
    :answered(:parts(parts)) => {
      json.try_decode<Reply<PartList>>(result)
        == Reply { batch: batch.id, id: batch.calls[call].id, result: parts }
    }
    :answered(:set(set, is_cheapest)) => {
      json.try_decode<Reply<SetReply>>(result) is some(reply)
        and reply.batch == batch.id
        and reply.id == batch.calls[call].id
        and reply.result.is_cheapest == is_cheapest
        and reply.result.describes(listing, set)
        and (reply.result.used is not none) == batch.calls[call].request.gives_have()
    }
    :answered(:plan(plan, is_best)) => {
      json.try_decode<Reply<PlanReply>>(result) is some(reply)
        and reply.batch == batch.id
        and reply.id == batch.calls[call].id
        and reply.result.is_best == is_best
        and reply.result.describes(listing, plan)
        and (reply.result.used is not none) == batch.calls[call].request.gives_have()
    }
    :failed(failure) => {
      json.try_decode<ErrorReply>(result) is some(reply)
        and reply.batch == batch.id
        and reply.id == batch.calls[call].id
        and reply.error.describes(failure)
    }
  }

  id = batch.calls[call].id
  shows_used = batch.calls[call].request.gives_have()
  text = match outcome {
    :answered(:vehicle(vehicle)) => json.encode(Reply { batch: batch.id, id, result: vehicle })
    :answered(:parts(parts)) => json.encode(Reply { batch: batch.id, id, result: parts })
    :answered(:set(set, is_cheapest)) => {
      json.encode(Reply {
        batch: batch.id,
        id,
        result: set_reply(listing, set, is_cheapest, shows_used),
      })
    }
    :answered(:plan(plan, is_best)) => {
      json.encode(Reply {
        batch: batch.id,
        id,
        result: plan_reply(listing, plan, is_best, shows_used),
      })
    }
    :failed(failure) => json.encode(ErrorReply { batch: batch.id, id, error: refusal(failure) })
  }

  text + "\n"
}

spec fn Refusal.describes(self, failure: Failure) -> Bool {
  @code == failure.code
    and (@parts else []) == failure.parts
    and if @reasons is some(reasons) {
      reasons == failure.reasons
    } else {
      failure.reasons.size == 0
    }
}

spec fn SetReply.describes(self, listing: Listing, set: PartSet) -> Bool {
  sold = set.picks.filter(pick => not pick.item.is_brought)
  @parts.size == sold.size
    and every at, pick in sold { @parts[at].describes(listing, pick) }
    and is_used_by(@used, set)
    and @substitutions.size == set.swaps.size
    and every at, swap in set.swaps { @substitutions[at].describes(swap) }
    and @total.units == set.picks.sum(pick => pick.item.price.units * pick.quantity)
}

spec fn PlanReply.describes(self, listing: Listing, plan: PartSet) -> Bool {
  (pulled, ordered) = (plan.pulled(), plan.ordered())
  @pull.size == pulled.size
    and every at, pick in pulled { @pull[at].describes(listing, pick) }
    and @order.size == ordered.size
    and every at, pick in ordered { @order[at].describes(listing, pick) }
    and is_used_by(@used, plan)
    and @ready_in_days == plan.ready_in_days()
    and @substitutions.size == plan.swaps.size
    and every at, swap in plan.swaps { @substitutions[at].describes(swap) }
    and @total.units == plan.picks.sum(pick => pick.item.price.units * pick.quantity)
}

spec fn is_used_by(used: Used, set: PartSet) -> Bool {
  counts = used else return true
  every number: PartNumber { (counts.get(number) else 0) == set.count_used(number) }
}

spec fn PickReply.describes(self, listing: Listing, pick: Pick) -> Bool {
  @part == pick.item.part
    and @quantity == pick.quantity
    and @price == pick.item.price
    and (@days else 0) == pick.item.days
    and listing.parts.get(@part) is some(listed)
    and @name == listed.name
    and if @contains is some(contents) {
      contents == listed.contains
    } else {
      listed.contains.size == 0
    }
}

spec fn SwapReply.describes(self, swap: Swap) -> Bool {
  Substitution { part, reason, by } = swap.substitution
  @part == part
    and @quantity == swap.times
    and @by == by
    and @reason == if reason is :own_kit { :replaced } else { reason }
}

fn refusal(failure: Failure) -> Refusal {
  claim result.describes(failure)

  Failure { code, message, parts, reasons } = failure
  Refusal {
    code,
    message,
    parts: if parts.is_empty() { none } else { parts },
    reasons: if reasons.is_empty() { none } else { reasons },
  }
}

fn set_reply(listing: Listing, set: PartSet, is_cheapest: Bool, shows_used: Bool) -> SetReply {
  claim result.describes(listing, set) and result.is_cheapest == is_cheapest
  claim (result.used is not none) == shows_used

  SetReply {
    total: set.total(),
    is_cheapest,
    parts: set.sold().map(pick => pick_reply(listing, pick)),
    used: if shows_used { set.used() } else { none },
    substitutions: set.swaps.map(swap_reply),
  }
}

fn plan_reply(listing: Listing, plan: PartSet, is_best: Bool, shows_used: Bool) -> PlanReply {
  claim result.describes(listing, plan) and result.is_best == is_best
  claim (result.used is not none) == shows_used

  PlanReply {
    total: plan.total(),
    ready_in_days: plan.ready_in_days(),
    is_best,
    pull: plan.pulled().map(pick => pick_reply(listing, pick)),
    order: plan.ordered().map(pick => pick_reply(listing, pick)),
    used: if shows_used { plan.used() } else { none },
    substitutions: plan.swaps.map(swap_reply),
  }
}

fn pick_reply(listing: Listing, pick: Pick) -> PickReply {
  part = listing.parts[pick.item.part]
  PickReply {
    part: pick.item.part,
    name: part.name,
    quantity: pick.quantity,
    price: pick.item.price,
    days: if pick.item.is_ordered() { pick.item.days } else { none },
    contains: if part.is_kit() { part.contains } else { none },
  }
}

fn swap_reply(swap: Swap) -> SwapReply {
  Substitution { part, reason, by } = swap.substitution

  // The catalog lists a part's own kit as a replacement.
  SwapReply {
    part,
    quantity: swap.times,
    reason: if reason is :own_kit { :replaced } else { reason },
    by,
  }
}

pub fn done_line(batch: Batch) -> Text {
  line(json.object().put("batch", batch.id).put("done", true))
}

// The last line on a connection that the server is about to close.
pub fn closing_line(code: Str, message: Str) -> Text {
  line(json.object().object("error", error_object(code, message)))
}

fn error_object(code: Str, message: Str) -> json.Writer {
  json.object().text("code", code).text("message", message)
}

fn line(take object: json.Writer) -> Text { object.finish() + "\n" }
