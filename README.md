# Parts counter lookups

A TCP server for the terminals at an auto parts counter. In one batch, a terminal identifies a vehicle, lists the parts for a repair, and gets the cheapest complete set on the shelf, found through replaced numbers, interchanges and kits. It can also get a plan of what to pull and what to order, with a price and a day. Both allow for the parts that the customer brought.

    stet build
    tmp/main --listen 127.0.0.1:7040 --catalog sample/catalog.json

Then, in another bash, send [sample/batch.json](sample/batch.json) as one line:

    exec 3<>/dev/tcp/127.0.0.1/7040
    paste -s sample/batch.json >&3
    head -n 5 <&3

The repair calls for the pump WP-100, which has been replaced three times, lastly by a pump and an adapter. The set comes to 78.80: the kit KT-1, which has both of those and the gasket, and six bolts. The call `typo` fails alone.

There's no sign-in or quota, so run it on the shop's own network.

## The protocol
A batch is one line of JSON, `{"batch": ID, "calls": [{"id": ID, "method": …, "args": {…}}, …]}`, of at most 256 KiB and 100 calls. An id is a string of 1 to 64 characters. Each call gets a line when it finishes, in any order, and a last line ends the batch:

    {"batch":"1","id":"typo","error":{"code":"unknown_vehicle","message":"no vehicle has the VIN 1RT0"}}
    {"batch":"1","id":"job","result":{"WP-100":1,"GK-10":1,"BT-8":6}}
    {"batch":"1","done":true}

A *vehicle* is `{"engine": "V6-3.8", "built": "2004-02-16"}`. A *list* is `{"WP-100": 1, "BT-8": 6}`, with quantities from 1 to 9999. In place of either, `"@car"` stands for the result of the earlier call `car`.

| Method | Args | Result | Errors |
|-|-|-|-|
| `identify_vehicle` | `vin` | a vehicle | `unknown_vehicle` |
| `list_parts` | `vehicle`, `repair` | a list | `unknown_repair`, `repair_does_not_apply` |
| `find_set` | `vehicle`, `parts`: an array of lists, which are added up, and an optional `have`: one list | a set | `unknown_part`, `no_complete_set`, `too_complex`, `busy` |
| `plan_order` | the same, and an optional `within_days`, from 0 to 365 | a plan | `unknown_part`, `no_plan`, `too_complex`, `busy` |

A *set* has the `parts` to pull with the price of each, their `total`, and the `substitutions` that lead to them, whose `by` is for one of the old part. Its `is_cheapest` is false if the search ran long and settled for the best set so far. If it had none by then, or was too large for a call's memory, it falls back on one that opens none of the shop's kits. If that finds nothing either, the reply is `too_complex`, unless some number is quickly seen to be short by itself. A list whose own numbers all fit and are on the shelf always gets a set.

A hard line may take a few seconds. It settles or falls back only with the lines that share its parts or kits, so the others cost what they do alone. No answer sells an item or a pack that could simply be put back, keeping its substitutions.

A *plan* has what to `pull` and what to `order`, both in the form of a set's `parts`, and the `total` and `substitutions` of the two together. An order also has its `days`, and its `quantity` counts items, in whole packs. `ready_in_days` is the longest of those days, or 0. A plan reserves nothing and sends no order.

Without `within_days`, the soonest plan wins, and then the cheapest. With it, the cheapest that's ready by then wins, and then the soonest. Further ties go to the fewest items ordered, and then as for sets. `is_best` is false if the search ran long and settled or fell back. A list whose own numbers all fit, and can be had in time, is never `too_complex`. Whenever `find_set` would return a set, a plan with any `within_days` costs no more. Apart from that, a plan that isn't called the best may get dearer with more days, or with more in `have`.

`have` is what the customer brought. Those items cost nothing, are here at once and needn't be stocked. Otherwise they count as pulled items do: for their own numbers, for those that they replace or interchange with, or as a kit's contents. One that doesn't fit isn't used. An old kit that was brought is opened for its own parts, even those that replaced it, but not for a kit that replaced it. On thousands of lines, the very last fallback may sell a number that a brought part could stand for. The result then has `used`, a list of the items that it relies on, by their own numbers, and its `substitutions` lead to those too. `parts`, `pull`, `order` and `total` cover only what the shop sells. A null `have` or `within_days` counts as absent.

`no_complete_set` and `no_plan` blame the numbers that couldn't be had even if each were asked for alone, with all of `have`, so they may blame none. The `reasons` of `no_plan` gives one of these for each, as in `{"WP-900": "too_late"}`:

| Reason | Meaning |
|-|-|
| `too_late` | It has a plan, but not within `within_days` |
| `nothing_fits` | It couldn't be had for this vehicle even if the shelf had no end of every part |
| `unavailable` | Anything else |

An error's `parts` names the numbers to blame, if any are. Any call may also fail with `unknown_method`, `bad_call`, `bad_reference`, `dependency_failed`, or `stopped` (a bug, or out of memory). After `bad_batch`, `too_long` or `full`, which have no id, the connection is closed.

After SIGTERM, each batch that has begun gets every reply and its `done` line, so long as its terminal reads them, but a search that hasn't begun is `busy`. A batch that hasn't begun may go unanswered, so send it again once the server is back. The server exits with 0 within 15 seconds, and doesn't wait for idle terminals.

## The catalog
It's one JSON file of `vehicles`, `repairs` and `parts`, as in [sample/catalog.json](sample/catalog.json). To change the stock, rename a new file over it. The server takes it up within seconds, or logs what's wrong and keeps the old one. A part has a `name`, and any of these:

| Field | Meaning |
|-|-|
| `fits` | Engines, or `"*"` for all, each with an optional first (`from`) and last (`to`) build date |
| `stock` | `on_hand` and `price`, each up to a million |
| `order` | The `price` of one item, up to a million, its `days`, from 1 to 365, and an optional `pack`, from 1 to 9999. Up to a million items can be ordered, in whole packs |
| `replaced_by` | Lists, any one of which replaces this part, one way. One that's just one of a kit that contains this part says that it's now sold in that kit (see below) |
| `interchanges_with` | Numbers that replace it and that it replaces |
| `contains` | A list of loose parts, which makes it a kit |

A part that's now sold in a kit is found by opening that kit, and it also leads on to whatever replaces the kit or interchanges with it, however many steps away. All that stands for the kit then counts for that one part, and for no other line. So if P's kit is replaced by K2, which holds P2 and G, then a list of P and G gets a K2 and another G. The step from the part to its kit is shown as `replaced`.

## How sure it is
The proofs say what's true of an answer once there is one. That a set or plan is found, and that it's the cheapest or the soonest, is only tested.

Each proof covers one step of a batch. The code that joins the steps (`Batch.run` and src/talk.stet) is only tested. So is reading the catalog's file, and the values that a call writes out, such as a build date or a quantity.

**Proved** of any set or plan that a call returns, even a fallback:
- Every part that's pulled, ordered or used from `have` fits the vehicle's engine and build date, and so does everything in each kit.
- Each part that's pulled has the shelf's price. The customer's items that are used cost nothing and take no days.
- A set orders nothing. Each part that a plan orders has the catalog's price and days, and none takes longer than the call's `within_days`.
- The search starts from exactly the quantities that the call's lists add up to, and from the call's own `have`.
- Every substitution is one that the catalog lists, in the direction that it allows.
- If every number on a call's lists has replaced some old number, however many steps back, that old number is never pulled, ordered or used from `have`. It may still come inside a kit. A kit in `have` doesn't count as replaced by its own parts.

**Proved** of a catalog that loads: nothing in it is changed. Telling which `replaced_by` lists name a part's own kit is only tested.

**Proved** of the other steps of a batch:
- Reading: a `"@id"` that's accepted stands for the one earlier call with that id, and a search gets as many lists as were sent.
- Scheduling: no call gets two replies, and each gets one unless the batch is cut off. A call starts with the very answers that were sent for the calls that it refers to. It's given up only if one of those failed, and is never left waiting while none is running.
- Answering: a VIN gets its own vehicle, and a repair gets the parts of a version that fits the vehicle. Either fails only if the catalog has none.
- Writing: a reply has its call's id and result, or its error's code, blamed numbers and reasons. A set or plan lists just what the shop sells, with quantities, prices and days, and its substitutions. `total` is the exact sum, `ready_in_days` is the longest wait, and any `used` counts just the customer's items that the answer takes.

**Checked by the compiler:** once a batch has begun, nothing in it can fetch a newer catalog.

**Checked on every search,** by checks that are proved to let nothing wrong through. If one fails, the call is `stopped`.
- The set or plan covers every quantity in the call's lists.
- It takes no more than is on the shelf or in `have`, and orders whole packs, up to a million of a number.
- It opens no old kit while it makes up a kit that replaced that one, or follows a part that replaced it to that part's own kit. Nor does it open one of the shop's while it calls for a part in it that replaced it.
- The customer isn't sold a part while one of that very number in `have` goes unused. A pack isn't ordered while a whole pack's worth goes unused.

That last check covers only the number on the box. That a brought part also counts for an older or interchanging number, or as a kit's contents, is only tested. On a list of thousands of lines, a fallback may miss it and sell the part anyway.

**Checked on every load,** by a proved check: no chain of substitutions leads from a one-way replacement back to the old number, except through a part's own kit. A search looks for such a way back in its own answer, but that it finds every one is only tested.

**Only tested:**
- Against a "clerk", a slow model that tries everything, in small random shops: that a set is found whenever there is one, that it's the cheapest, how ties are broken, that an old kit is opened wherever it may be, which numbers `no_complete_set` blames, and which catalogs are circular.
- Against that clerk, with searches starved of steps: that the fallback opens none of the shop's kits and finds a set whenever there's such a one, and that `is_cheapest` and `no_complete_set` are never wrong.
- Against that clerk, trying every day: that a plan is found whenever there is one, that it's the best, how its ties are broken, and whom `no_plan` blames and why. With too few steps, that `is_best`, `no_plan` and its reasons are never wrong, and that a list whose own numbers can be had gets a plan.
- Against that clerk, where groups list a great many interchanges: the best set.
- Against that clerk, where parts are now sold in kits: the best plan, or whom `no_plan` blames and why.
- Against that clerk, with `have`: the best set and plan, their ties, who's blamed and why, and a fallback's price and day. On longer lists, that `have` doesn't make the best plan dearer. It can make one dearer whose `is_best` is false.
- Against that clerk, that easy lines keep their price wherever they're listed among hard ones. With too few steps, that nothing that's sold could be put back, even by opening a kit that's left over or that the customer brought.
- That a plan with `within_days` costs no more than `find_set`'s set, however few the steps, and that what's in the customer's own kit costs nothing.
- That a plan without `within_days` gets the set that `find_set` would, if there is one, and that planning a list's unrelated lines separately doesn't change the price or day.
- That random ten-line lists get a sure answer, for a set or a plan, in a tenth of a search's steps, and that a long list whose own numbers are all stocked gets a set, in catalogs of 8 shapes.
- That random six-line lists get a sure set in a tenth of the steps, where parts lead through families of kits. With orders too, a few such lists take a second or settle.
- That a search keeps within a call's memory, and still finds a list that's on the shelf, in six kinds of catalog that are too large to search. Its count of memory is an estimate.
- That the size of the numbers doesn't change the solver's answer, on random problems, and that a search's steps limit its time and an unstocked number is still named, on large catalogs of 16 shapes.
- On random batches, in varied orders: that calls with several references fail together just as they should.
- By examples: what a search says when it runs short of steps; reading a VIN, a repair's name, `within_days`, or a vehicle or list that's written out; that `used` is there just when there's a `have`; what the last fallbacks make of `have`; the other reasons to refuse a catalog; reloading, also in mid-batch; hang-ups; shutdowns; a call that takes too much memory, and its second attempt; and `full`.
- On the built server: the largest requests, a hard line before a thousand easy ones, `busy` under overload, a shutdown in mid-batch, and its peak memory under a runaway search.
