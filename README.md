# Parts counter lookups

This is a TCP server for the terminals at an auto parts counter. The number on a customer's old part may have been replaced several times, or may now come only in a kit. The server follows those links to the cheapest complete set on the shelf that fits the vehicle. It can also plan what to pull and what to order, with a price and a day. Both kinds of answer allow for the parts that the customer brought.

## Running it
Build the server, and start it on the sample catalog:

    stet build
    tmp/main --listen 127.0.0.1:7040 --catalog sample/catalog.json

The batch in [sample/batch.json](sample/batch.json) identifies a truck, lists the parts for its water pump repair, and finds a set for them. It also looks up a mistyped VIN. Send it as one line from another bash:

    exec 3<>/dev/tcp/127.0.0.1/7040
    paste -s sample/batch.json >&3
    head -n 5 <&3

These are the replies. Calls that don't need each other's answers may finish in any order.

    {"batch":"1","id":"car","result":{"model":"2004 Ridgeway 1500","engine":"V6-3.8","built":"2004-02-16"}}
    {"batch":"1","id":"typo","error":{"code":"unknown_vehicle","message":"no vehicle has the VIN 1RT0"}}
    {"batch":"1","id":"job","result":{"WP-100":1,"GK-10":1,"BT-8":6}}
    {"batch":"1","id":"set","result":{"total":78.80,"is_cheapest":true,"parts":[{"part":"BT-8","name":"Bolt, M8 x 30","quantity":6,"price":0.80},{"part":"KT-1","name":"Water pump kit","quantity":1,"price":74.00,"contains":{"WP-400":1,"AD-40":1,"GK-10":1}}],"substitutions":[{"part":"WP-100","quantity":1,"reason":"replaced","by":{"WP-200":1}},{"part":"WP-200","quantity":1,"reason":"replaced","by":{"WP-300":1}},{"part":"WP-300","quantity":1,"reason":"replaced","by":{"WP-400":1,"AD-40":1}}]}}
    {"batch":"1","done":true}

The repair calls for the pump WP-100, which has been replaced three times, most recently by a pump and an adapter. The kit KT-1 has both of those and the gasket, so the set is that kit and six bolts, for 78.80. The mistyped VIN fails alone.

The server has no sign-in or quota, so run it on the shop's own network.

## The protocol
A batch is one line of JSON, `{"batch": ID, "calls": [{"id": ID, "method": …, "args": {…}}, …]}`, of at most 256 KiB and 100 calls. An id is a string of 1 to 64 characters. Each call gets a line with its `result` or its `error` when it finishes, and a `done` line ends the batch.

A *vehicle* is `{"engine": "V6-3.8", "built": "2004-02-16"}`. A *list* is `{"WP-100": 1, "BT-8": 6}`, with quantities from 1 to 9999. In place of either, `"@car"` stands for the result of the earlier call `car`.

| Method | Args | Result | Errors |
|-|-|-|-|
| `identify_vehicle` | `vin` | a vehicle | `unknown_vehicle` |
| `list_parts` | `vehicle`, `repair` | a list | `unknown_repair`, `repair_does_not_apply` |
| `find_set` | `vehicle`, `parts`: an array of lists, which are added up, and an optional `have`: one list | a set | `unknown_part`, `no_complete_set`, `too_complex`, `busy` |
| `plan_order` | the same, and an optional `within_days`, from 0 to 365 | a plan | `unknown_part`, `no_plan`, `too_complex`, `busy` |

A *set* has the `parts` to pull with the price of each, their `total`, and the `substitutions` that lead to them. A substitution's `reason` is `replaced`, `interchange` or `kit_contents`, and its `by` is for one of the old part.

A *plan* has what to `pull` and what to `order`, both in the form of a set's `parts`, and the `total` and `substitutions` of the two together. An order also has its `days`, and its `quantity` counts items, in whole packs. `ready_in_days` is the longest of those days, or 0. A plan reserves nothing and sends no order.

Without `within_days`, the soonest plan wins, and then the cheapest. With it, the cheapest that's ready by then wins, and then the soonest. Further ties go to the fewest items ordered, and then as for sets, which [NOTES.md](NOTES.md) describes.

`have` is what the customer brought. Those items cost nothing, are here at once and needn't be stocked. Otherwise they count as pulled items do: for their own numbers, for those that they replace or interchange with, or as a kit's contents. One that doesn't fit isn't used. The result then has `used`, a list of the items that it relies on, by their own numbers, and its `substitutions` lead to those too. `parts`, `pull`, `order` and `total` cover only what the shop sells. A null `have` or `within_days` counts as absent.

### Errors
An error has a `code` and a `message`, and its `parts` names the numbers to blame, if any are. `no_complete_set` and `no_plan` blame the numbers that couldn't be had even if each were asked for alone, with all of `have`, so they may blame none. `no_plan` also has `reasons`, with one of these for each number, as in `{"WP-900": "too_late"}`:

| Reason | Meaning |
|-|-|
| `too_late` | It has a plan, but not within `within_days`. |
| `nothing_fits` | It couldn't be had for this vehicle even if the shelf had no end of every part. |
| `unavailable` | Anything else stands in the way. |

Any call may also fail with `unknown_method`, `bad_call`, `bad_reference`, `dependency_failed`, or `stopped` (a bug, or out of memory). After `bad_batch`, `too_long` or `full`, which have no id, the connection is closed.

## The catalog
The catalog is one JSON file, as in [sample/catalog.json](sample/catalog.json). Its `vehicles` are listed by VIN. Its `repairs` are listed by name, and each has versions with their own `fits` and `parts`. Its `parts` are listed by number, and each has a `name` and any of these:

| Field | Meaning |
|-|-|
| `fits` | Engines, or `"*"` for all, each with an optional first (`from`) and last (`to`) build date |
| `stock` | `on_hand` and `price`, each up to a million |
| `order` | The `price` of one item, up to a million, its `days`, from 1 to 365, and an optional `pack`, from 1 to 9999. Up to a million items can be ordered, in whole packs |
| `replaced_by` | Lists, any one of which replaces this part, one way |
| `interchanges_with` | Numbers that replace it and that it replaces |
| `contains` | A list of loose parts, which makes it a kit |

To change the stock, rename a new file over the old one. The server takes it up within seconds, or logs what's wrong and keeps the old catalog.

## Rarer cases
**A part may now be sold in a kit.** A `replaced_by` list says so if it's just one of a kit that contains the part. The part is then found by opening that kit, and it also leads on to whatever replaces the kit or interchanges with it, however many steps away. All that stands for the kit counts for that one part, and for no other line. So if P's kit is replaced by K2, which holds P2 and G, then a list of P and G gets a K2 and another G. The step from the part to its kit is shown as `replaced`.

**A customer may bring an old kit.** It's opened for its own parts, even those that replaced it, but not for a kit that replaced it.

**A search may run long.** A hard line may take a few seconds, and then the search settles for its best answer so far, with `is_cheapest` or `is_best` false. If it has none by then, or is too large for a call's memory, it falls back on one that opens none of the shop's kits. Only the lines that share parts or kits with the hard one are affected. If the fallback finds nothing either, the reply is `too_complex`, unless some number is quickly seen to be short by itself. A list whose own numbers all fit, and can be had in time, is never `too_complex`. A plan that isn't called the best may get dearer with more days, or with more in `have`, but with `within_days` it never costs more than `find_set`'s set.

**The server may be shut down.** After SIGTERM, each batch that has begun gets every reply and its `done` line, so long as its terminal reads them, but a search that hasn't begun is `busy`. A batch that hasn't begun may go unanswered, so send it again once the server is back. The server exits with 0 within 15 seconds, and doesn't wait for idle terminals.

## What is proved and what is only tested
The proofs say what's true of an answer once there is one, even a fallback. Each covers one step of a batch. The code that joins the steps (`Batch.run` and src/talk.stet) is only tested, and so is reading the catalog's file or the values that a call writes out, such as a date or a quantity.

Where a rule is *checked*, a proved check runs on every search, and the call is `stopped` if it fails. Much of what's only tested is compared, in small random shops, with a slow "clerk" that tries everything (src/model.tests).

- **Every part fits.** It's proved that each part that's pulled, ordered or used from `have` fits the engine and build date, and so does everything in each kit.
- **Every quantity is covered.** It's proved that a search starts from exactly the sum of the call's lists, and from the call's own `have`. That the answer covers that sum is checked.
- **The prices and days are the catalog's.** That is proved, and so is that a set orders nothing and a plan keeps to `within_days`. It's checked that an answer takes no more than is on the shelf, and orders whole packs, up to a million of a number.
- **A replacement is never followed backward.** It's proved that each substitution is the catalog's, in its direction. It's also proved that a number which every line has replaced is never pulled, ordered or used, though it may come inside a kit, and a brought kit doesn't count as replaced by its own parts. It's checked that no old kit is opened while the answer makes up a kit that replaced it, or follows a part that replaced it to that part's own kit. Nor is one of the shop's opened while the answer calls for a part in it that replaced it. Loading checks that no chain leads back to a replaced number, except through a part's own kit. Telling which lists name such a kit, and blocking every way back through one, are only tested.
- **The customer isn't charged for what they brought.** It's proved that those items cost nothing and take no days. It's checked that no more are used than were brought, and that no item or pack is sold while as many of that very number go unused. That they also count for other numbers, or as a kit's contents, is only tested, and on thousands of lines the last fallback may miss it.
- **The answer is the best one.** This is only tested. That goes for finding an answer whenever there is one, its price, day and ties, opening an old kit wherever it may be, and whom a failure blames and why.
- **A long search still gives a fair answer.** This is only tested too. Searches that are starved of steps never wrongly say that an answer is the best or that there's none, and they keep rules 9 to 12 of NOTES.md. Random short lists get a sure answer in a tenth of the steps, though a few with orders and families of kits take a second or settle. A search's time and memory are tested on large catalogs, and its count of memory is an estimate.
- **A failure reaches only the calls that needed it.** It's proved that an accepted `"@id"` stands for the one earlier call with that id, and that a search gets as many lists as were sent. It's proved that each call gets exactly one reply, unless the batch is cut off, and starts with the very answers that were sent for the calls that it refers to. It's given up only if one of those failed, and is never left waiting while none is running.
- **A reply says what was found.** It's proved that a VIN gets its own vehicle and a repair gets a version that fits, and that either fails only if the catalog has none. It's proved that a reply has its call's id and result, or its error's code, blamed numbers and reasons. That includes each quantity, price, day and substitution, the exact `total`, `ready_in_days` and `used`.
- **A batch sees one catalog.** The compiler checks that a batch can't fetch a newer one, and it's proved that loading changes nothing in it. Reloading, and which catalogs are refused, are only tested.
- **The server stays up.** Hang-ups, shutdowns, overload, a call that runs out of memory and the largest requests are only tested.

To run all of that, use `stet prove --thorough` and then `stet test --thorough --scripts`.
