# Parts counter lookups

A TCP server for the terminals at an auto parts counter. In one batch, a terminal identifies a vehicle, lists the parts for a repair, and gets the cheapest complete set on the shelf, found through replaced numbers, interchanges and kits.

    stet build
    tmp/main --listen 127.0.0.1:7040 --catalog sample/catalog.json

Then, in another bash, send [sample/batch.json](sample/batch.json) as one line:

    exec 3<>/dev/tcp/127.0.0.1/7040
    paste -s sample/batch.json >&3
    head -n 5 <&3

The repair calls for the pump WP-100, which has been replaced three times, lastly by a pump and an adapter. The set comes to 78.80: the kit KT-1, which has both of those and the gasket, and six bolts. The call `typo` fails alone.

## The protocol
A batch is one line of JSON, `{"batch": ID, "calls": [{"id": ID, "method": …, "args": {…}}, …]}`, of at most 256 KiB and 100 calls. An id is a string of 1 to 64 characters. Each call gets a line when it finishes, in any order, and a last line ends the batch:

    {"batch":"1","id":"typo","error":{"code":"unknown_vehicle","message":"no vehicle has the VIN 1RT0"}}
    {"batch":"1","id":"job","result":{"WP-100":1,"GK-10":1,"BT-8":6}}
    {"batch":"1","done":true}

A *vehicle* is `{"engine": "V6-3.8", "built": "2004-02-16"}`. A *list* is `{"WP-100": 1, "BT-8": 6}`, with quantities from 1 to 9999. In place of either, `"@car"` stands for the result of the earlier call `car`.

| Method | Args | Result | Errors |
|-|-|-|-|
| `identify_vehicle` | `vin` | a vehicle | `unknown_vehicle` |
| `list_parts` | `vehicle`, `repair` | a list | `unknown_repair`, `repair_does_not_apply` |
| `find_set` | `vehicle`, and `parts`: an array of lists, which are added up | a set | `unknown_part`, `no_complete_set`, `too_complex`, `busy` |

A *set* has the `parts` to pull with the price of each, their `total`, and the `substitutions` that lead to them, whose `by` is for one of the old part. Its `is_cheapest` is false if the search ran long and settled for the best set so far.

An error's `parts` names the numbers to blame, if any are. Any call may also fail with `unknown_method`, `bad_call`, `bad_reference`, `dependency_failed`, or `stopped` (a bug, or out of memory). After `bad_batch`, `too_long` or `full`, which have no id, the connection is closed.

## The catalog
It's one JSON file of `vehicles`, `repairs` and `parts`, as in [sample/catalog.json](sample/catalog.json). To change the stock, rename a new file over it. The server takes it up within seconds, or logs what's wrong and keeps the old one. A part has a `name`, and any of these:

| Field | Meaning |
|-|-|
| `fits` | Engines, or `"*"` for all, each with an optional first (`from`) and last (`to`) build date |
| `stock` | `on_hand` and `price`, each up to a million |
| `replaced_by` | Lists, any one of which replaces this part, one way |
| `interchanges_with` | Numbers that replace it and that it replaces |
| `contains` | A list of loose parts, which makes it a kit |

## How sure it is
**Proved** of the set that a search returns:
- Every part, and everything in each kit, fits the engine and build date, and each part has the shelf's price.
- Every substitution is one that the catalog lists, in the direction that it allows.

**Proved** of the rest:
- A search's lists add up to exactly the quantities that it looks for.
- A batch's schedule starts a call at most once, and only when the calls that it needs have answered. It gives a call up only if one of those failed, and never leaves one waiting while none is running.

**Checked at run time,** by checks that are proved to let nothing wrong through:
- On every search, that the set covers every quantity and takes no more than is on the shelf.
- On every load, that no chain of substitutions leads from a one-way replacement back to the old number.

**Only tested:** that a set is found whenever there is one, and is the cheapest (against a model that tries everything); that an old kit isn't opened for the kit that replaced it; finding a vehicle and a repair; reading batches, carrying out the schedule and writing replies; and reloading. `busy` was only tried by hand, and `full` is untested.
