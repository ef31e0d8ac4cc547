# Notes

## Open questions
- Should an old kit that I brought be opened for a number that only interchanges with one of its own parts? Say that K holds G, and is replaced by P2 and G. Now a list of just G's twin leaves K shut, since the twin still counts as having replaced K.
- Should a part's own kit be sold whole for that part, where it has to stay shut as an old kit? Now it isn't: the part is followed only to what stands for the kit, which may cost more.

## Rules that always hold
Rules 1 to 4, 8 and 10 to 14 hold of a fallback as of any other answer. Rules 1 to 3 also hold of a plan, whose pulled and ordered parts make one set. A set includes the items in `have` that it uses.

1. I'm never offered a part that doesn't fit my engine and build date, not even inside a kit.
2. A one-way replacement is never followed backward: if I need the new number, I'm not handed the old one for it.
3. A set covers every quantity that I need. I never get half a set.
4. Everything in a set from `find_set` is on the shelf, unless I brought it.
5. I don't pay more than I have to, and I get a kit where it costs less, unless the search had to stop early. I'm told that a set is the cheapest, or that there's none, only when that's so.
6. When a call fails, only the calls that needed its answer fail with it, even if it ran out of memory.
7. Once my batch has begun, each call gets exactly one reply, whatever order the calls finish in, and even through a shutdown.
8. I can keep a plan's promise: what it pulls is on the shelf, what it orders can be ordered in that quantity at that price, and it's all here by `ready_in_days`, which is never past my `within_days`.
9. I'm told that a plan is the best, that there's none, or why, only when that's so.
10. I'm not charged for a part that I brought, and I'm never counted as having more of it than I said. But on thousands of lines, the very last fallback may sell me a number that my part could stand for.
11. If my list's own numbers all fit and are on the shelf, I get a set, however the catalog links them to others.
12. A line that's easy alone, and shares no parts or kits with the hard ones, costs what it does alone, wherever I list it.
13. I'm never sold an item or a pack that I could simply put back, keeping the same substitutions.
14. Being willing to wait never costs me more than the shelf's set: if `find_set` has a set, a plan with any `within_days` costs no more.

## Other rules
- A lookup returns one set. It reserves and sells nothing, so two terminals can both be offered the last pump.
- A vehicle with a field that the server doesn't know is `bad_call`, so that nobody takes that field to have been checked for fit.
- A repair's list has no limit, and a batch holds all of its sets until it ends. So 98 searches take 100 MB for a repair of 1,000 parts, and nearly 2 GB for one of 20,000.
- VINs, part numbers, engines and repair names match exactly, including case and hyphens. A part number has 1 to 64 bytes.
- An old number that's still in stock is sold for itself. The number that's asked for, and those on the way, needn't fit or be stocked.
- A part with no `fits` fits nothing, and so neither does a kit that contains it. That goes for what the customer brought too, and no piece of such a kit is used.
- One quantity may be met by a mix of old, new and interchangeable parts.
- A kit that's asked for may be made up from loose parts or other kits, and a cheaper kit may leave parts over.
- A kit that has been replaced may still be opened for its parts. But not in a set that makes up a kit that replaced it, or that calls for a part of its own that replaced it, or for a call that asks only for numbers that replaced it. Rule 2 comes before rule 5 here.
- A part that's now sold in a kit may be followed to what stands for that kit, even where that leads back to the part. But a set's substitutions never lead from a number to one that it replaced and that the set supplies or makes up, even for another line. And following the part keeps shut any kit that it replaced.
- For a kit that the customer brought, a part that's in it doesn't count as having replaced it. The kit is opened only if some number on the list that hasn't replaced it leads to one of its parts.
- A pump that the customer brought still needs its adapter, where a number was replaced by both.
- Among sets of one price, the one with the fewest kits wins, and then the one with the fewest items and substitutions. A kit that's sold for its own number isn't a substitution.
- In a tie, the customer's items count as pulled items do, and the customer's kits as kits. So an item goes unused if a kit or a pack that's bought anyway covers its line. But the customer's item is used before the shop's of the same number, even a free one.
- With `have`, a search finds the price first, and then breaks the tie. If it runs long on the tie, `is_cheapest` or `is_best` is false even at a total of 0.00. A fallback doesn't break ties over the customer's items.
- `no_complete_set` blames the numbers that couldn't be had even if each were asked for alone, with all of `have`, so it may blame none. If the search runs out of steps while it finds those, its message says that there may be more. Each number gets a quick look, wherever it's listed.
- A catalog is refused if it mentions an unknown part, has an empty replacement or repair, has a kit inside a kit, or has two versions of a repair for one vehicle.
- It's also refused if replacements or contents lead back to where they began. That includes a part replaced by itself plus an adapter, by two of its kit, or by its kit and anything else.
- A search has a fixed number of steps, worth a few seconds. After half of them it takes the best set that it has. It's `busy` if it hasn't finished in 8 seconds, as when other searches hold it up.
- A search also counts its memory. One that's too large for a call settles or falls back, just as if it had run out of steps. If it fills the call's memory anyway, the call is made once more, with just a quick fallback.
- A list that has no sure answer after a short first try is split into portions that share no parts or kits. They get equal shares of the steps, and each settles or falls back by itself. A list that leads to hundreds of thousands of numbers may be too large to split.
- A search that runs out of steps with no set falls back on one that opens none of the shop's kits, with `is_cheapest` false. The customer's may still be opened. A kit may still be sold for its own number, or made up from loose parts. If that runs out of steps too, numbers that are on the shelf in full are taken as listed, and only the others are followed.
- With `have`, a fallback first also follows the numbers that the customer's items could stand for in full. Only if that runs out of steps too does an item count just for its own number, or as the contents of a kit that can be spared.
- The last resort is to take each line as listed, if all of the portion's own numbers can be had. It has no limit on its steps.
- An answer that isn't called the best has its extras put back, dearest pack first. For that, it opens any kit that's left over from a pack or that the customer brought, if rule 2 allows, even in a fallback.
- If the fallback finds nothing, the reply is `no_complete_set` if some number is quickly seen to be short by itself, and otherwise `too_complex`.
- A plan pays for a whole pack of kits, but those that it has no use for stay shut, so they don't count as opened old kits. In a tie, every item of a pack counts.
- A plan has one search's steps, however many days it compares. If its first try isn't sure, it runs `find_set`'s search, and goes on with the steps that are left, or a quarter of them. Without `within_days`, it orders nothing whenever `find_set` would return a set, even a fallback.
- A plan has a further fallback: numbers that can be pulled or ordered in time are taken as listed, and only the others are followed.
- `no_plan` blames a number only once its reason is known. If steps run out before that, the number is left out, and the message says that there may be more.
- A batch runs four calls at a time, and all of its calls see one version of the catalog. A connection's batches are answered in turn.
- A batch with a missing or repeated call id is refused whole, since its replies couldn't be told apart.
- A silent terminal is disconnected after an hour, or sooner if the server is full.
- At a shutdown, a search that's already waiting for a core counts as begun, and has the rest of its 8 seconds. A terminal has 13 seconds to read its replies, and its connection is closed after the `done` line.
