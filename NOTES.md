# Notes

## Rules that always hold
These hold of a set and of a plan, even one that settled or fell back. An answer's parts are those that it pulls, orders or uses from `have`.

1. I'm never offered a part that doesn't fit my engine and build date, not even inside a kit.
2. A one-way replacement is never followed backward: if I need the new number, I'm not handed the old one for it. This comes before the price.
3. An answer covers every quantity that I need. I never get half a set.
4. I can keep an answer's promise: what it pulls is on the shelf, what it orders can be ordered in that quantity at that price, and it's all here by `ready_in_days`, which is never past my `within_days`. A set orders nothing.
5. I don't pay more than I have to, and I get a kit where it costs less, unless the search had to stop early. I'm told that an answer is the cheapest or the best, that there's none, or why, only when that's so.
6. When a call fails, only the calls that needed its answer fail with it, even if it ran out of memory.
7. Once my batch has begun, each call gets exactly one reply, whatever order the calls finish in, and even through a shutdown.
8. I'm not charged for a part that I brought, and I'm never counted as having more of it than I said. But on thousands of lines, the very last fallback may sell me a number that my part could stand for.
9. If my list's own numbers all fit and are on the shelf, I get a set, however the catalog links them to others.
10. A line that's easy alone, and shares no parts or kits with the hard ones, costs what it does alone, wherever I list it.
11. I'm never sold an item or a pack that I could simply put back, keeping the same substitutions.
12. Being willing to wait never costs me more than the shelf's set: if `find_set` has a set, a plan with any `within_days` costs no more.

## Other rules

### Parts and kits
- VINs, part numbers, engines and repair names match exactly, including case and hyphens. A part number has 1 to 64 bytes.
- A part with no `fits` fits nothing, and so neither does a kit that contains it. No piece of such a kit is used, even if the customer brought it. The number that's asked for, and those on the way, needn't fit or be stocked.
- One quantity may be met by a mix of old, new and interchangeable parts, and an old number that's in stock is sold for itself. Where a number was replaced by a pump and an adapter, a brought pump still needs its adapter.
- A kit that's asked for may be made up from loose parts or other kits, and a cheaper kit may leave parts over.
- A catalog is refused if it mentions an unknown part, has an empty replacement or repair, has a kit inside a kit, or has two versions of a repair for one vehicle. It's also refused if replacements or contents lead back to where they began, as when a part is replaced by itself plus an adapter, by two of its kit, or by its kit and anything else.

### Old kits
- A kit that has been replaced may still be opened for its parts. It stays shut if the call asks only for numbers that replaced it, or if the answer makes up a kit that replaced it, calls for a part in it that replaced it, or follows a part that replaced it to that part's own kit. The spare kits of a pack are paid for, but don't count as opened.
- A brought kit doesn't count as replaced by a part that's in it. It's opened only if some number on the list that hasn't replaced it leads to one of its parts. A number that only interchanges with such a part does count: if K holds G and is replaced by P2 and G, a list of just G's twin leaves K shut.
- A part that's now sold in a kit may be followed to what stands for that kit, even where that leads back to the part. But an answer's substitutions never lead from a number to one that it replaced and that the answer supplies or makes up, even for another line.
- The step from a part to its own kit never ends at that kit, so a kit that has to stay shut isn't sold whole for the part by that step alone. It is sold whole where an interchange leads on from the kit and back to it.

### Ties and blame
- Among sets of one price, the one with the fewest kits wins, and then the one with the fewest items and substitutions. Every item of a pack counts. A kit that's sold for its own number isn't a substitution.
- In a tie, the customer's items and kits count as the shop's do, so one goes unused if a kit or a pack that's bought anyway covers its line. But the customer's item is used before the shop's of the same number, even a free one.
- With `have`, a search finds the price first, and then breaks the tie. If it runs long on the tie, `is_cheapest` or `is_best` is false even at a total of 0.00. A fallback doesn't break ties over the customer's items.
- Each number gets a quick look to see if it's to blame, wherever it's listed, and `no_plan` blames it only once its reason is known. If the steps run out, the message says that there may be more.

### Long searches
- A search has a fixed number of steps, worth a few seconds, and after half of them it settles for the best answer that it has. One that's too large for a call's memory does just as if it had run out of steps. If it fills that memory anyway, the call is made once more, with just a quick fallback.
- A search is `busy` if it hasn't finished in 8 seconds, as when other searches hold it up.
- A list that has no sure answer after a short first try is split into portions that share no parts or kits, and they get equal shares of the steps. A list that leads to hundreds of thousands of numbers may be too large to split.
- A plan has one search's steps, however many days it compares. If its first try isn't sure, it runs `find_set`'s search, and goes on with the steps that are left, or a quarter of them. Without `within_days`, it orders nothing whenever `find_set` would return a set, even a fallback.
- A portion that runs out of steps with no answer tries these fallbacks, each only if the one before it runs out too:
  1. The shop's kits stay shut, though the customer's may be opened. A kit may still be sold for its own number, or made up from loose parts.
  2. Numbers that are on the shelf in full are also taken as listed, and only the others are followed. With `have`, this first follows the numbers that the customer's items could stand for in full too. After that, an item counts just for its own number, or as the contents of a kit that can be spared.
  3. A plan does the same with the numbers that can be pulled or ordered in time.
  4. Each line is taken as listed, if all of the portion's own numbers can be had. This has no limit on its steps.
- An answer that isn't called the best has its extras put back, dearest pack first. For that, even a fallback opens any kit that's left over from a pack or that the customer brought, if rule 2 allows.

### Batches and connections
- A lookup reserves and sells nothing, so two terminals can both be offered the last pump.
- A vehicle with a field that the server doesn't know is `bad_call`, so that nobody takes that field to have been checked for fit.
- A batch with a missing or repeated call id is refused whole, since its replies couldn't be told apart.
- A batch runs four calls at a time, and all of its calls see one version of the catalog. A connection's batches are answered in turn.
- A repair's list has no limit, and a batch holds all of its sets until it ends. So 98 searches take 100 MB for a repair of 1,000 parts, and nearly 2 GB for one of 20,000.
- A silent terminal is disconnected after an hour, or sooner if the server is full.
- At a shutdown, a search that's already waiting for a core counts as begun, and has the rest of its 8 seconds. A terminal has 13 seconds to read its replies, and its connection is closed after the `done` line.
