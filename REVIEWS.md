# Reviews
A later ticket mended or settled everything below. NOTES.md has today's rules.

## 2027-01-08, at 2ecb68b
One bug, and four cases for the owner. No wrong price, fit or quantity was found in an answer that's called the best.

### Bug
Except in the sample catalog, every part on this page has `"fits": [{"engine": "*"}]`.

**1. A one-line lookup is `stopped` for memory, though the part is on the shelf.**
- Input: a filter's cross-reference list. There are 200 parts, F0 to F199, and each has the other 199 in `interchanges_with`. F0 to F4 have 10 on hand, at 5.00 to 9.00, and the rest have no stock. Call `find_set` with `"parts": [{"F0": 1}]`.
- Right answer: 1 F0, for 5.00. It's the very number that's asked for, and the cheapest. The same catalog gives that answer if F0 alone lists the others, which means the same. Even a fallback would do, since "a dear set is better than none".
- What it did: `stopped`, "the work ran out of memory", in under a second on an idle server. So did `plan_order`, with and without `within_days`. The clerk has no smaller list to ask for. 150 such numbers work, and 170 don't.
- A second input: the bolt B has 2 on hand at 0.80, and P has no stock. For i from 0 to 1499, the kit Ki contains 1 P and 4 B, and has 1 on hand at 20 + i. Seven B should be K0 and K1, for 41.00, as they are with 1,200 kits. `find_set` is `stopped`, and so is `plan_order` without `within_days`.
- An earlier ticket accepted `stopped` for a chain of 3,000 replaced kits. The first input is much nearer to a real catalog.

### For the owner to decide
NOTES.md allows each of these. In each, a customer pays more than they'd expect after bringing parts.
1. **Should a brought part count for its own number if it has no `fits`?** In the sample catalog, the early truck's "water pump" repair lists WP-100. With a WP-100 or a WP-200 in `have`, the total is still 78.80, with a new pump, and `used` is `{}`. Those old numbers have no `fits`, so they fit nothing, and the reply doesn't say why.
2. **Should a brought old kit be opened for its own contents?** K contains P and G, and is replaced by `{"P2": 1, "G": 1}`. P is on the shelf at 60.00, P2 at 70.00 and G at 5.00. With K in `have`, P alone costs 0.00. But P and G, which is just what's in the box, cost 65.00, with `is_cheapest` true. G counts as having replaced K, so the whole kit stays shut.
3. **Should the last fallback sell what was brought under a newer number?** For i from 0 to 4999, Oi has 1 at 50.00 and is replaced by 1 Ni and 1 B. Ni has 1 at 20.00, and B has 100,000 at 1.00. Ask for every Oi, with every Ni and 5,000 B in `have`. The total is 250000.00 and not 0.00, with `used` `{}` and `is_cheapest` false. With 2,000 lines it's 0.00. This is the third open question in NOTES.md.
4. **May bringing a part raise the price?** In a random shop of 113 numbers, a 14-line plan within 7 days was 4579.85. With one kit in `have`, it used that kit and was 4780.23, with `is_best` false. Of about 430,000 such pairs of random calls, two got dearer, and both had `is_best` false.

### What was tried, on the built server
- About 1.2 million sets and plans in small random shops, most with `have`, against a separately written brute force. Price, day, ties, blame and reasons all agreed.
- About 870,000 more in larger shops, with up to 16 lines, 800 kits or quantities of 9,999. None was `stopped`, `too_complex` or `busy`.
- Odd and wrong arguments, repeated names, references, the edges of a date range and of the line limit, and mistakes in a catalog.
- A catalog that's cut short, removed, reached by a link, replaced with the same size and time, or replaced during a load. One of a million parts loaded.
- Twelve busy terminals at once, batches sent together, 70 seconds of silence, and SIGTERM in mid-batch with a late reader. Every call of a batch that had begun got its reply.

## 2027-01-08, a second review, at 2707345
One more bug, and four more cases for the owner. This review looked mostly at answers that aren't called the best. The code hasn't changed, so all of the above still stands. Here too, every part has `"fits": [{"engine": "*"}]`.

### Bug
**1. On a three-line list, the customer is sold a part that's in a kit that they brought, which goes unused.**
- The catalog: the kit OLD contains 1 A and 1 G, and is replaced by 1 NEW, which contains 1 A and 1 B. A has 5 on hand at 60.00. There are also 20 brands of the spark plug S. For i from 0 to 19, Si interchanges with S, and the box Xi has 9 on hand. It contains 4, 6 or 8 Si, as i mod 3 is 0, 1 or 2, and costs 5.00 a plug. Nothing else is stocked.
- The call: `find_set` with `"parts": [{"S": 61, "OLD": 1, "A": 1}]` and `"have": {"OLD": 2}`.
- Right answer: just the plugs, for 310.00, with `used` `{"OLD": 2}`. One kit counts as itself and the other is opened for its A. The server gives that very answer if the list is written as `{"OLD": 1, "A": 1, "S": 61}`. NOTES.md's rule 10 says that I'm not charged for a part that I brought, even in a fallback. README.md says that a search which settles sells nothing that the contents of my unused kits would make needless.
- What it did: it also sold 1 A, for 370.00 in all, with `used` `{"OLD": 1}` and `is_cheapest` false. `plan_order` did the same.
- It isn't just this kit. I put about 81,000 small random jobs with `have` behind the line of clips in case 1 below. In 197 of them, the customer had brought all that the job needs, and was still charged for it.

### For the owner to decide
NOTES.md or README.md allows each of these.
1. **May a plan that settles sell something that no line needs?** For i from 0 to 7, the clip Ci can be ordered at 0.50 in 3 days, in packs of 10, 20, 50, 100 or 250, as i mod 5 is 0 to 4. C1 to C7 interchange with C0. B can be ordered at 8.00 in 2 days, in packs of 10. K contains 4 B, and has 2 on hand at 34.00. Within 7 days, `{"C0": 1234, "B": 5}` orders 10 B and pulls a K as well, for 734.00, with `is_best` false. That K can simply be put back. With B listed first, it's 688.00. In random shops, 16 of 262 answers that weren't called the best had a whole pack with no use.
2. **Should a part that's now sold in a kit be followed to that kit's replacement?** P is replaced by 1 K, which contains P and G. K is replaced by 1 K2, which contains P2 and G. Only K2 is stocked, at 70.00. One K gets K2, but one P is `no_complete_set`, even with K2 in `have`, and a plan calls it `unavailable`. If K's contents are left out of the catalog, P gets K2. An earlier ticket had P's list ignored, but it didn't speak of a kit that's replaced in turn.
3. **Should one line take nearly four seconds?** The 61 plugs alone do, and so do the 1,234 clips, and neither answer is called the best. It takes only several brands at one price, in boxes or packs of mixed sizes. A search holds a core for all of that time.
4. **Should a plan with `within_days` fail when the shelf has a set?** For i from 0 to 79, the kit Ki contains 1 Pi and 1 G. It has 1 on hand at 50 + i, and can be ordered at 40 + i in 2 days, in packs of 2. Each Ki and Pi but the last is replaced by the next. G has 1 at 3.00, and no Pi is stocked. For `{"K0": 3, "P0": 1, "G": 2}`, `find_set` is 209.00 and the cheapest, but a plan within 30 days is `too_complex`. With 500 kits it was `busy` three times out of three on an idle server, saying that too many searches were waiting.

### What was tried, on the built server
- About 25,000 sets and plans in random shops with many brands, packs, overlapping kits and old kits, of up to 200 lines. None was `stopped`, `too_complex` or `busy`. In the 2,700 whose own numbers were all stocked, every quantity was covered, and no total was above the price of those loose parts.
- Chains of up to 3,000 replacements, 120 brands that all interchange, and 1,000 lines that share a bolt. The longest chain was `stopped` for memory, like the first review's bug.
- A half-closed connection, CRLF, a blank line, a byte order mark, bad UTF-8, half a surrogate pair, 100,000 nested arrays, and odd numbers and dates. In a catalog, odd prices and repeated names.
- A catalog that's replaced while the server starts, twelve reloads in a row, and reloads of a million parts. Each was taken up within six seconds, and memory stayed level.
- 2,000 terminals at once with 100 plans each, and 600,000 plans on one connection. Every call got its reply.
