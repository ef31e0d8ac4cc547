# Reviews

## 2027-01-08, at 2ecb68b
One bug, and four cases for the owner. No wrong price, fit or quantity was found in an answer that's called the best.

### Bug
Except in the sample catalog, every part on this page has `"fits": [{"engine": "*"}]`.

**1. A one-line lookup is `stopped` for memory, though the part is on the shelf.**
- Input: a filter's cross-reference list. There are 200 parts, F0 to F199, and each has the other 199 in `interchanges_with`. F0 to F4 have 10 on hand, at 5.00 to 9.00, and the rest have no stock. Call `find_set` with `"parts": [{"F0": 1}]`.
- Right answer: 1 F0, for 5.00. It's the very number that's asked for, and the cheapest. The same catalog gives that answer if F0 alone lists the others, which means the same. Even a fallback would do, since "a dear set is better than none".
- What it did: `stopped`, "the work ran out of memory", in under a second on an idle server. So did `plan_order`, with and without `within_days`. The clerk has no smaller list to ask for. 150 such numbers work, and 170 don't.
- A second input: the bolt B has 2 on hand at 0.80, and P has no stock. For i from 0 to 1499, the kit Ki contains 1 P and 4 B, and has 1 on hand at 20 + i. Seven B should be K0 and K1, for 41.00, as they are with 1,200 kits. `find_set` is `stopped`, and so is `plan_order` without `within_days`.
- An earlier ticket accepted `stopped` for a chain of 3,000 replaced kits. The first input is much nearer to a real catalog.

### For the owner to decide
NOTES.md allows each of these. In each, a customer pays more than they'd expect after bringing parts.
1. **Should a brought part count for its own number if it has no `fits`?** In the sample catalog, the early truck's "water pump" repair lists WP-100. With a WP-100 or a WP-200 in `have`, the total is still 78.80, with a new pump, and `used` is `{}`. Those old numbers have no `fits`, so they fit nothing, and the reply doesn't say why.
2. **Should a brought old kit be opened for its own contents?** K contains P and G, and is replaced by `{"P2": 1, "G": 1}`. P is on the shelf at 60.00, P2 at 70.00 and G at 5.00. With K in `have`, P alone costs 0.00. But P and G, which is just what's in the box, cost 65.00, with `is_cheapest` true. G counts as having replaced K, so the whole kit stays shut.
3. **Should the last fallback sell what was brought under a newer number?** For i from 0 to 4999, Oi has 1 at 50.00 and is replaced by 1 Ni and 1 B. Ni has 1 at 20.00, and B has 100,000 at 1.00. Ask for every Oi, with every Ni and 5,000 B in `have`. The total is 250000.00 and not 0.00, with `used` `{}` and `is_cheapest` false. With 2,000 lines it's 0.00. This is the third open question in NOTES.md.
4. **May bringing a part raise the price?** In a random shop of 113 numbers, a 14-line plan within 7 days was 4579.85. With one kit in `have`, it used that kit and was 4780.23, with `is_best` false. Of about 430,000 such pairs of random calls, two got dearer, and both had `is_best` false.

### What was tried, on the built server
- About 1.2 million sets and plans in small random shops, most with `have`, against a separately written brute force. Price, day, ties, blame and reasons all agreed.
- About 870,000 more in larger shops, with up to 16 lines, 800 kits or quantities of 9,999. None was `stopped`, `too_complex` or `busy`.
- Odd and wrong arguments, repeated names, references, the edges of a date range and of the line limit, and mistakes in a catalog.
- A catalog that's cut short, removed, reached by a link, replaced with the same size and time, or replaced during a load. One of a million parts loaded.
- Twelve busy terminals at once, batches sent together, 70 seconds of silence, and SIGTERM in mid-batch with a late reader. Every call of a batch that had begun got its reply.
