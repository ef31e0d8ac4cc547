# Notes

## Open questions
- **Should one lookup return several sets?** SPEC.md says "complete sets". Each lookup returns one, the cheapest, and a batch can hold many lookups.
- **May a call refer to a later one?** SPEC.md says both "later calls use earlier answers" and "referring to each other's results". A call can refer only to calls listed before it, so they can never wait in a circle.
- **Where do the parts and the stock come from?** SPEC.md doesn't say. They come from one file that the shop keeps. A lookup reserves and sells nothing, so two terminals can both be offered the last pump.
- **Who may ask?** SPEC.md names no accounts, so anyone who can reach the port may.

## Rules that always hold
1. I'm never offered a part that doesn't fit my engine and build date, not even inside a kit.
2. A one-way replacement is never followed backward: if I need the new number, I'm not handed the old one for it.
3. A set covers every quantity that I need. I never get half a set.
4. Everything in a set is on the shelf.
5. I don't pay more than I have to, and I get a kit where it costs less.
6. When a call fails, only the calls that needed its answer fail with it.
7. Every call gets exactly one reply, whatever order the calls finish in.
