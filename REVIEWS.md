# Reviews

## 2027-01-06, at 0523649
One small bug, in a caption. I found no wrong number, wrong ending or panic.

### Bugs
**1. The ending says that too many worms were sold, when selling fewer would have been worse.**
- Input: `1200 --sell best`, or the same sale by name, `1200 --sell 2:800`.
- The right answer: a verse that doesn't blame the size of the sale. This is the best sale that there is, with 400 cocoons and 440 owed. I ran all 4,800 sales of these eggs: none keeps the coats, and every smaller one leaves the household worse off. One worm fewer gives 374 cocoons and 441 owed, and no sale gives 0 and 600. Too many were hatched.
- What it did: the numbers are right, but the verse reads "Not one went hungry, but too many were sold." That sends a reader the wrong way. `1067 --sell best` and `2000 --sell best` say it too.

### For the owner to decide
Both of these are deliberate, and are open questions in NOTES.md.
- **`--sell best` can pawn coats that another sale would keep.** `4204 --rule 'F[+L]-L' --deposit 1127 --sell best` ends with 0 cocoons, 0 owed and the coats pawned. `--sell 2:4036` ends with 168 and 168, and keeps them. It follows the rule for ties. In a model, up to 16,000 eggs, this happens only with two-leaf rules, for 632 numbers of eggs from 4,201 up, each at just one deposit.
- **What a sale earns beyond the debt vanishes.** `400 --deposit 200 --sell 5:300` says "300 worms sold for 150 cocoons" and "200 paid as a deposit", for eggs that cost 200. It ends with 100 cocoons and 0 owed, just as `--deposit 50` does, and nothing says where the other 150 went.

### What I tried
- 1,500 accounts against a model of my own, with random rules, deposits and sales, `best` among them, and eggs from 0 to the largest. All agreed.
- 300 of those as scrolls, read by an XML parser. Black and pale made the unpicked tree, and the leaves picked and left, the worms fed, the cocoons and the ending agreed with the model.
- Bad, empty, huge, signed and repeated values of `--deposit` and `--sell`, and bytes that aren't UTF-8.
- Saving through a link and a dangling one, to a folder, into a missing one, and printing to a full device.
- 17 scrolls in Chromium, whole or in part, with weeping and bare trees, the largest harvest (1,920), the longest rule and the longest numbers. No caption was cut off or ran into the seal.
- The largest trees with `--sell best`, which take 0.4 s and make 16 MB.
