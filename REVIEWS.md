# Reviews

## 2027-01-06, at 0523649
One small bug, in a caption. I found no wrong number, wrong ending or panic.

### Bugs
**1. The ending says that too many worms were sold, when selling fewer would have been worse.**
- Input: `1200 --sell best`, or the same sale by name, `1200 --sell 2:800`.
- The right answer: a verse that doesn't blame the size of the sale. This is the best sale that there is, with 400 cocoons and 440 owed. I ran all 4,800 sales of these eggs: none keeps the coats, and every smaller one leaves the household worse off. One worm fewer gives 374 cocoons and 441 owed, and no sale gives 0 and 600. Too many were hatched.
- What it did: the numbers are right, but the verse reads "Not one went hungry, but too many were sold." That sends a reader the wrong way. `1067 --sell best` and `2000 --sell best` say it too.

### For the owner to decide
Both of these are deliberate, and are open questions in NOTES.md.
- **`--sell best` can pawn coats that another sale would keep.** `4204 --rule 'F[+L]-L' --deposit 1127 --sell best` ends with 0 cocoons, 0 owed and the coats pawned. `--sell 2:4036` ends with 168 and 168, and keeps them. It follows the rule for ties. In a model, up to 16,000 eggs, this happens only with two-leaf rules, for 632 numbers of eggs from 4,201 up, each at just one deposit.
- **What a sale earns beyond the debt vanishes.** `400 --deposit 200 --sell 5:300` says "300 worms sold for 150 cocoons" and "200 paid as a deposit", for eggs that cost 200. It ends with 100 cocoons and 0 owed, just as `--deposit 50` does, and nothing says where the other 150 went.

### What I tried
- 1,500 accounts against a model of my own, with random rules, deposits and sales, `best` among them, and eggs from 0 to the largest. All agreed.
- 300 of those as scrolls, read by an XML parser. Black and pale made the unpicked tree, and the leaves picked and left, the worms fed, the cocoons and the ending agreed with the model.
- Bad, empty, huge, signed and repeated values of `--deposit` and `--sell`, and bytes that aren't UTF-8.
- Saving through a link and a dangling one, to a folder, into a missing one, and printing to a full device.
- 17 scrolls in Chromium, whole or in part, with weeping and bare trees, the largest harvest (1,920), the longest rule and the longest numbers. No caption was cut off or ran into the seal.
- The largest trees with `--sell best`, which take 0.4 s and make 16 MB.

## 2027-01-06, at 2ec4f08
A second look, mostly at the painting and the command line. One small bug, in a picture. I found no wrong number, lost data or panic. The verse in the review above is still as it was.

### Bugs
**1. With some ordinary rules, the first scene's picked leaf is hidden behind black ones.**
- Input: `300 --rule 'FF[+L][-L]L'`. Any hatch from 1 to 1,000 picks that one leaf.
- The right answer: a pale red leaf that a viewer can find. It's all the wash that this scene has, and rule 8 of NOTES.md says that the wash "can still be seen". The sale's ticket also asked for this to be mended: "The first scene's one picked leaf is hard to find." NOTES.md does let neighboring leaves overlap, but I don't read that as letting them hide the whole picking.
- What it did: the caption says "1 leaf picked, 8 left", but black leaves cover 99% of that leaf's blade. In Chromium only a bit of red stalk shows, and at full size the tree looks like the one for 0 eggs. With `F[+L][-L]L`, 80% is covered. Of 409 other rules, three have 90% or more covered. The standard rule (0%) and the README's bushy one (9%) are fine.

### For the owner to decide
- **A rule whose leaves all come before its wood leaves hardly any ghost.** In the last scene of `800 --rule '[+L][-L]F'`, all 256 leaves never grew, yet the crown is nearly as black as with 0 eggs. Every leaf is at the top of the trunk, so the unpicked tree's 256 make one small blot. That follows from "A leaf is a side bud" in NOTES.md, but it isn't the spec's "huge ghost tree", and README.md gives no warning.

### What I tried
- 520 scrolls from 409 rules, most of them random. In every scene, black and pale were stroke for stroke the tree for 0 eggs, and no tree ran into the brocade above it.
- 300 scrolls with sales, against their accounts. The empty trays, the neighbor's scene and the child's last leaf all agreed.
- Every caption of 16 seasons at the edges, such as one egg, one worm starved, all sold, and just enough leaves.
- About 40 scenes in Chromium, nine of them in DejaVu Serif, a wide font that a viewer may fall back on. A caption can then touch the crown, but each could still be read.
- Odd eggs (signs, commas, exponents, full-width digits), odd rules (empty, tabs, a leading minus, 60 and 61 symbols), and missing, extra and repeated arguments.
- Saving over a private file, over a hard link, to a named pipe, to /dev/stdout, to a 255-byte name, and from four runs at once. A bad rule, or a write that failed partway, left the old file whole.

## 2027-01-07, at c6ab1f0
A third look, at which rules are refused, the picking order, the figures and the harvest. I found no new bug. The code hasn't changed, so the two above are still open.

### For the owner to decide
- **With some rules the child sits below the whole crown.** In the last scene of `300 --rule 'F[+L]+F[+L]+F-L'` the child is under every living leaf, not far above the father's head. In 53 of 1,036 scrolls, the seat was less than halfway up the living tree. The sale's ticket allows "lower on the highest bough if need be", but a viewer wouldn't call this the spec's "highest bough". With the standard rule the seat was always above halfway.

### What I tried
- All 9,330 strings of up to five symbols as rules, and ten long or odd ones, against my own reading of README.md. Just the right 897 were accepted. The rest exited with 2 and printed no scroll.
- The picking order, measured from 857 scrolls with random rules. No leaf was picked more than 49 pixels out of turn, on a scroll that's 760 high.
- Whether a figure hides a small picking, in those same scrolls. It did in three, each in the last scene with one egg, such as `1 --rule 'F[+L][---FL][---L]'`. That's one leaf among hundreds, with the ghost in plain sight, so I don't count it.
- The child in 1,036 scrolls from 346 rules. The brocade never cut off the child or the last leaf, the child never hid the father, and no wash went below the ground.
- 385 harvests from 1 to 1,920, on both sides of every full row. Each cocoon had its own place inside the brocade.
- About 25 scenes in Chromium, and all nine brushed characters. The largest scroll opens there in about 12 s.
- Numbers with 300 leading zeros, numbers that would wrap around 64 bits, joined and shortened options, and file names with dashes, newlines or bytes that aren't UTF-8.
- Appending through /dev/stdout, closed standard streams, an empty environment and another locale.
