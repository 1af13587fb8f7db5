# Notes

## Rules that must always hold
1. In every scene, the black and the pale together are exactly the tree that would have grown unpicked.
2. A picked leaf cancels everything that would have grown from it, and every other leaf grows into a shoot. So the five costs and the leaves left at the end add up to the unpicked tree's leaves in the last scene.
3. Every leaf eaten was hanging on the living tree, and no leaf is eaten twice.
4. Every egg ends as exactly one of a worm sold, a worm starved or a cocoon, and only worms that were fully fed at all five stages spin.
5. No worm starves while a leaf hangs, and the family picks no leaf that the worms don't need.
6. The worms' hunger grows faster than the tree, whatever the rule.
7. The scroll ends in cocoons or in pawned coats, never both, and a household that hatched worms, sold none and fed them all keeps its coats.
8. What's owed is never negative.
9. A deposit only lowers the debt, and is never counted or painted among the season's cocoons. With the same STAGE:COUNT, or with no sale, a larger one never costs a household its coats.
10. With the same deposit, no sale, nor selling nothing, does better than `--sell best`: none leaves more in cocoons minus what's owed, and none keeps coats that it pawns.
11. The ending says that too many were sold only if selling fewer would have kept the coats.
12. The account and the scroll tell the same season.
13. The wash is paler than the ink and behind it, and can still be seen. With any rule that has a leaf standing on its wood, a picking in the first scene has at least one leaf with half its blade or more clear of black leaves.
14. The scenes stand side by side in order, and none is painted over another.

## Other rules that a user would notice

**The command**
- The same eggs, rule, sale and deposit always make the same scroll.
- Zero eggs is allowed. It shows the unpicked tree, and ends in pawned coats.
- A deposit and a sale's STAGE and COUNT may have leading zeros, but no sign or commas. COUNT may be of any length.
- A second `--sell` replaces the first, as with the other options.
- If no worm is alive by the sale's stage, there's no sale. A sale too small to earn a cocoon still happens.

**The tree**
- The first scene's sapling has had the rule applied twice, or four times if the rule has only one or two leaves. With a rule of one leaf, one egg strips the tree.
- A leaf is a side bud: the shoot that replaces an `L` doesn't move the rest of its parent.
- Shoots wander, and about half are mirrored, but the eggs never change their shapes.
- Leaves on one tip are fanned out a turn apart, or evenly around it if there are more than 15. Neighboring leaves may overlap. In the first scene, the leaf that would be picked first also turns clear of the wood, and the leaves around it lean away, even with no eggs. None of this changes the way that a leaf's shoot sets out.

**The picking**
- The family picks first the leaves that are highest and farthest to the side, until the last stage, when it goes the other way. Chance shuffles leaves that are about as far out. A weeping tree is picked from the top too.
- Whole leaves are picked, and what's left of one isn't kept. If leaves run short, as many worms as possible are fed in full, and the rest starve.
- A scene shows the tree after that stage's picking, so the leaves just picked are already pale. They have a reddish outline, and those that never grew are plain gray.

**The picture**
- The scroll reads from the left.
- The picture follows the numbers, so a small hatch has few trays and leaves a small ghost. The last scene's trays reach the rafters if there are over 90 eggs.
- The share of trays that's empty is the share of worms that have starved or been sold, rounded down to whole trays, so some can go with no tray empty.
- The neighbor is in just the scene where worms are sold.
- In the last scene the child sits between the trunk and the highest living twig, at least halfway from the ground to the top of the living wood. The seat is the highest stout joint, or if that's too low, the stoutest place that's high enough, which may be between joints. The child holds the last leaf only if the tree was stripped in that scene.
- The parents stand idle in the last scene just if it has no worms to feed, whether they starved, were sold or never hatched. If there are worms but no leaves, they search the tree.
- The cocoons fill at most six frames, each cocoon in a place of its own. For a larger harvest the frames are built taller, most of all in the middle, so the ending is at most twice as wide as the first scene.
- If the coats are pawned, any cocoons are counted in the caption but not painted.

**The captions**
- A scene's caption gives a sale's full price, even if that's more than was owed.
- If the coats are kept, the ending gives the debt as "paid from the harvest". If they're pawned, it's "owed".
- If a sale that isn't to blame ends in pawned coats with no worm starved, the verse is "Not one went hungry, and still it was not enough."
- A deposit above 0 is the last line of the ending's caption, and the seal is stamped a line lower to make room.
