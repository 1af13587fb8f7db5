# Notes

## Open questions
- What should be done when bare wood buries the first scene's picked leaf? Rule 18 measures only black leaves, as the ticket does. The leaf also turns away from wood, but in a thicket no way is clear. Wood still covered over half of it with 12 of 124,000 random rules, and covers all of it with `1 --rule 'LFL[[[[F[F+F]F]F[FF-F]FFF]+[][[]]FF][-[][F[[F-F[]]F]F]]][]'`. Showing it would take another picking order, thinner wood, or wash over the ink, which rule 8 forbids. For now it stays hidden.

## Rules that must always hold
1. In every scene, the black and the pale together are exactly the tree that would have grown unpicked.
2. A picked leaf cancels everything that would have grown from it, and every other leaf grows into a shoot.
3. Every leaf eaten was hanging on the living tree, and no leaf is eaten twice.
4. Only worms that were fully fed at all five stages spin.
5. No worm starves while a leaf hangs, and the family picks no leaf that the worms don't need.
6. The worms' hunger grows faster than the tree, whatever the rule.
7. The scroll ends in cocoons or in pawned coats, never both, and a household that sold no worms and fed them all keeps its coats.
8. The wash is paler than the ink and behind it, and can still be seen.
9. The scenes stand side by side in order, and none is painted over another.
10. Every egg ends as exactly one of a worm sold, a worm starved or a cocoon, and what's owed is never negative.
11. No sale, nor selling nothing, leaves the household better off, in cocoons minus what's owed, than `--sell best` does with the same deposit.
12. The account and the scroll tell the same season, and the five costs and the leaves left at the end add up to the unpicked tree's leaves in the last scene.
13. `--deposit 0` gives exactly the same scroll and account as no deposit.
14. With the same STAGE:COUNT, or with no sale, a larger deposit never costs a household its coats.
15. A deposit only lowers the debt. It's never counted or painted among the season's cocoons.
16. The ending says that too many were sold only if selling fewer would have kept the coats.
17. If any sale, or selling nothing, would keep the coats, `--sell best` keeps them with the same deposit.
18. With any rule that has a leaf standing on its wood, a picking in the first scene can be seen: at least one picked leaf has half its blade or more clear of black leaves.

## Other rules that a user would notice
- The scroll reads from the left.
- The same eggs, rule, sale and deposit always make the same scroll. Shoots wander, and about half are mirrored, but the eggs never change their shapes.
- The first scene's sapling has had the rule applied twice, or four times if the rule has only one or two leaves.
- A leaf is a side bud: the shoot that replaces an `L` doesn't move the rest of its parent. Spaces in a rule are ignored.
- Leaves on one tip are fanned out a turn apart, or evenly around it if there are more than 15. Their shoots still set out as the rule says. Neighboring leaves may overlap.
- In the first scene, the leaf that would be picked first turns clear of the wood, and the leaves around it lean away, even with no eggs. Their shoots set out as if they hadn't.
- A scene shows the tree after that stage's picking, so the leaves just picked are already pale. They have a reddish outline, and those that never grew are plain gray.
- The family picks first the leaves that are highest and farthest to the side, until the last stage, when it goes the other way. Chance shuffles leaves that are about as far out. A weeping tree is picked from the top too.
- Whole leaves are picked, and what's left of one isn't kept. If leaves run short, as many worms as possible are fed in full, and the rest starve.
- Zero eggs is allowed. It shows the unpicked tree, and ends in pawned coats. A rule with one leaf is allowed too, though one egg strips its tree.
- The picture follows the numbers, so a small hatch has few trays and leaves a small ghost.
- A sale's STAGE and COUNT are plain digits, with no sign, and COUNT may be of any length. If no worm is alive by then, there's no sale and no neighbor. A sale too small to earn a cocoon still happens.
- There's one sale a season, so a second `--sell` replaces the first, as with the other options.
- A deposit may have leading zeros, but no sign or commas.
- A scene's caption gives a sale's full price, even if that's more than was owed.
- If the coats are kept, with or without a sale, the ending gives the debt as "paid from the harvest". If they're pawned, it's "owed".
- If a sale ends in pawned coats with no worm starved, the verse is "Not one went hungry, but too many were sold." just if fewer at that same stage, or none, would have kept the coats with the same deposit. Otherwise it's "Not one went hungry, and still it was not enough."
- A deposit above 0 is the last line of the ending's caption, and the seal is stamped a line lower to make room.
- The trays follow the number of eggs. The share of them that's empty is the share of worms that have starved or been sold, rounded down to whole trays, so some can go with no tray empty.
- In the last scene the child sits between the trunk and the highest living twig, at least halfway from the ground to the top of the living wood. The seat is the highest stout joint, or if that's too low, the stoutest place that's high enough, which may be between joints. The child holds the last leaf only if the tree was stripped in that scene.
- The parents stand idle in the last scene if it has no worms to feed, whether they starved, were sold or never hatched. If there are worms but no leaves, they still search the tree.
- The cocoons fill at most six frames. For a larger harvest the frames are built taller, most of all in the middle.
- If the coats are pawned, any cocoons are counted in the caption but not painted.
