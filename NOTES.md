# Notes

## Open questions
- **What if only some of the worms spin?** The spec has two endings and no line between them. Here the eggs were bought on credit, at one cocoon for every two eggs. The scroll ends in cocoons if they pay that debt, and in pawned coats if they don't, or if there are none.
- **What if a rule outgrows the worms?** The spec says that hunger grows faster than the tree, and that the rule is short. Hunger grows fivefold at each stage, so a rule with more than four leaves is refused, and so is one of more than 60 symbols.
- **Which way does the scroll read?** A Song handscroll unrolls from the right. This one reads from the left, since its captions are English and a viewer opens it at the left, where the ending would otherwise be.
- **Should a small hatch still fill the house?** The spec's last scene has trays to the rafters and a huge ghost over a few bare strokes, whatever the eggs. Here the picture follows the numbers. With 90 eggs or fewer the trays stop short of the rafters, and with 50 the standard tree ends in nearly full leaf. The trays could be stacked high regardless, but the ghost can't be larger than what was lost.
- **Should a rule with one leaf be allowed?** It is, but its tree only ever has one leaf. Even one egg strips it in the first scene, so that picking doesn't look harmless, and the coats are always pawned. It could be refused.
- **Which leaves go first on a weeping tree?** The spec gives no order. The family starts with the highest, so where the branches hang down, as with `++++++++F--------[+L][-L]`, it takes the leaves nearest the top of the trunk before those at the tips. It could go by distance from there, which would change which branches most scrolls lose.

## Rules that must always hold
1. In every scene, the black and the pale together are exactly the tree that would have grown unpicked.
2. A picked leaf cancels everything that would have grown from it, and every other leaf grows into a shoot.
3. Every leaf eaten was hanging on the living tree, and no leaf is eaten twice.
4. Only worms that were fully fed at all five stages spin.
5. No worm starves while a leaf hangs, and the family picks no leaf that the worms don't need.
6. The worms' hunger grows faster than the tree, whatever the rule.
7. The scroll ends in cocoons or in pawned coats, never both, and a household that fed all its worms keeps its coats.
8. The wash is paler than the ink and behind it, and can still be seen.
9. The scenes stand side by side in order, and none is painted over another.

## Other rules that a user would notice
- The same eggs and rule always make the same scroll. Shoots wander, and about half are mirrored, but the eggs never change their shapes.
- The first scene's sapling has had the rule applied twice, or four times if the rule has only one or two leaves.
- A leaf is a side bud: the shoot that replaces an `L` doesn't move the rest of its parent. Spaces in a rule are ignored.
- Leaves on one tip are fanned out a turn apart, or evenly around it if there are more than 15. Their shoots still set out as the rule says. Neighboring leaves may overlap.
- A scene shows the tree after that stage's picking, so the leaves just picked are already pale.
- The family picks first the leaves that are highest and farthest to the side, until the last stage, when it goes the other way. Chance shuffles leaves that are about as far out.
- Whole leaves are picked, and what's left of one isn't kept. If leaves run short, as many worms as possible are fed in full, and the rest starve.
- Zero eggs is allowed. It shows the unpicked tree, and ends in pawned coats.
- The trays follow the number of eggs. The share of them that's empty is the share of worms that have starved, rounded down to whole trays, so some can starve with no tray empty.
- The child is always on the highest living bough in the last scene, and holds the last leaf only if the tree was stripped in that scene.
- If the coats are pawned, any cocoons are counted in the caption but not painted.
