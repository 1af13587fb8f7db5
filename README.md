# The Last Mulberry Leaf

A command that paints an SVG handscroll. A Song dynasty household picks one mulberry through the five stages of their silkworms' lives. Between scenes, each leaf that they leave turns into a shoot. The living tree is in black, and all that the picking cost is behind it in pale wash. The scroll ends in cocoons, or on the road to the pawnshop.

Build it with `stet build`, say how many eggs to hatch, and open the scroll in a browser:

    tmp/main 300 -o careful.svg    # every worm spins, and leaves are left
    tmp/main 600 -o daring.svg     # the tree is stripped, but the debt is paid
    tmp/main 800 -o ruin.svg       # the winter coats go
    tmp/main 1800 --rule 'F[++L]F[--L]F[+L]-L' > bushy.svg
    tmp/main 800 --sell 4:401 -o saved.svg    # a neighbor buys half, and the coats stay
    tmp/main 800 --deposit 304 -o thrift.svg  # last year's silk saves the coats
    tmp/main 800 --sell best --account        # the best sale, as six lines of text

It exits with 2 for bad eggs, a bad rule, a bad deposit or a bad sale, and with 1 if the scroll or the account can't be written.

## The rule
The rule spells out the shoot that a leaf becomes. The standard one is `F[++L]F[--L]+L`.

| Symbol | Meaning |
|-|-|
| `F` | a length of wood |
| `L` | a leaf, and later the shoot that grows from it |
| `+` `-` | a turn of about 24 degrees, one way or the other |
| `[` `]` | a fork, after which the shoot goes on from where it was |

A rule has at least one `F`, from one to four `L`s, and at most 60 symbols. Spaces are ignored. If it starts with a minus, write it as `--rule=-FL`.

If no `L` stands on an `F`, every leaf grows at the top of the trunk, and the picking barely shows. Such a rule is accepted, but its leaves make one blot and leave hardly any ghost. Put wood before a leaf: write `F[+L][-L]` or `[+FL][-FL]F` in place of `[+L][-L]F`. Wood in a fork that has already closed doesn't count, so `[F]L` should be `[FL]`.

A thicket of bare wood may hide the leaf that's picked in the first scene, since the wash is behind the ink. That's rare, and takes many `F`s crowded around the leaf. If you can't find the leaf, take out some of the forks that have no `L`.

## The worms
A leaf is 1,000 bites. A worm needs 1 bite at its first stage, then 5, 25, 125 and 625. The eggs cost a cocoon for every two, rounded up, and are bought on credit.

## The deposit
`--deposit N` pays N cocoons on the day that the eggs are bought, and the debt starts at their price less N. N is plain digits, from 0 up to that price, and 0 is the same as no deposit. It's last year's silk, so it isn't counted or painted among this season's cocoons, and a household that spins none still loses its coats.

## The sale
`--sell STAGE:COUNT` sells worms once, just before the picking at a stage from 2 to 5. If fewer than COUNT are alive, all are sold. The debt falls by a cocoon for every 5 worms sold at stage 2, 4 at stage 3, 3 at stage 4 or 2 at stage 5, rounded down, but never below 0. If a sale earns more than is owed, nothing is paid back. The coats are kept just if there's at least one cocoon and the cocoons cover what's still owed, so selling too many can cost them.

`--sell best` chooses the sale, or none, that makes cocoons minus what's owed greatest. Ties go to keeping the coats, then the fewest worms, then the earliest stage. A deposit can change its choice, since a sale is worth no more than is left owing.

## The account
`--account` gives the season as text in place of the scroll, printed or saved by `--out`. This is `800 --sell 4:401 --account`:

    stage 1: sold 0, fed 800, starved 0, picked 1, left 8, cost 81
    stage 2: sold 0, fed 800, starved 0, picked 4, left 20, cost 108
    stage 3: sold 0, fed 800, starved 0, picked 20, left 40, cost 180
    stage 4: sold 401, fed 399, starved 0, picked 50, left 70, cost 150
    stage 5: sold 0, fed 336, starved 63, picked 210, left 0, cost 210
    cocoons 336, owed 267: coats kept

A stage's cost is how many leaves of the unpicked tree's last scene its picking took or cancelled.

## What's proved
These hold for every rule that's accepted, any number of eggs, any deposit up to their price and any sale, in a run that doesn't panic.

**The tree**
- The rule is read exactly as it was written, less its spaces.
- From one scene to the next, the unpicked tree keeps its old wood, and every leaf becomes one shoot with as many limbs as the rule has `F`s and as many leaves as it has `L`s. That shoot is joined to where its leaf hung, and is recorded as that leaf's.
- So the leaves multiply by the rule's number of `L`s, and a worm's hunger multiplies by more.

**The season**
- Each leaf of the tree that's painted has one fate: hanging, picked or lost.
- A leaf is lost exactly if it would have grown from one that was picked or lost, and only a leaf that isn't lost is picked.
- Each worm that counts as fed had its fill of leaves picked at that stage. Only fed worms go on, and there are as many cocoons as were fed at the last stage.
- No worm starves while a leaf hangs, and no more leaves are picked than the worms need.
- The family follows each stage's picking order, and skips no leaf. The order itself is only tested.
- Worms are sold only at the sale's stage, as many as were offered or are alive, and at that stage's price.
- The worms sold, the worms starved and the cocoons add up to the eggs.
- A deposit is accepted just if it's plain digits and no more than the price of the eggs.
- What's owed is that price less the deposit and what the sale earned, or 0 if they come to more. It's never negative.
- The five costs and the leaves left at the end add up to the unpicked tree's leaves in the last scene.
- The coats are kept just if at least one cocoon was spun and the cocoons cover what's owed.
- With the same STAGE:COUNT, or no sale, a larger deposit gives the same cocoons and the same price for the worms, and never costs the coats.
- For a given deposit, `--sell best` makes cocoons minus what's owed as great as it can be. Ties go to keeping the coats, then no sale, then the fewest worms, then the earliest stage.
- If any sale, or selling nothing, would keep the coats, `--sell best` keeps them with the same deposit.
- The ending's verse says that too many were sold just if the coats are pawned, no worm starved, and selling fewer at that stage, or none, would have kept them with the same deposit. The other verses are only tested.

**The ink**
- Every branch and leaf of the unpicked tree is given to the black or to the pale, exactly once. It's pale just if it is, or grew from, a leaf that was picked or lost.
- Nothing black floats: it's joined to the top of the trunk through black wood.

## What's only tested
- **Which rules are refused.** The proofs would hold if a good rule were turned away.
- **The shape of a shoot:** which way it sets out, its turns, lengths and mirroring, and which of its own limbs each part stands on. The sapling's size is only tested too, and so is that the leaves all stay at the top of the trunk just if no `L` stands on an `F`.
- **The picking order,** which puts the highest and farthest leaves first until the last stage.
- **The numbers** of bites in a leaf and in a meal. A plain string-rewriting model checks the counts of wood, leaves and cocoons that they lead to.
- **The account's text,** and that its numbers are those of the scroll's captions. Both are written from one season. The costs are only proved in total, and each one is tested.
- **The captions and all the painting.** The proofs stop at the lists of black and pale marks, the choice of ending, and whether its verse blames the sale. Tests read the SVG back, and check that:
  - each mark is painted in its place and its ink, and black and pale are stroke for stroke the tree of a scroll with no eggs
  - the wash, the layout, the leaves, the family, the trays, the cocoons and the captions are as NOTES.md says
- **The command:** that its options reach the proved code as given, the reading of `--sell`, exit codes and saving, that `--deposit 0` changes nothing, and that the longest search for the best sale takes under a second.

The tests work out positions and opacities from the SVG's text, and don't render it. So nothing checks how wide a caption runs in a viewer's font, or whether the figures and the landscape look right.

Indexes and sums that aren't proved safe are checked at run time. So is that every number in the SVG is finite, that each leaf's rank fits an integer, and that the child's bough has a place that's high enough.
