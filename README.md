# The Last Mulberry Leaf

This program paints a handscroll, as an SVG picture, in which a Song dynasty household strips one mulberry to feed its silkworms. You say how many eggs they dare to hatch, and the scroll shows what comes of it.

The tree appears five times, once for each stage of the worms' lives. Between scenes, each leaf that the family leaves turns into a new shoot. The living tree is in black, and all that the picking cost stands behind it in pale wash. The scroll ends in cocoons, or with the winter coats on the road to the pawnshop.

## Painting a scroll
Run these two commands at the top of the project, and then open `tmp/scroll.svg` in a browser:

    stet build
    tmp/main 600 -o tmp/scroll.svg

Those 600 eggs strip the tree, but spin 331 cocoons, which is enough to pay for them. Here are some other seasons to try, with the options that the sections below explain:

    tmp/main 300 -o tmp/careful.svg                 # Every worm spins, and leaves are left.
    tmp/main 800 -o tmp/ruin.svg                    # The winter coats go.
    tmp/main 800 --sell 4:401 -o tmp/saved.svg      # A neighbor buys half, and the coats stay.
    tmp/main 800 --deposit 304 -o tmp/thrift.svg    # Last year's silk saves the coats.
    tmp/main 800 --sell best --account              # This tells of the best sale in six lines.
    tmp/main 1800 --rule 'F[++L]F[--L]F[+L]-L' -o tmp/bushy.svg    # A bushier tree feeds more.

Without `-o` or `--out`, the scroll is printed. The program exits with 2 for bad eggs, a bad rule, a bad deposit or a bad sale, and with 1 if the scroll or the account can't be written.

## The rule
`--rule RULE` spells out the shoot that a leaf becomes. The standard rule is `F[++L]F[--L]+L`.

| Symbol | Meaning |
|-|-|
| `F` | a length of wood |
| `L` | a leaf, and later the shoot that grows from it |
| `+` `-` | a turn of about 24 degrees, one way or the other |
| `[` `]` | a fork, after which the shoot goes on from where it was |

A rule has at least one `F`, from one to four `L`s, and at most 60 symbols. Spaces are ignored. If it starts with a minus, write it as `--rule=-FL`.

If no `L` stands on an `F`, every leaf grows at the top of the trunk, and the picking barely shows. Such a rule is accepted, but its leaves make one blot and leave hardly any ghost. Put wood before a leaf: write `F[+L][-L]` or `[+FL][-FL]F` in place of `[+L][-L]F`. Wood in a fork that has already closed doesn't count, so `[F]L` should be `[FL]`.

A thicket of bare wood may hide the leaf that's picked in the first scene, since the wash is behind the ink. That's rare, but if you can't find the leaf, try fewer `F`s in the forks that have no `L`.

## The worms
A leaf is 1,000 bites. A worm needs 1 bite at its first stage, then 5, 25, 125 and 625. The eggs cost a cocoon for every two, rounded up, and are bought on credit.

## The deposit
`--deposit N` pays N cocoons on the day that the eggs are bought, and the debt starts at their price less N. N is plain digits, from 0 up to that price, and 0 is the same as no deposit. It's last year's silk, so it isn't counted or painted among this season's cocoons, and a household that spins none still loses its coats.

## The sale
`--sell STAGE:COUNT` sells worms once, just before the picking at a stage from 2 to 5. If fewer than COUNT are alive, all are sold. The debt falls by a cocoon for every 5 worms sold at stage 2, 4 at stage 3, 3 at stage 4 or 2 at stage 5, rounded down, but never below 0. If a sale earns more than is owed, nothing is paid back. The coats are kept just if there's at least one cocoon and the cocoons cover what's still owed, so selling too many can cost them.

`--sell best` chooses the sale, or none, that makes cocoons minus what's owed greatest. Ties go to keeping the coats, then the fewest worms, then the earliest stage. A deposit can change its choice, since a sale is worth no more than is left owing.

## The account
`--account` gives the season as text in place of the scroll, printed or saved by `--out`. This is `800 --sell 4:401 --account`:

    stage 1: sold 0, fed 800, starved 0, picked 1, left 8, cost 81
    stage 2: sold 0, fed 800, starved 0, picked 4, left 20, cost 108
    stage 3: sold 0, fed 800, starved 0, picked 20, left 40, cost 180
    stage 4: sold 401, fed 399, starved 0, picked 50, left 70, cost 150
    stage 5: sold 0, fed 336, starved 63, picked 210, left 0, cost 210
    cocoons 336, owed 267: coats kept

A stage's cost is how many leaves of the unpicked tree's last scene its picking took or cancelled.

## What's proved
The proofs cover every rule that's accepted, any number of eggs, any deposit up to their price and any sale, in a run that doesn't panic. They begin with the three promises of SPEC.md.

1. **Black and pale together make exactly the tree that would have grown unpicked.** Each of its branches and leaves is given to one of the two, once. It's pale just if it's a leaf that was picked, or would have grown from one.
2. **Every leaf eaten comes from that tree.** Each of its leaves is hanging, picked, or lost to an earlier picking. A lost leaf is never picked, and the worms eat only what was picked at that stage.
3. **Only fully fed worms spin.** A worm goes on to the next stage only if it had its fill, and there are as many cocoons as worms fed at the last.

The rule is read exactly as it was written, less its spaces. The unpicked tree keeps its old wood, and each leaf becomes one shoot, joined where it hung, with a limb for each `F` and a leaf for each `L`. The worms' hunger multiplies faster than those leaves. All that's black is joined to the top of the trunk through black wood.

Nothing is wasted or miscounted. No worm starves while a leaf hangs, no more leaves are picked than the worms need, and the family skips no leaf in its picking order. The worms sold, the worms starved and the cocoons add up to the eggs. The five costs and the leaves left at the end add up to the unpicked tree's leaves in the last scene.

The money is as the sections above say: which deposits are accepted, when worms are sold, how many and at what price, what's owed, and whether the coats are kept. With the same STAGE:COUNT, or no sale, a larger deposit gives the same cocoons and the same price for the worms, and never costs the coats.

For a given deposit, `--sell best` makes cocoons minus what's owed as great as it can be, and settles ties as described above. If any sale, or selling nothing, would keep the coats, it keeps them.

The ending says "Not one went hungry, but too many were sold." just if the coats are pawned, no worm starved, and selling fewer at that stage, or none, would have kept them with the same deposit.

## What's only tested
**All of the painting is only tested,** since the proofs stop at the lists of black and pale marks, the choice of ending and that one verse. Tests read the SVG back. They check that each mark is painted in its place and its ink, and that black and pale are stroke for stroke the tree of a scroll with no eggs. They also check the wash, the layout, the leaves, the people, the trays, the cocoons and the captions, whose rules are in NOTES.md. They don't render the SVG, so nothing checks how wide a caption runs in a viewer's font, or whether the figures and the landscape look right.

**Some of the growing and picking is only tested.** That includes which rules are refused, the sapling's size, the shape of a shoot, when the leaves all stay at the top of the trunk, and the picking order itself. A separate model checks the counts of wood, leaves and cocoons that follow from the size of a leaf and of each meal.

**The command is only tested.** Tests check that its options reach the proved code as given, how `--sell` is read, the exit codes and the saving. They check the account's text, each of its costs, and that its numbers are those of the captions. They also check that `--deposit 0` changes nothing, and that the longest search for the best sale takes under a second.

Indexes and sums that aren't proved safe are checked at run time. The program also checks there that every number in the SVG is finite, that each leaf's rank fits an integer, and that the child's bough has a place that's high enough.

To run all the proofs and tests, use `stet prove --thorough` and then `stet test --thorough --scripts`.
