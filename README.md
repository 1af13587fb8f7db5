# The Last Mulberry Leaf

A command that paints an SVG handscroll. A Song dynasty household picks one mulberry through the five stages of their silkworms' lives. Between scenes, each leaf that they leave turns into a shoot. The living tree is in black, and all that the picking cost is behind it in pale wash. The scroll ends in cocoons, or on the road to the pawnshop.

Build it with `stet build`, say how many eggs to hatch, and open the scroll in a browser:

    tmp/main 300 -o careful.svg    # every worm spins, and leaves are left
    tmp/main 600 -o daring.svg     # the tree is stripped, but the debt is paid
    tmp/main 800 -o ruin.svg       # the winter coats go
    tmp/main 1800 --rule 'F[++L]F[--L]F[+L]-L' > bushy.svg

It exits with 2 for bad eggs or a bad rule, and with 1 if the scroll can't be written.

## The rule
The rule spells out the shoot that a leaf becomes. The standard one is `F[++L]F[--L]+L`.

| Symbol | Meaning |
|-|-|
| `F` | a length of wood |
| `L` | a leaf, and later the shoot that grows from it |
| `+` `-` | a turn of about 24 degrees, one way or the other |
| `[` `]` | a fork, after which the shoot goes on from where it was |

A rule has at least one `F`, from one to four `L`s, and at most 60 symbols. If it starts with a minus, write it as `--rule=-FL`.

## The worms
A leaf is 1,000 bites. A worm needs 1 bite at its first stage, then 5, 25, 125 and 625. The eggs were bought on credit, at a cocoon for every two.

## What's proved
- Every branch and leaf of the unpicked tree is given to the black or to the pale, exactly once. It's pale just if it is, or grew from, a leaf that was picked or lost.
- A leaf is lost exactly if it would have grown from one that was picked or lost, and only a leaf that isn't lost is picked.
- Each worm that counts as fed had its fill of leaves picked at that stage. Only fed worms go on, and there are as many cocoons as were fed at the last stage.
- No worm starves while a leaf hangs, and no whole leaf is picked to spare.
- A worm's hunger grows faster than a tree with four leaves to a shoot.
- The ending is cocoons just if there are some, and they number at least half the eggs.

## What's only tested
Reading the rule, growing the unpicked tree from it, tying each branch to the leaf that it grew from, the order of picking, the captions and all the painting are only tested. The tests compare the counts of wood, leaves and cocoons with a plain string-rewriting model. They also check that the SVG's black and pale are stroke for stroke the tree of a scroll with no eggs, that no black branch floats, and that every cocoon is painted. Indexes and sums that aren't proved safe are checked at run time.
