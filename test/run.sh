#!/bin/sh
# Tries the built program, $PROGRAM, in an empty folder.
set -e

"$PROGRAM" --help > help
grep -q usage help

# The same eggs make the same scroll, whether it's printed or saved.
"$PROGRAM" 600 > printed.svg
"$PROGRAM" 600 -o saved.svg
cmp printed.svg saved.svg
grep -q '331 cocoons from 600 eggs' saved.svg

# A refused rule leaves an earlier scroll as it was.
code=0
"$PROGRAM" 600 --rule 'F[L' -o saved.svg 2> error || code=$?
[ "$code" = 2 ]
cmp printed.svg saved.svg

# The largest tree: 60 symbols, of which 4 are leaves and the rest wood.
largest="$(printf '%056d' 0 | tr 0 F)LLLL"
"$PROGRAM" 1800 --rule "$largest" -o largest.svg
grep -q '1,800 cocoons from 1,800 eggs' largest.svg
"$PROGRAM" 9223372036854775807 --rule "$largest" -o largest.svg
grep -q 'The road to the pawnshop' largest.svg
[ "$(tail -n 1 largest.svg | tail -c 7)" = '</svg>' ]

# The longest search for the best sale takes under a second, of the processor's own time.
(ulimit -t 1; "$PROGRAM" 9223372036854775807 --rule "$largest" --sell best --account > account)
grep -q '^stage 2: sold 16000,' account

# So does the search after the largest deposit, which leaves nothing for a sale to pay off.
(ulimit -t 1; "$PROGRAM" 9223372036854775807 --rule "$largest" --deposit 4611686018427387904 \
  --sell best --account > account)
grep -q '^cocoons 0, owed 0: coats pawned$' account
