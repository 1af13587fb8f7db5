// Whole seasons, each given to the real command and checked against its six-line account.
import server/scenarios
import ./main { expect_account }

// ## With no sale and no deposit

test "with no eggs nothing is picked or owed, and the coats are pawned" with scenarios {
  expect_account(
    "0",
    """
      stage 1: sold 0, fed 0, starved 0, picked 0, left 9, cost 0
      stage 2: sold 0, fed 0, starved 0, picked 0, left 27, cost 0
      stage 3: sold 0, fed 0, starved 0, picked 0, left 81, cost 0
      stage 4: sold 0, fed 0, starved 0, picked 0, left 243, cost 0
      stage 5: sold 0, fed 0, starved 0, picked 0, left 729, cost 0
      cocoons 0, owed 0: coats pawned
      """,
  )
}

test "800 eggs strip the tree, and the coats are pawned" with scenarios {
  expect_account(
    "800",
    """
      stage 1: sold 0, fed 800, starved 0, picked 1, left 8, cost 81
      stage 2: sold 0, fed 800, starved 0, picked 4, left 20, cost 108
      stage 3: sold 0, fed 800, starved 0, picked 20, left 40, cost 180
      stage 4: sold 0, fed 800, starved 0, picked 100, left 20, cost 300
      stage 5: sold 0, fed 96, starved 704, picked 60, left 0, cost 60
      cocoons 96, owed 400: coats pawned
      """,
  )
}

test "a rule with spaces grows the same tree as without them" with scenarios {
  expect_account(
    "601 --rule 'F [++L] F [--L] +L'",
    """
      stage 1: sold 0, fed 601, starved 0, picked 1, left 8, cost 81
      stage 2: sold 0, fed 601, starved 0, picked 4, left 20, cost 108
      stage 3: sold 0, fed 601, starved 0, picked 16, left 44, cost 144
      stage 4: sold 0, fed 601, starved 0, picked 76, left 56, cost 228
      stage 5: sold 0, fed 268, starved 333, picked 168, left 0, cost 168
      cocoons 268, owed 301: coats pawned
      """,
  )
}

test "a tree with one leaf feeds the hatchlings, and then all starve" with scenarios {
  expect_account(
    "1000 --rule=-FL",
    """
      stage 1: sold 0, fed 1000, starved 0, picked 1, left 0, cost 1
      stage 2: sold 0, fed 0, starved 1000, picked 0, left 0, cost 0
      stage 3: sold 0, fed 0, starved 0, picked 0, left 0, cost 0
      stage 4: sold 0, fed 0, starved 0, picked 0, left 0, cost 0
      stage 5: sold 0, fed 0, starved 0, picked 0, left 0, cost 0
      cocoons 0, owed 500: coats pawned
      """,
  )
}

test "a rule with no leaf on its wood is accepted" with scenarios {
  expect_account(
    "800 --rule [+L][-L]F",
    """
      stage 1: sold 0, fed 800, starved 0, picked 1, left 15, cost 16
      stage 2: sold 0, fed 800, starved 0, picked 4, left 26, cost 32
      stage 3: sold 0, fed 800, starved 0, picked 20, left 32, cost 80
      stage 4: sold 0, fed 512, starved 288, picked 64, left 0, cost 128
      stage 5: sold 0, fed 0, starved 512, picked 0, left 0, cost 0
      cocoons 0, owed 400: coats pawned
      """,
  )
}

// ## With a sale

test "selling half of 800 worms saves the coats" with scenarios {
  expect_account(
    "800 --sell 4:401",
    """
      stage 1: sold 0, fed 800, starved 0, picked 1, left 8, cost 81
      stage 2: sold 0, fed 800, starved 0, picked 4, left 20, cost 108
      stage 3: sold 0, fed 800, starved 0, picked 20, left 40, cost 180
      stage 4: sold 401, fed 399, starved 0, picked 50, left 70, cost 150
      stage 5: sold 0, fed 336, starved 63, picked 210, left 0, cost 210
      cocoons 336, owed 267: coats kept
      """,
  )
}

test "selling 700 of 800 worms leaves too few to pay the debt" with scenarios {
  expect_account(
    "800 --sell 2:700",
    """
      stage 1: sold 0, fed 800, starved 0, picked 1, left 8, cost 81
      stage 2: sold 700, fed 100, starved 0, picked 1, left 23, cost 27
      stage 3: sold 0, fed 100, starved 0, picked 3, left 66, cost 27
      stage 4: sold 0, fed 100, starved 0, picked 13, left 185, cost 39
      stage 5: sold 0, fed 100, starved 0, picked 63, left 492, cost 63
      cocoons 100, owed 260: coats pawned
      """,
  )
}

test "an offer of more worms than are alive sells the living" with scenarios {
  expect_account(
    "5000 --sell 3:9999",
    """
      stage 1: sold 0, fed 5000, starved 0, picked 5, left 4, cost 405
      stage 2: sold 0, fed 2400, starved 2600, picked 12, left 0, cost 324
      stage 3: sold 2400, fed 0, starved 0, picked 0, left 0, cost 0
      stage 4: sold 0, fed 0, starved 0, picked 0, left 0, cost 0
      stage 5: sold 0, fed 0, starved 0, picked 0, left 0, cost 0
      cocoons 0, owed 1900: coats pawned
      """,
  )
}

test "nothing is sold if every worm has starved by then" with scenarios {
  expect_account(
    "5000 --sell 4:10",
    """
      stage 1: sold 0, fed 5000, starved 0, picked 5, left 4, cost 405
      stage 2: sold 0, fed 2400, starved 2600, picked 12, left 0, cost 324
      stage 3: sold 0, fed 0, starved 2400, picked 0, left 0, cost 0
      stage 4: sold 0, fed 0, starved 0, picked 0, left 0, cost 0
      stage 5: sold 0, fed 0, starved 0, picked 0, left 0, cost 0
      cocoons 0, owed 2500: coats pawned
      """,
  )
}

test "the most eggs that can be counted, and a count that's larger still, are accepted"
    with scenarios {
  expect_account(
    "9223372036854775807 --sell 2:9999999999999999999999999",
    """
      stage 1: sold 0, fed 9000, starved 9223372036854766807, picked 9, left 0, cost 729
      stage 2: sold 9000, fed 0, starved 0, picked 0, left 0, cost 0
      stage 3: sold 0, fed 0, starved 0, picked 0, left 0, cost 0
      stage 4: sold 0, fed 0, starved 0, picked 0, left 0, cost 0
      stage 5: sold 0, fed 0, starved 0, picked 0, left 0, cost 0
      cocoons 0, owed 4611686018427386104: coats pawned
      """,
  )
}

// ## With a deposit

test "a deposit that's just enough saves the coats" with scenarios {
  expect_account(
    "800 --deposit 304",
    """
      stage 1: sold 0, fed 800, starved 0, picked 1, left 8, cost 81
      stage 2: sold 0, fed 800, starved 0, picked 4, left 20, cost 108
      stage 3: sold 0, fed 800, starved 0, picked 20, left 40, cost 180
      stage 4: sold 0, fed 800, starved 0, picked 100, left 20, cost 300
      stage 5: sold 0, fed 96, starved 704, picked 60, left 0, cost 60
      cocoons 96, owed 96: coats kept
      """,
  )
}

test "a deposit that's one cocoon short doesn't save the coats" with scenarios {
  expect_account(
    "800 --deposit 303",
    """
      stage 1: sold 0, fed 800, starved 0, picked 1, left 8, cost 81
      stage 2: sold 0, fed 800, starved 0, picked 4, left 20, cost 108
      stage 3: sold 0, fed 800, starved 0, picked 20, left 40, cost 180
      stage 4: sold 0, fed 800, starved 0, picked 100, left 20, cost 300
      stage 5: sold 0, fed 96, starved 704, picked 60, left 0, cost 60
      cocoons 96, owed 97: coats pawned
      """,
  )
}

test "with no cocoon the coats go, even if the eggs were paid for in full" with scenarios {
  expect_account(
    "1001 --deposit 501",
    """
      stage 1: sold 0, fed 1001, starved 0, picked 2, left 7, cost 162
      stage 2: sold 0, fed 1001, starved 0, picked 6, left 15, cost 162
      stage 3: sold 0, fed 1001, starved 0, picked 26, left 19, cost 234
      stage 4: sold 0, fed 456, starved 545, picked 57, left 0, cost 171
      stage 5: sold 0, fed 0, starved 456, picked 0, left 0, cost 0
      cocoons 0, owed 0: coats pawned
      """,
  )
}

test "a deposit and a sale both come off the debt" with scenarios {
  expect_account(
    "800 --deposit 160 --sell 2:700",
    """
      stage 1: sold 0, fed 800, starved 0, picked 1, left 8, cost 81
      stage 2: sold 700, fed 100, starved 0, picked 1, left 23, cost 27
      stage 3: sold 0, fed 100, starved 0, picked 3, left 66, cost 27
      stage 4: sold 0, fed 100, starved 0, picked 13, left 185, cost 39
      stage 5: sold 0, fed 100, starved 0, picked 63, left 492, cost 63
      cocoons 100, owed 100: coats kept
      """,
  )
}

test "after a deposit, selling one worm more than the best sale can cost the coats" with scenarios {
  expect_account(
    "1200 --deposit 40 --sell 2:801",
    """
      stage 1: sold 0, fed 1200, starved 0, picked 2, left 7, cost 162
      stage 2: sold 801, fed 399, starved 0, picked 2, left 19, cost 54
      stage 3: sold 0, fed 399, starved 0, picked 10, left 47, cost 90
      stage 4: sold 0, fed 399, starved 0, picked 50, left 91, cost 150
      stage 5: sold 0, fed 399, starved 0, picked 250, left 23, cost 250
      cocoons 399, owed 400: coats pawned
      """,
  )
}

test "nothing is paid back for a sale that earns more than is owed" with scenarios {
  expect_account(
    "400 --deposit 200 --sell 5:300",
    """
      stage 1: sold 0, fed 400, starved 0, picked 1, left 8, cost 81
      stage 2: sold 0, fed 400, starved 0, picked 2, left 22, cost 54
      stage 3: sold 0, fed 400, starved 0, picked 10, left 56, cost 90
      stage 4: sold 0, fed 400, starved 0, picked 50, left 118, cost 150
      stage 5: sold 300, fed 100, starved 0, picked 63, left 291, cost 63
      cocoons 100, owed 0: coats kept
      """,
  )
}

test "a deposit may have leading zeros, and comes off the debt with the last sale given"
    with scenarios {
  expect_account(
    "300 --sell 3:100 --sell 2:4 --deposit 007",
    """
      stage 1: sold 0, fed 300, starved 0, picked 1, left 8, cost 81
      stage 2: sold 4, fed 296, starved 0, picked 2, left 22, cost 54
      stage 3: sold 0, fed 296, starved 0, picked 8, left 58, cost 72
      stage 4: sold 0, fed 296, starved 0, picked 37, left 137, cost 111
      stage 5: sold 0, fed 296, starved 0, picked 185, left 226, cost 185
      cocoons 296, owed 143: coats kept
      """,
  )
}

// ## With the best sale

test "the best sale is none if it would gain nothing" with scenarios {
  expect_account(
    "457 --sell best",
    """
      stage 1: sold 0, fed 457, starved 0, picked 1, left 8, cost 81
      stage 2: sold 0, fed 457, starved 0, picked 3, left 21, cost 81
      stage 3: sold 0, fed 457, starved 0, picked 12, left 51, cost 108
      stage 4: sold 0, fed 457, starved 0, picked 58, left 95, cost 174
      stage 5: sold 0, fed 456, starved 1, picked 285, left 0, cost 285
      cocoons 456, owed 229: coats kept
      """,
  )
}

test "the best sale may be an early one" with scenarios {
  expect_account(
    "2500 --rule F[++L]F[--L]F[+L]-L --sell best",
    """
      stage 1: sold 0, fed 2500, starved 0, picked 3, left 13, cost 768
      stage 2: sold 700, fed 1800, starved 0, picked 9, left 43, cost 576
      stage 3: sold 0, fed 1800, starved 0, picked 45, left 127, cost 720
      stage 4: sold 0, fed 1800, starved 0, picked 225, left 283, cost 900
      stage 5: sold 0, fed 1800, starved 0, picked 1125, left 7, cost 1125
      cocoons 1800, owed 1110: coats kept
      """,
  )
}

test "the best sale may still lose the coats" with scenarios {
  expect_account(
    "700 --rule F[+L]-L --sell best",
    """
      stage 1: sold 0, fed 700, starved 0, picked 1, left 15, cost 16
      stage 2: sold 0, fed 700, starved 0, picked 4, left 26, cost 32
      stage 3: sold 0, fed 700, starved 0, picked 18, left 34, cost 72
      stage 4: sold 546, fed 154, starved 0, picked 20, left 48, cost 40
      stage 5: sold 0, fed 153, starved 1, picked 96, left 0, cost 96
      cocoons 153, owed 168: coats pawned
      """,
  )
}

test "a deposit and the best sale may save the coats together" with scenarios {
  expect_account(
    "700 --rule F[+L]-L --deposit 15 --sell best",
    """
      stage 1: sold 0, fed 700, starved 0, picked 1, left 15, cost 16
      stage 2: sold 0, fed 700, starved 0, picked 4, left 26, cost 32
      stage 3: sold 0, fed 700, starved 0, picked 18, left 34, cost 72
      stage 4: sold 546, fed 154, starved 0, picked 20, left 48, cost 40
      stage 5: sold 0, fed 153, starved 1, picked 96, left 0, cost 96
      cocoons 153, owed 153: coats kept
      """,
  )
}

test "with the eggs paid for, the best sale is the one that leaves the most cocoons"
    with scenarios {
  expect_account(
    "800 --deposit 400 --sell best",
    """
      stage 1: sold 0, fed 800, starved 0, picked 1, left 8, cost 81
      stage 2: sold 336, fed 464, starved 0, picked 3, left 21, cost 81
      stage 3: sold 0, fed 464, starved 0, picked 12, left 51, cost 108
      stage 4: sold 0, fed 464, starved 0, picked 58, left 95, cost 174
      stage 5: sold 0, fed 456, starved 8, picked 285, left 0, cost 285
      cocoons 456, owed 0: coats kept
      """,
  )
}

test "the best sale for 1,200 eggs falls 40 cocoons short of the debt" with scenarios {
  expect_account(
    "1200 --sell best",
    """
      stage 1: sold 0, fed 1200, starved 0, picked 2, left 7, cost 162
      stage 2: sold 800, fed 400, starved 0, picked 2, left 19, cost 54
      stage 3: sold 0, fed 400, starved 0, picked 10, left 47, cost 90
      stage 4: sold 0, fed 400, starved 0, picked 50, left 91, cost 150
      stage 5: sold 0, fed 400, starved 0, picked 250, left 23, cost 250
      cocoons 400, owed 440: coats pawned
      """,
  )
}

test "the best sale for 1,200 eggs keeps the coats after a deposit of 40" with scenarios {
  expect_account(
    "1200 --deposit 40 --sell best",
    """
      stage 1: sold 0, fed 1200, starved 0, picked 2, left 7, cost 162
      stage 2: sold 800, fed 400, starved 0, picked 2, left 19, cost 54
      stage 3: sold 0, fed 400, starved 0, picked 10, left 47, cost 90
      stage 4: sold 0, fed 400, starved 0, picked 50, left 91, cost 150
      stage 5: sold 0, fed 400, starved 0, picked 250, left 23, cost 250
      cocoons 400, owed 400: coats kept
      """,
  )
}

test "of two equal sales, the best is the one that keeps the coats" with scenarios {
  expect_account(
    "4204 --rule F[+L]-L --deposit 1127 --sell best",
    """
      stage 1: sold 0, fed 4204, starved 0, picked 5, left 11, cost 80
      stage 2: sold 4036, fed 168, starved 0, picked 1, left 21, cost 8
      stage 3: sold 0, fed 168, starved 0, picked 5, left 37, cost 20
      stage 4: sold 0, fed 168, starved 0, picked 21, left 53, cost 42
      stage 5: sold 0, fed 168, starved 0, picked 105, left 1, cost 105
      cocoons 168, owed 168: coats kept
      """,
  )
}

test "with a deposit one below the tie for the best sale, the coats are pawned" with scenarios {
  expect_account(
    "4204 --rule F[+L]-L --deposit 1126 --sell best",
    """
      stage 1: sold 0, fed 4204, starved 0, picked 5, left 11, cost 80
      stage 2: sold 0, fed 4204, starved 0, picked 22, left 0, cost 176
      stage 3: sold 3904, fed 0, starved 300, picked 0, left 0, cost 0
      stage 4: sold 0, fed 0, starved 0, picked 0, left 0, cost 0
      stage 5: sold 0, fed 0, starved 0, picked 0, left 0, cost 0
      cocoons 0, owed 0: coats pawned
      """,
  )
}

test "with a deposit one above the tie for the best sale, a cocoon is left over" with scenarios {
  expect_account(
    "4204 --rule F[+L]-L --deposit 1128 --sell best",
    """
      stage 1: sold 0, fed 4204, starved 0, picked 5, left 11, cost 80
      stage 2: sold 4036, fed 168, starved 0, picked 1, left 21, cost 8
      stage 3: sold 0, fed 168, starved 0, picked 5, left 37, cost 20
      stage 4: sold 0, fed 168, starved 0, picked 21, left 53, cost 42
      stage 5: sold 0, fed 168, starved 0, picked 105, left 1, cost 105
      cocoons 168, owed 167: coats kept
      """,
  )
}
