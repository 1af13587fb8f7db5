// These tests run the real main on a simulated machine. worked_seasons.tests has whole accounts.
import server/scenarios { CommandResult, read_file, run_command }

fn with_tool(scene: fn()) { scenarios.run(main, autostart: false, scene) }

// The account is these lines, whether it's printed or saved.
pub fn expect_account(arguments: Str, lines: Str) {
  with_tool(() => {
    expect run_command("{arguments} --account") == CommandResult { stdout: "{lines}\n" }
    expect run_command("{arguments} --account -o season.txt") == CommandResult {}
    expect read_file("season.txt") == "{lines}\n"
  })
}

// ## Printing and saving

test "a saved scroll is the same as a printed one" with scenarios {
  with_tool(() => {
    printed = run_command("600")
    expect printed.exit_code == 0
    expect printed.stdout.starts_with("<svg ") and printed.stdout.ends_with("</svg>\n")
    expect run_command("600 -o scroll.svg") == CommandResult {}
    expect read_file("scroll.svg") == printed.stdout
  })
}

test "a scroll that can't be saved is reported" with scenarios {
  with_tool(() => {
    result = run_command("600 -o missing/scroll.svg")
    expect result.exit_code == 1 and result.stderr.contains("no such file or folder")
  })
}

// ## The eggs and the rule

test "bad eggs and bad rules are refused, with the reason" with scenarios {
  (arguments, reason) = each(
    ("600 --rule F[L", "the rule has a [ with no ]"),
    ("600 --rule FLLLLL", "at most 4 leaves"),
    ("600 --rule {"F".repeat(60)}L --account", "at most 60 symbols"),
    ("-1", "can't be negative"),
    ("many", "EGGS"),
    ("", "EGGS"),
  )
  with_tool(() => {
    refused = run_command(arguments)
    expect refused.exit_code == 2 and refused.stdout == ""
    expect refused.stderr.contains(reason)
  })
}

test "the rule that's given is the one that grows" with scenarios {
  with_tool(() => {
    expect run_command("1200 --rule F[+L]L").stdout.contains("2 leaves picked, 14 left")
  })
}

test "a rule may begin with a turn" with scenarios {
  with_tool(() => {
    expect run_command("600 --rule=-FL").stdout.starts_with("<svg ")
  })
}

// ## The deposit

test "a bad deposit is refused by name, and nothing is written" with scenarios {
  arguments = each(
    "1001 --deposit 502",
    "800 --deposit 1.5",
    "800 --deposit -1",
    "800 --deposit=",
    "800 --deposit",
  )
  with_tool(() => {
    refused = run_command("{each("", "--account ", "-o season ")}{arguments}")
    expect refused.exit_code == 2 and refused.stdout == "" and refused.stderr.contains("--deposit")
    expect read_file("season") is none
  })
}

test "a deposit of 0 is the same as none" with scenarios {
  arguments = "{each("0", "600", "800", "800 --sell best")}{each("", " --account")}"
  with_tool(() => {
    plain = run_command(arguments)
    expect plain.exit_code == 0 and run_command("{arguments} --deposit 0") == plain
  })
}

// ## The sale

test "the sale that's given is the one that's painted" with scenarios {
  with_tool(() => {
    expect run_command("800 --sell 4:401").stdout.contains("401 worms sold for 133 cocoons")
  })
}

test "there's one sale a season, so a second --sell replaces the first" with scenarios {
  with_tool(() => {
    expect run_command("800 --sell 2:5 --sell 3:5 --account")
      == run_command("800 --sell 3:5 --account")
  })
}

test "a bad sale is refused by name, and nothing is written" with scenarios {
  value = each("1:100", "6:1", "3:0", "-3:1", "3", "Best", "")
  with_tool(() => {
    refused = run_command("800 -o scroll.svg --sell {value}")
    expect refused.exit_code == 2 and refused.stdout == "" and refused.stderr.contains("--sell")
    expect read_file("scroll.svg") is none
  })
}

const too_many_sold = "Not one went hungry, but too many were sold."
const not_enough = "Not one went hungry, and still it was not enough."

test "the ending blames a sale just if a smaller one, or none, would have kept the coats"
    with scenarios {
  (arguments, verse) = each(
    ("1200 --sell best", not_enough),
    ("2000 --sell best", not_enough),
    ("3000 --sell best", not_enough),
    ("1200 --deposit 39 --sell 2:801", not_enough),
    ("1200 --deposit 40 --sell 2:801", too_many_sold),
    ("800 --sell 2:700", too_many_sold),
    ("800 --sell 2:9999", too_many_sold),
    ("1 --sell 5:1", too_many_sold),    // Only selling none would have done.
    ("1050 --sell 3:729", not_enough),  // 2:650 would have done, but that's another stage.
  )
  with_tool(() => { expect run_command(arguments).stdout.contains(">{verse}<") })
}
