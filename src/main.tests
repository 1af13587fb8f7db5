// These tests run the real main on a simulated machine.
import server/scenarios { CommandResult, read_file, run_command }

fn with_tool(scene: fn()) { scenarios.run(main, autostart: false, scene) }

test "a saved scroll is the same as a printed one" with scenarios {
  with_tool(() => {
    printed = run_command("600")
    expect printed.exit_code == 0
    expect printed.stdout.starts_with("<svg ") and printed.stdout.ends_with("</svg>\n")
    expect run_command("600 -o scroll.svg") == CommandResult {}
    expect read_file("scroll.svg") == printed.stdout
  })
}

test "bad eggs and bad rules are refused, with the reason" with scenarios {
  (arguments, reason) = each(
    ("600 --rule F[L", "the rule has a [ with no ]"),
    ("-1", "can't be negative"),
    ("many", "EGGS"),
    ("", "EGGS"),
  )
  with_tool(() => {
    refused = run_command(arguments)
    expect refused.exit_code == 2 and refused.stdout == ""
    expect refused.stderr.contains(reason)
  })
}

test "the rule that's given is the one that grows" with scenarios {
  with_tool(() => {
    expect run_command("1200 --rule F[+L]L").stdout.contains("2 leaves picked, 14 left")
  })
}

test "a rule may begin with a turn" with scenarios {
  with_tool(() => {
    expect run_command("600 --rule=-FL").stdout.starts_with("<svg ")
  })
}

test "a scroll that can't be saved is reported" with scenarios {
  with_tool(() => {
    result = run_command("600 -o missing/scroll.svg")
    expect result.exit_code == 1 and result.stderr.contains("no such file or folder")
  })
}

test "the sale that's given is the one that's painted" with scenarios {
  with_tool(() => {
    expect run_command("800 --sell 4:401").stdout.contains("401 worms sold for 133 cocoons")
  })
}

test "a bad sale is refused by name, and nothing is written" with scenarios {
  value = each("1:100", "6:1", "3:0", "-3:1", "3", "Best", "", "2:5 --sell 3:5")
  with_tool(() => {
    refused = run_command("800 -o scroll.svg --sell {value}")
    expect refused.exit_code == 2 and refused.stdout == "" and refused.stderr.contains("--sell")
    expect read_file("scroll.svg") is none
  })
}
