// These tests run the real main on a simulated machine.
import tasks
import server/scenarios { CommandResult, main_host, run_command, start_command }

// Runs the scene on a disk that has these files, each with its length.
fn with_files(files: [(Text, Int)], scene: fn()) {
  contents = files.map(((_, length)) => "x".repeat(length))
  written: List<(Str, [u8])> =
    List.filled_by(files.size, index => (files[index].0[..], contents[index].bytes))
  scenarios.run(main, autostart: false, files: written, scene)
}

// For the order: one name sorts between a folder and what's in it, and two sizes tie.
const small_tree: List<(Text, Int)> = [("t/b", 1), ("t/a/x", 3), ("t/a.txt", 1)]

// The same, with a hidden name, a capital, and a name that sorts just after what's in a folder.
const mixed_names: List<(Text, Int)> = [
  ("t/a/x", 3),
  ("t/a.txt", 1),
  ("t/a0", 1),
  ("t/B", 2),
  ("t/.hidden", 0),
]

// For choices: the names and sizes nearly match each other, and `keep` and `logs` are each the name
// of both a folder and a file.
const shop: List<(Text, Int)> = [
  ("shop/logs/app.log", 10),
  ("shop/logs/app.log.1", 5),
  ("shop/logs/.log", 3),
  ("shop/logs/APP.LOG", 4),
  ("shop/old.log/notes.txt", 5),
  ("shop/keep/deep/big.log", 1025),
  ("shop/keep/logs/old", 1),
  ("shop/sessions/sess_a", 0),
  ("shop/sessions/sess_ab", 1),
  ("shop/sessions/keep", 1024),
  ("shop/keeper/shop/a.log", 2),
  ("shop/tmp/logs", 2),
]

fn expect_listing(arguments: Str, lines: [Str]) {
  expect run_command(arguments) == CommandResult { stdout: lines.map(line => "{line}\n").join("") }
}

fn expect_refusal(option: Str, value: Str, more: Str = "") {
  refused = run_command("shop {more} {option} '{value}'")
  expect refused.exit_code == 2 and refused.stdout == "" and refused.stderr.contains(option)
}

// Options and exit codes

test "each option changes the listing as it should" with scenarios {
  with_files(small_tree, () => {
    expect_listing("t", ["t/a", "t/a.txt", "t/a/x", "t/b"])
    expect_listing("t/ -r", ["t/b", "t/a/x", "t/a.txt", "t/a"])
    expect run_command("").stdout.ends_with("./t\n./t/a\n./t/a.txt\n./t/a/x\n./t/b\n")
    expect run_command("t --by size -m 2M").stdout.contains("1\tt/a.txt\n1\tt/b\n3\tt/a/x\n")
    expect run_command("t/a --by age").stdout.ends_with("Z\tt/a/x\n")
    expect run_command("t/a -0").stdout == "t/a/x\u{0}"
    expect run_command("--help").stdout.contains("usage")
  })
}

test "paths keep the folder as it was written, and are ordered byte by byte" with scenarios {
  with_files(mixed_names, () => {
    expect_listing("./t", ["./t/.hidden", "./t/B", "./t/a", "./t/a.txt", "./t/a/x", "./t/a0"])
  })
}

test "the short options work together, and ties are reversed too" with scenarios {
  with_files(mixed_names, () => {
    raw = "3\tt/a/x\u{0}2\tt/B\u{0}1\tt/a0\u{0}1\tt/a.txt\u{0}0\tt/.hidden\u{0}"
    expect run_command("t --type file -b size -r -m 2048K -q -0") == CommandResult { stdout: raw }
  })
}

test "control bytes are escaped, and sort as they were before that" with scenarios {
  names = ["a\tb", "a\nb", "a\u{1b}[2J", "a b", "a\u{7f}"]
  with_files(names.map(name => ("t/{name}", 0)), () => {
    expect_listing("t", [`t/a\x09b`, `t/a\x0ab`, `t/a\x1b[2J`, "t/a b", `t/a\x7f`])
  })
}

test "progress goes to standard error, unless it's quiet" with scenarios {
  // With the least memory, it takes more than one pass to list this many long names.
  with_files(List.filled_by(2500, number => ("crowd/{number.zero_pad(250)}", 0)), () => {
    usual = run_command("crowd -m 2M")
    expect usual.stdout.lines().size == 2500
    expect usual.stderr.starts_with("noroom: pass 1: listed ")
    expect usual.stderr.lines()[0].contains(" passes and up to ")
    expect run_command("crowd -m 2M -q") == CommandResult { stdout: usual.stdout }
  })
}

test "it exits with 2 if it can't start" with scenarios {
  with_files(small_tree, () => {
    expect run_command("x")
      == CommandResult { exit_code: 2, stderr: "noroom: \"x\": no such file or folder\n" }
    expect run_command("t/b").exit_code == 2
    expect run_command("t --by color").exit_code == 2
    for size in ["2047K", "lots", "99999999999999999999G"] {
      refused = run_command("t -m {size}")
      expect refused.exit_code == 2 and refused.stderr.contains("at least 2M")
    }
  })
}

test "it names what kept it from starting, and lists nothing" with scenarios {
  with_files(mixed_names, () => {
    for (arguments, cause) in [("t --memory 2047K", "--memory"), ("t/a.txt --total", "t/a.txt")] {
      refused = run_command(arguments)
      expect refused.exit_code == 2 and refused.stdout == "" and refused.stderr.contains(cause)
    }
  })
}

test "a folder that can't be read is named, and the rest is listed" with scenarios {
  with_files(small_tree, () => {
    main_host().edit_disk(disk => disk.denied = ["t/a/x"])
    expect run_command("t/a --by size")
      == CommandResult { exit_code: 3, stderr: "noroom: can't read t/a/x: access is denied\n" }
  })
}

test "it works on a full disk" with scenarios {
  with_files(small_tree, () => {
    main_host().edit_disk(disk => disk.fullness = :full)
    expect run_command("t/a") == CommandResult { stdout: "t/a/x\n" }
  })
}

test "a reader that goes away ends it with 141" with scenarios {
  with_files(small_tree, () => {
    process = start_command("t")
    process.close_output()
    expect process.wait_for_exit(1m) == 141
  })
}

// Choices

test "an entry has to be of the kind, and match any of the names" with scenarios {
  with_files(shop, () => {
    expect_listing("shop --type file --name '*.log' --name 'sess_?'", [
      "shop/keep/deep/big.log",
      "shop/keeper/shop/a.log",
      "shop/logs/.log",
      "shop/logs/app.log",
      "shop/sessions/sess_a",
    ])
    expect_listing("shop --type file --type folder", [])
    expect_listing("shop --name -x", [])
  })
}

test "what's excluded is left out with all below it, whatever else is chosen" with scenarios {
  with_files(shop, () => {
    expect_listing(
      "shop --exclude keep --exclude shop --exclude '*.1' --name '*.log*' --name 'keep*' --reverse",
      ["shop/old.log", "shop/logs/app.log", "shop/logs/.log", "shop/keeper"],
    )
  })
}

test "a bad kind or pattern is refused by its option's name" with scenarios {
  with_files(shop, () => {
    expect_refusal("--type", "socket")
    for pattern in ["", "shop/keep", "[ab]", `a\`] {
      for option in ["--name", "--exclude"] { expect_refusal(option, pattern) }
    }

    expect run_command("shop --type file --exclude shop/keep").stderr
      .contains("--exclude can't have a /")
  })
}

test "an entry has to be within every size and time" with scenarios {
  with_files(shop, () => {
    expect_listing("shop --type file --larger-than 3 --smaller-than 1K --by size --reverse", [
      "10\tshop/logs/app.log",
      "5\tshop/old.log/notes.txt",
      "5\tshop/logs/app.log.1",
      "4\tshop/logs/APP.LOG",
    ])
    big = ["shop/keep/deep/big.log"]
    expect_listing("shop --type file --larger-than 1K --larger-than 0", big)
    expect_listing(
      "shop --name big.log --newer-than 2001-01-01T00:00:00.000000001Z --older-than 9999-01-01",
      big,
    )
    expect_listing("shop --older-than 30d --by age", [])
    expect_listing("shop --smaller-than 0K", [])
  })
}

test "a count goes back from when the run began" with scenarios {
  with_files([("t/a", 1)], () => {
    expect tasks.sleep(90m) == :woke
    expect_listing("t --older-than 1h --newer-than 2h", ["t/a"])
    expect_listing("t --older-than 2h", [])
    expect_listing("t --newer-than 1h", [])
  })
}

test "patterns match bytes, and can be escaped" with scenarios {
  names = ["a*b", "axb", "[1].txt", "1.txt", "é.c", "e.c", "ee.c"]
  with_files(names.map(name => ("t/{name}", 1)), () => {
    expect_listing(`t --name 'a\*b' --name '\[?].txt' --name '??.c' --newer-than 1h`, [
      "t/[1].txt", "t/a*b", "t/ee.c", "t/é.c",
    ])
  })
}

test "a pattern may look like an option, and a ] is plain" with scenarios {
  with_files([("t/-rf", 0), ("t/--total/-a", 0), ("t/b]", 0), ("t/c", 0)], () => {
    expect_listing("t --name '-*' --name '*]' --exclude --total", ["t/-rf", "t/b]"])
  })
}

test "a size with a fraction is rounded down, and the stricter of two holds" with scenarios {
  with_files([("t/at", 1126), ("t/over", 1127), ("t/small", 6)], () => {
    over = run_command("t --type file --larger-than 1.1K --larger-than 5 --total")
    expect over.exit_code == 0 and over.stdout == "t/over\n"
    expect over.stderr.starts_with("noroom: total: 1 entry, 1,127 bytes long, ")
  })
}

test "a bad size or time is refused by its option's name" with scenarios {
  with_files(shop, () => {
    for value in ["", "-1", "lots", "2026-02-30"] {
      for option in ["--larger-than", "--smaller-than", "--older-than", "--newer-than"] {
        expect_refusal(option, value)
      }
    }
  })
}

test "folders that aren't chosen, or are excluded, aren't taken for missing" with scenarios {
  with_files(shop, () => {
    expect_listing("shop --type file --by size", [
      "0\tshop/sessions/sess_a",
      "1\tshop/keep/logs/old",
      "1\tshop/sessions/sess_ab",
      "2\tshop/keeper/shop/a.log",
      "2\tshop/tmp/logs",
      "3\tshop/logs/.log",
      "4\tshop/logs/APP.LOG",
      "5\tshop/logs/app.log.1",
      "5\tshop/old.log/notes.txt",
      "10\tshop/logs/app.log",
      "1024\tshop/sessions/keep",
      "1025\tshop/keep/deep/big.log",
    ])
    expect_listing("shop --slash --by size --type file --reverse --smaller-than 2", [
      "1\tshop/sessions/sess_ab", "1\tshop/keep/logs/old", "0\tshop/sessions/sess_a",
    ])
    expect run_command("shop --type file --exclude '*s' --exclude keep --quiet --null")
      == CommandResult { stdout: "shop/keeper/shop/a.log\u{0}shop/old.log/notes.txt\u{0}" }
  })
}

test "choices that don't fit in the allowance are refused, and a larger one takes them"
    with scenarios {
  with_files(small_tree, () => {
    many = each("--exclude y ", "--type file ", "--larger-than 0 ", "--newer-than 1d ").repeat(1000)
    refused = run_command("t/a -m 2M {many}")
    expect refused.exit_code == 2 and refused.stdout == "" and refused.stderr.contains("--memory")
    expect_listing("t/a {many}", ["t/a/x"])
  })
}

// The total

test "the total ends standard error, even if it's quiet or nothing is listed" with scenarios {
  with_files(shop, () => {
    small = run_command(
      "shop --type file --larger-than 3 --smaller-than 1K --by size --reverse --total --quiet"
    )
    expect small.exit_code == 0 and small.stdout.lines().size == 4
    expect small.stderr.starts_with("noroom: total: 4 entries, 24 bytes long, ")

    times = "--newer-than 2001-01-01T00:00:00.000000001Z --older-than 9999-01-01"
    large = run_command("shop --type file --larger-than 1K {times} --null --total")
    expect large.exit_code == 0 and large.stdout == "shop/keep/deep/big.log\u{0}"
    expect large.stderr.starts_with("noroom: total: 1 entry, 1,025 bytes long, ")

    expect run_command("shop --older-than 30d --by age --total")
      == CommandResult { stderr: "noroom: total: 0 entries, 0 bytes long, 0 bytes on disk\n" }
  })
}

test "two kinds choose nothing, whose total is zero" with scenarios {
  with_files(mixed_names, () => {
    expect run_command("t --type file --type folder --total")
      == CommandResult { stderr: "noroom: total: 0 entries, 0 bytes long, 0 bytes on disk\n" }
  })
}

test "an entry whose size can't be read for the total is named and left out" with scenarios {
  with_files(small_tree, () => {
    main_host().edit_disk(disk => disk.denied = ["t/a/x"])
    expect run_command("t/a") == CommandResult { stdout: "t/a/x\n" }
    refusal = "noroom: can't read t/a/x: access is denied\n"
    total = "noroom: total: 0 entries, 0 bytes long, 0 bytes on disk\n"
    expect run_command("t/a --total") == CommandResult { exit_code: 3, stderr: "{refusal}{total}" }
  })
}

test "a total that's written leaves the exit code at 0" with scenarios {
  with_files(shop, () => {
    expect run_command("shop --type file --larger-than 1M --total")
      == CommandResult { stderr: "noroom: total: 0 entries, 0 bytes long, 0 bytes on disk\n" }

    one = run_command("shop --name sess_ab --total --quiet")
    expect one.exit_code == 0 and one.stdout == "shop/sessions/sess_ab\n"
    expect one.stderr.starts_with("noroom: total: 1 entry, 1 byte long, ")
  })
}

// Slashes

test "--slash ends each folder's path with one slash" with scenarios {
  with_files(shop, () => {
    expect_listing("shop --slash", [
      "shop/keep/",
      "shop/keep/deep/",
      "shop/keep/deep/big.log",
      "shop/keep/logs/",
      "shop/keep/logs/old",
      "shop/keeper/",
      "shop/keeper/shop/",
      "shop/keeper/shop/a.log",
      "shop/logs/",
      "shop/logs/.log",
      "shop/logs/APP.LOG",
      "shop/logs/app.log",
      "shop/logs/app.log.1",
      "shop/old.log/",
      "shop/old.log/notes.txt",
      "shop/sessions/",
      "shop/sessions/keep",
      "shop/sessions/sess_a",
      "shop/sessions/sess_ab",
      "shop/tmp/",
      "shop/tmp/logs",
    ])
    raw =
      "shop/keep/logs/old\u{0}shop/keep/logs/\u{0}shop/keep/deep/big.log\u{0}shop/keep/deep/\u{0}"
    expect run_command("shop/keep/ --slash --reverse --null") == CommandResult { stdout: raw }
    expect run_command("--help").stdout.contains("--slash")
  })
}

test "the slash isn't part of a folder's own name" with scenarios {
  with_files(shop, () => {
    logs = run_command("shop --slash --name logs --exclude keep --total")
    expect logs.exit_code == 0 and logs.stdout == "shop/logs/\nshop/tmp/logs\n"
    expect logs.stderr.starts_with("noroom: total: 2 entries, ")

    expect_listing("shop --slash --type folder --name '????'", [
      "shop/keep/", "shop/keep/deep/", "shop/keep/logs/", "shop/keeper/shop/", "shop/logs/",
    ])
    expect_refusal("--name", "logs/", more: "--slash")
  })
}

test "--slash leaves the lines and the total of files as they are" with scenarios {
  with_files(shop, () => {
    files = run_command("shop --slash --type file --by size --reverse --larger-than 5 --total")
    expect files.exit_code == 0
    expect files.stdout
      == "1025\tshop/keep/deep/big.log\n1024\tshop/sessions/keep\n10\tshop/logs/app.log\n"
    expect files.stderr.starts_with("noroom: total: 3 entries, 2,059 bytes long, ")
  })
}

test "the slash follows a name that's escaped" with scenarios {
  with_files([(`t/a\/f`, 0), ("t/b c/é/g", 0), (`t/d\`, 0)], () => {
    expect_listing("t --slash", [`t/a\\/`, `t/a\\/f`, "t/b c/", "t/b c/é/", "t/b c/é/g", `t/d\\`])
  })
}

test "the lines are sorted with their slashes, as comm needs" with scenarios {
  with_files(small_tree, () => {
    expect_listing("t --slash", ["t/a.txt", "t/a/", "t/a/x", "t/b"])
    expect_listing("t --slash -r", ["t/b", "t/a/x", "t/a/", "t/a.txt"])
  })
}

// Long writes

test "a listing that takes two writes loses nothing between them" with scenarios {
  paths = List.filled_by(21, number => "t/{number.zero_pad(2)}{"x".repeat(200)}")
  with_files(paths.map(path => (copy path, 0)), () => {
    expect run_command("t --null")
      == CommandResult { stdout: paths.map(path => "{path}\u{0}").join("") }
  })
}

test "lines of 4,096 and 4,097 bytes come whole, and in their places" with scenarios {
  folder = "t{"/{`\`.repeat(250)}".repeat(8)}"
  paths: List<Text> = ["t/A", "{folder}/{"a".repeat(85)}", "{folder}/{"b".repeat(86)}", "t/z"]
  lines = paths.map(path => "{path.replace(`\`, `\\`)}\n")
  expect lines.map(line => line.size) == [4, 4096, 4097, 4]
  with_files(paths.map(path => (copy path, 0)), () => {
    expect run_command("t --type file") == CommandResult { stdout: lines.join("") }
  })
}
