// These tests run the real main on a simulated machine.
import tasks
import server/scenarios { CommandResult, main_host, run_command, start_command }

fn with_shop(scene: fn()) {
  files: List<(Str, [u8])> = [("shop/b", "1"), ("shop/a/x", "123"), ("shop/a.txt", "1")]
  scenarios.run(main, autostart: false, files: files, scene)
}

test "each option changes the listing as it should" with scenarios {
  with_shop(() => {
    expect run_command("shop") == CommandResult { stdout: "shop/a\nshop/a.txt\nshop/a/x\nshop/b\n" }
    expect run_command("shop/ -r").stdout == "shop/b\nshop/a/x\nshop/a.txt\nshop/a\n"
    expect run_command("").stdout
      .ends_with("./shop\n./shop/a\n./shop/a.txt\n./shop/a/x\n./shop/b\n")
    expect run_command("shop --by size -m 2M").stdout
      .contains("1\tshop/a.txt\n1\tshop/b\n3\tshop/a/x\n")
    expect run_command("shop/a --by age").stdout.ends_with("Z\tshop/a/x\n")
    expect run_command("shop/a -0").stdout == "shop/a/x\u{0}"
    expect run_command("--help").stdout.contains("usage")
  })
}

// With the least memory, it takes more than one pass to list this many long names.
fn with_crowded_folder(scene: fn()) {
  with_shop(() => {
    main_host()
      .edit_disk(disk => for number in 0..2500 { disk.files["crowd/{number.zero_pad(250)}"] = [] })

    scene()
  })
}

test "progress goes to standard error, unless it's quiet" with scenarios {
  with_crowded_folder(() => {
    usual = run_command("crowd -m 2M")
    expect usual.stdout.lines().size == 2500
    expect usual.stderr.starts_with("noroom: pass 1: listed ")
    expect usual.stderr.lines()[0].contains(" passes and up to ")
    expect run_command("crowd -m 2M -q") == CommandResult { stdout: usual.stdout }
  })
}

test "it exits with 2 if it can't start" with scenarios {
  with_shop(() => {
    expect run_command("x")
      == CommandResult { exit_code: 2, stderr: "noroom: \"x\": no such file or folder\n" }
    expect run_command("shop/b").exit_code == 2
    expect run_command("shop --by color").exit_code == 2
    for size in ["2047K", "lots", "99999999999999999999G"] {
      refused = run_command("shop -m {size}")
      expect refused.exit_code == 2 and refused.stderr.contains("at least 2M")
    }
  })
}

test "a folder that can't be read is named, and the rest is listed" with scenarios {
  with_shop(() => {
    main_host().edit_disk(disk => disk.denied = ["shop/a/x"])
    expect run_command("shop/a --by size")
      == CommandResult { exit_code: 3, stderr: "noroom: can't read shop/a/x: access is denied\n" }
  })
}

test "it works on a full disk" with scenarios {
  with_shop(() => {
    main_host().edit_disk(disk => disk.fullness = :full)
    expect run_command("shop/a") == CommandResult { stdout: "shop/a/x\n" }
  })
}

test "a reader that goes away ends it with 141" with scenarios {
  with_shop(() => {
    process = start_command("shop")
    process.close_output()
    expect process.wait_for_exit(1m) == 141
  })
}

// Choices

// The files of the ticket's cases, with their lengths.
const store: List<(Text, Int)> = [
  ("shop/logs/app.log", 10),
  ("shop/logs/app.log.1", 5),
  ("shop/logs/.log", 3),
  ("shop/logs/APP.LOG", 4),
  ("shop/old.log/notes.txt", 5),
  ("shop/keep/deep/big.log", 1025),
  ("shop/sessions/sess_a", 0),
  ("shop/sessions/sess_ab", 1),
  ("shop/sessions/keep", 1024),
  ("shop/keeper/shop/a.log", 2),
]

fn with_files(files: [(Text, Int)], scene: fn()) {
  scenarios.run(main, autostart: false, () => {
    main_host()
      .edit_disk(disk => for (path, length) in files { disk.write_file(path, "x".repeat(length)) })
    scene()
  })
}

fn expect_listing(arguments: Str, lines: [Str]) {
  expect run_command(arguments) == CommandResult { stdout: lines.map(line => "{line}\n").join("") }
}

fn expect_refusal(option: Str, value: Str, more: Str = "") {
  refused = run_command("shop {more} {option} '{value}'")
  expect refused.exit_code == 2 and refused.stdout == "" and refused.stderr.contains(option)
}

test "an entry has to be of the kind, and match any of the names" with scenarios {
  with_files(store, () => {
    expect_listing("shop --type file --name '*.log' --name 'sess_?'", [
      "shop/keep/deep/big.log",
      "shop/keeper/shop/a.log",
      "shop/logs/.log",
      "shop/logs/app.log",
      "shop/sessions/sess_a",
    ])
    expect_listing("shop --type file --type folder", [])
    expect_listing("shop --name -x", [])
  })
}

test "what's excluded is left out with all below it, whatever else is chosen" with scenarios {
  with_files(store, () => {
    expect_listing(
      "shop --exclude keep --exclude shop --exclude '*.1' --name '*.log*' --name 'keep*' --reverse",
      ["shop/old.log", "shop/logs/app.log", "shop/logs/.log", "shop/keeper"],
    )
  })
}

test "a bad kind or pattern is refused by its option's name" with scenarios {
  with_files(store, () => {
    expect_refusal("--type", "socket")
    for pattern in ["", "shop/keep", "[ab]", `a\`] {
      for option in ["--name", "--exclude"] { expect_refusal(option, pattern) }
    }

    expect run_command("shop --type file --exclude shop/keep").stderr
      .contains("--exclude can't have a /")
  })
}

test "an entry has to be within every size and time" with scenarios {
  with_files(store, () => {
    expect_listing("shop --type file --larger-than 3 --smaller-than 1K --by size --reverse", [
      "10\tshop/logs/app.log",
      "5\tshop/old.log/notes.txt",
      "5\tshop/logs/app.log.1",
      "4\tshop/logs/APP.LOG",
    ])
    big = ["shop/keep/deep/big.log"]
    expect_listing("shop --type file --larger-than 1K --larger-than 0", big)
    expect_listing(
      "shop --name big.log --newer-than 2001-01-01T00:00:00.000000001Z --older-than 9999-01-01",
      big,
    )
    expect_listing("shop --older-than 30d --by age", [])
    expect_listing("shop --smaller-than 0K", [])
  })
}

test "a count goes back from when the run began" with scenarios {
  with_files([("t/a", 1)], () => {
    expect tasks.sleep(90m) == :woke
    expect_listing("t --older-than 1h --newer-than 2h", ["t/a"])
    expect_listing("t --older-than 2h", [])
    expect_listing("t --newer-than 1h", [])
  })
}

test "patterns match bytes, and can be escaped" with scenarios {
  names = ["a*b", "axb", "[1].txt", "1.txt", "é.c", "e.c", "ee.c"]
  with_files(names.map(name => ("t/{name}", 1)), () => {
    expect_listing(`t --name 'a\*b' --name '\[?].txt' --name '??.c' --newer-than 1h`, [
      "t/[1].txt", "t/a*b", "t/ee.c", "t/é.c",
    ])
  })
}

test "a bad size or time is refused by its option's name" with scenarios {
  with_files(store, () => {
    for value in ["", "-1", "lots", "2026-02-30"] {
      for option in ["--larger-than", "--smaller-than", "--older-than", "--newer-than"] {
        expect_refusal(option, value)
      }
    }
  })
}

// The total

test "the total ends standard error, even if it's quiet or nothing is listed" with scenarios {
  with_files(store, () => {
    small = run_command(
      "shop --type file --larger-than 3 --smaller-than 1K --by size --reverse --total --quiet"
    )
    expect small.exit_code == 0 and small.stdout.lines().size == 4
    expect small.stderr.starts_with("noroom: total: 4 entries, 24 bytes long, ")

    times = "--newer-than 2001-01-01T00:00:00.000000001Z --older-than 9999-01-01"
    large = run_command("shop --type file --larger-than 1K {times} --null --total")
    expect large.exit_code == 0 and large.stdout == "shop/keep/deep/big.log\u{0}"
    expect large.stderr.starts_with("noroom: total: 1 entry, 1,025 bytes long, ")

    expect run_command("shop --older-than 30d --by age --total")
      == CommandResult { stderr: "noroom: total: 0 entries, 0 bytes long, 0 bytes on disk\n" }
  })
}

test "an entry whose size can't be read for the total is named and left out" with scenarios {
  with_shop(() => {
    main_host().edit_disk(disk => disk.denied = ["shop/a/x"])
    expect run_command("shop/a") == CommandResult { stdout: "shop/a/x\n" }
    refusal = "noroom: can't read shop/a/x: access is denied\n"
    total = "noroom: total: 0 entries, 0 bytes long, 0 bytes on disk\n"
    expect run_command("shop/a --total")
      == CommandResult { exit_code: 3, stderr: "{refusal}{total}" }
  })
}

test "choices that don't fit in the allowance are refused, and a larger one takes them"
    with scenarios {
  with_shop(() => {
    many = each("--exclude y ", "--type file ", "--larger-than 0 ").repeat(1000)
    refused = run_command("shop/a -m 2M {many}")
    expect refused.exit_code == 2 and refused.stdout == "" and refused.stderr.contains("--memory")
    expect_listing("shop/a {many}", ["shop/a/x"])
  })
}

// Slashes

const site: List<(Text, Int)> = [
  ("shop/cache/a.tmp", 5),
  ("shop/cache/deep/b.tmp", 1),
  ("shop/index.html", 3),
  ("shop/keep/logs/old", 7),
  ("shop/logs/app", 2),
  ("shop/tmp/logs", 4),
]

test "--slash ends each folder's path with one slash" with scenarios {
  with_files(site, () => {
    expect_listing("shop --slash", [
      "shop/cache/",
      "shop/cache/a.tmp",
      "shop/cache/deep/",
      "shop/cache/deep/b.tmp",
      "shop/index.html",
      "shop/keep/",
      "shop/keep/logs/",
      "shop/keep/logs/old",
      "shop/logs/",
      "shop/logs/app",
      "shop/tmp/",
      "shop/tmp/logs",
    ])
    raw = "shop/cache/deep/b.tmp\u{0}shop/cache/deep/\u{0}shop/cache/a.tmp\u{0}"
    expect run_command("shop/cache/ --slash --reverse --null") == CommandResult { stdout: raw }
    expect run_command("--help").stdout.contains("--slash")
  })
}

test "the slash isn't part of a folder's own name" with scenarios {
  with_files(site, () => {
    logs = run_command("shop --slash --name logs --exclude keep --total")
    expect logs.exit_code == 0 and logs.stdout == "shop/logs/\nshop/tmp/logs\n"
    expect logs.stderr.starts_with("noroom: total: 2 entries, ")

    expect_listing("shop --slash --type folder --name '????'", [
      "shop/cache/deep/", "shop/keep/", "shop/keep/logs/", "shop/logs/",
    ])
    expect_refusal("--name", "logs/", more: "--slash")
  })
}

test "--slash leaves the lines and the total of files as they are" with scenarios {
  with_files(site, () => {
    files = run_command("shop --slash --type file --by size --reverse --larger-than 2 --total")
    expect files.exit_code == 0
    expect files.stdout
      == "7\tshop/keep/logs/old\n5\tshop/cache/a.tmp\n4\tshop/tmp/logs\n3\tshop/index.html\n"
    expect files.stderr.starts_with("noroom: total: 4 entries, 19 bytes long, ")
  })
}

test "the slash follows a name that's escaped" with scenarios {
  with_files([(`t/a\/f`, 0), ("t/b c/é/g", 0), (`t/d\`, 0)], () => {
    expect_listing("t --slash", [`t/a\\/`, `t/a\\/f`, "t/b c/", "t/b c/é/", "t/b c/é/g", `t/d\\`])
  })
}

test "the lines are sorted with their slashes, as comm needs" with scenarios {
  with_shop(() => {
    expect_listing("shop --slash", ["shop/a.txt", "shop/a/", "shop/a/x", "shop/b"])
    expect_listing("shop --slash -r", ["shop/b", "shop/a/x", "shop/a/", "shop/a.txt"])
  })
}

// Still trees, in which nothing vanishes or is given up

const market: List<(Text, Int)> = [
  ("s/queue-0/1.json", 3),
  ("s/queue-0/2.json", 1),
  ("s/shop-1/a.jpg", 2),
  ("s/shop-1/thumbs/a.jpg", 1),
  ("s/users/ann", 5),
]

test "folders that aren't chosen, or are excluded, aren't taken for missing" with scenarios {
  with_files(market, () => {
    expect_listing("s --type file --by size", [
      "1\ts/queue-0/2.json",
      "1\ts/shop-1/thumbs/a.jpg",
      "2\ts/shop-1/a.jpg",
      "3\ts/queue-0/1.json",
      "5\ts/users/ann",
    ])
    expect_listing("s --slash --by size --type file --reverse --smaller-than 2", [
      "1\ts/shop-1/thumbs/a.jpg", "1\ts/queue-0/2.json",
    ])
    expect run_command("s --type file --exclude 'queue-*' --quiet --null")
      == CommandResult { stdout: "s/shop-1/a.jpg\u{0}s/shop-1/thumbs/a.jpg\u{0}s/users/ann\u{0}" }
  })
}

test "a total that's written leaves the exit code at 0" with scenarios {
  with_files(market, () => {
    expect run_command("s --type file --larger-than 1M --total")
      == CommandResult { stderr: "noroom: total: 0 entries, 0 bytes long, 0 bytes on disk\n" }

    one = run_command("s --name 2.json --total --quiet")
    expect one.exit_code == 0 and one.stdout == "s/queue-0/2.json\n"
    expect one.stderr.starts_with("noroom: total: 1 entry, 1 byte long, ")
  })
}

test "a listing that takes two writes loses nothing between them" with scenarios {
  paths = List.filled_by(21, number => "t/{number.zero_pad(2)}{"x".repeat(200)}")
  with_files(paths.map(path => (copy path, 0)), () => {
    expect run_command("t --null")
      == CommandResult { stdout: paths.map(path => "{path}\u{0}").join("") }
  })
}

test "lines of 4,096 and 4,097 bytes come whole, and in their places" with scenarios {
  folder = "t{"/{`\`.repeat(250)}".repeat(8)}"
  paths: List<Text> = ["t/A", "{folder}/{"a".repeat(85)}", "{folder}/{"b".repeat(86)}", "t/z"]
  lines = paths.map(path => "{path.replace(`\`, `\\`)}\n")
  expect lines.map(line => line.size) == [4, 4096, 4097, 4]
  with_files(paths.map(path => (copy path, 0)), () => {
    expect run_command("t --type file") == CommandResult { stdout: lines.join("") }
  })
}
