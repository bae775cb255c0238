// These tests run the real main on a simulated machine.
import server/scenarios {
  CommandResult, check_all_or_nothing, check_concurrent, read_file, run_command, write_file,
}

const shop = """
  table orders
    column amount number
  metric revenue = sum(orders.amount)
  """

fn with_tool(scene: fn()) {
  files: List<(Str, [u8])> = [
    ("shop", shop),
    ("a", "report a\n  about 'The first.'\n  show revenue"),
    ("b", "report b\n  show revenue"),
    ("bad", "table 1\ntable 2"),
  ]
  scenarios.run(main, autostart: false, files: files, scene)
}

test "check exits with 0, with 1 for mistakes, and with 2 if it can't read" with scenarios {
  with_tool(() => {
    expect run_command("check a shop")
      == CommandResult { stdout: "ok: 1 table, 0 links, 1 metric, 1 report\n" }
    expect run_command("check shop bad") == CommandResult {
      exit_code: 1,
      stderr: "bad:1: expected a name for the table, but found `1`\n"
        + "bad:2: expected a name for the table, but found `2`\n",
    }

    expect run_command("check x")
      == CommandResult { exit_code: 2, stderr: "metrics: \"x\": no such file or folder\n" }
    expect run_command("check").exit_code == 2
  })
}

test "build writes a file for each report" with scenarios {
  with_tool(() => {
    expect run_command("build shop a b --out new/out")
      == CommandResult { stdout: "wrote a.sql\nwrote b.sql\nwrote dictionary.md\n" }
    expect read_file("new/out/a.sql") is some(text)
      and text.starts_with(
        "-- a.sql is generated by `metrics build`. Edit the definitions instead.\n-- The first.\nWITH"
      )
  })
}

test "a refused build changes nothing" with scenarios {
  with_tool(() => {
    expect run_command("build shop a --out out").exit_code == 0
    expect run_command("build shop b bad --out out").exit_code == 1
    expect read_file("out/a.sql") is not none and read_file("out/b.sql") is none
  })
}

test "an old report's query is removed, but not a copy that someone made" with scenarios {
  with_tool(() => {
    expect run_command("build shop a b --out out").exit_code == 0
    write_file("out/mine.sql", read_file("out/a.sql") else panic("it was just built"))
    expect run_command("build shop b --out out")
      == CommandResult { stdout: "wrote b.sql\nwrote dictionary.md\nremoved a.sql\n" }
    expect read_file("out/a.sql") is none and read_file("out/mine.sql") is not none
  })
}

test "a handwritten file stops the build before anything is written" with scenarios {
  with_tool(() => {
    write_file("out/b.sql", "SELECT 1")
    expect run_command("build shop a b --out out") == CommandResult {
      exit_code: 2,
      stderr: "metrics: b.sql wasn't generated, so it won't be replaced\n",
    }

    expect read_file("out/b.sql") == "SELECT 1" and read_file("out/a.sql") is none
  })
}

test "a file that only resembles a generated one is neither replaced nor removed" with scenarios {
  notice = "-- b.sql is generated by `metrics build`. Edit the definitions instead."
  text = each("", notice[..notice.size - 1], "\n{notice}", notice.replace("b.sql", "a.sql"))
  with_tool(() => {
    write_file("out/b.sql", text)
    expect run_command("build shop b --out out").exit_code == 2
    expect run_command("build shop a --out out")
      == CommandResult { stdout: "wrote a.sql\nwrote dictionary.md\n" }
    expect read_file("out/b.sql") == text
  })
}

test "a handwritten dictionary stops the build before any query is written" with scenarios {
  with_tool(() => {
    write_file("out/dictionary.md", "# Ours")
    expect run_command("build shop a --out out").exit_code == 2
    expect read_file("out/dictionary.md") == "# Ours" and read_file("out/a.sql") is none
  })
}

test "two builds at once act as if one ran after the other" with scenarios {
  with_tool(() => check_concurrent("build shop a --out out", "build shop b --out out"))
}

// Files are saved one at a time, so the dictionary may lag behind the query until the rerun.
test "whatever fails, a query is never half written, and a rerun finishes" with scenarios {
  with_tool(() => check_all_or_nothing("build shop a --out out", ignored_files: [
    "out/dictionary.md",
  ]))
}
