// These tests run the real main on a simulated machine.
import server/scenarios { CommandResult, run_command }

const shop = """
  table orders
    key id
    column id number
    column amount number
  """

fn with_tool(scene: fn()) {
  files: List<(Str, [u8])> = [("shop", shop), ("bad", "table 1\ntable 2")]
  scenarios.run(main, autostart: false, files: files, scene)
}

test "check exits with 0, with 1 for mistakes, and with 2 if it can't read" with scenarios {
  with_tool(() => {
    expect run_command("check shop")
      == CommandResult { stdout: "ok: 1 table, 0 links, 0 metrics, 0 reports\n" }
    expect run_command("check shop bad") == CommandResult {
      exit_code: 1,
      stderr: "bad:1: expected a name for the table, but found `1`\n"
        + "bad:2: expected a name for the table, but found `2`\n",
    }

    expect run_command("check x")
      == CommandResult { exit_code: 2, stderr: "metrics: \"x\": no such file or folder\n" }
    expect run_command("check").exit_code == 2
  })
}
