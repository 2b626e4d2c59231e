// These tests run the real main on a simulated machine.
import server/scenarios { CommandResult, run_command, write_file }

fn with_tool(scene: fn()) {
  scenarios.run(main, autostart: false, files: [("tea.txt", "TEA 2.00\nTOTAL 2.00\n")], scene)
}

test "it reads a file or standard input" with scenarios {
  spoken = CommandResult {
    stdout: "1 purchase.\nTea: 2 dollars.\nTotal: 2 dollars.\nEverything adds up.\n",
  }

  with_tool(() => {
    expect run_command("tea.txt") == spoken
    expect run_command("", input: "\u{feff}TEA 2.00\r\nTOTAL 2.00") == spoken
    expect run_command("-", input: "TEA 2.00\nTOTAL 2.00") == spoken
    expect run_command("--currency pounds tea.txt").stdout.contains("Tea: 2 pounds.")
    expect run_command("", input: "")
      == CommandResult { stdout: "No prices were found in this text.\n" }
  })
}

test "input that can't be read exits with 2" with scenarios {
  with_tool(() => {
    expect run_command("x")
      == CommandResult { exit_code: 2, stderr: "receipt: \"x\": no such file or folder\n" }
    write_file("latin.txt", [u8(0xa3), '1'])
    expect run_command("latin.txt")
      == CommandResult { exit_code: 2, stderr: "receipt: the input isn't UTF-8 text\n" }
    expect run_command("", input: "TEA 1000000000000.00") == CommandResult {
      exit_code: 2,
      stderr: "receipt: the amounts are too large to add up, at line 1\n",
    }

    expect run_command("", input: "TEA   2.00\nYACHT   1000000000000.00\n") == CommandResult {
      exit_code: 2,
      stderr: "receipt: the amounts are too large to add up, at line 2\n",
    }
  })
}
