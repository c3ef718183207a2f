// These tests run the real main on a simulated machine.
import server/scenarios { CommandResult, run_command }
import ./samples { small_with, wren }

fn with_chart(text: Str, scene: fn()) {
  scenarios.run(main, autostart: false, files: [("in", text)], scene)
}

fn refusal(message: Str) -> CommandResult {
  CommandResult { exit_code: 2, stderr: "follow-the-line: {message}\n" }
}

test "lists the tables" with scenarios {
  with_chart(wren, () => {
    expect run_command("in").stdout.contains("Weight (lb): 7 rows\n")
  })
}

test "input that can't be used is refused" with scenarios {
  with_chart(small_with("tolerance 5", "tolerance -5"), () => {
    expect run_command("in") == refusal("line 4: the tolerance can't be negative")
    expect run_command("x") == refusal("\"x\": no such file or folder")
  })
}
