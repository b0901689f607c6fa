// These tests run the real main on a simulated machine.
import server/scenarios { CommandResult, run_command }

fn with_tool(scene: fn()) { scenarios.run(main, autostart: false, scene) }

fn refusal(message: Str) -> CommandResult {
  CommandResult { exit_code: 2, stderr: "moveup: {message}\n" }
}

test "a plan that can't be read is refused" with scenarios {
  with_tool(() => {
    expect run_command("x") == refusal("\"x\": no such file or folder")
    expect run_command("", input: "\ncenter") == refusal("line 2: expected 'center NAME'")
    scenarios.write_file("latin", [u8(0xe9)])
    expect run_command("latin") == refusal("the plan isn't UTF-8")
  })
}
