// These tests run the real main on a simulated machine.
import server/scenarios { CommandResult, run_command }

const marketplace: Str = embed "../examples/marketplace.page"

// Runs a test's commands on a machine whose file "in" holds the source.
fn with_source(source: Str, scene: fn()) {
  scenarios.run(main, autostart: false, files: [("in", source)], scene)
}

test "check accepts a good file" with scenarios {
  with_source(marketplace, () => {
    expect run_command("check in") == CommandResult { stdout: "No mistakes in 2 handlers.\n" }
  })
}

test "a mistake is reported with its place, and a missing file with its name" with scenarios {
  with_source("things a\nthings b, a", () => {
    expect run_command("check in")
      == CommandResult { exit_code: 1, stderr: "in:2:11: `a` is declared twice\n" }
    expect run_command("check x")
      == CommandResult { exit_code: 2, stderr: "serentak: x: no such file or folder\n" }
  })
}
