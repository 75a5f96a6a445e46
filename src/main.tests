// These tests run the real main on a simulated machine.
import server/scenarios { CommandResult, run_command }

fn with_files(plots: Str, scene: fn()) {
  scenarios.run(main, autostart: false, files: [("plots", plots)], scene)
}

test "a plot is described" with scenarios {
  with_files("plot a width 10 depth 12.5 road front 9 far 1", () => {
    expect run_command("plots")
      == CommandResult { stdout: "PLOT a\n10 m wide, 12.5 m deep, 125 m²\nRoads: front 9 m\n" }
  })
}

test "a mistake in a file is reported with its place" with scenarios {
  with_files("plot a\n  wide 10", () => {
    expect run_command("plots")
      == CommandResult { exit_code: 2, stderr: "plotrules: plots:2:3: expected `width`\n" }
    expect run_command("x")
      == CommandResult { exit_code: 2, stderr: "plotrules: x: no such file or folder\n" }
  })
}
