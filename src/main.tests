// These tests run the real main on a simulated machine.
import server/scenarios { CommandResult, run_command, start_command }

const road = "station,cut,fill\n0,1000,0\n100,0,500\n900,0,600\n"

fn with_tool(scene: fn()) {
  scenarios.run(main, autostart: false, files: [("road.csv", road)], scene)
}

test "the route comes from a file or from standard input" with scenarios {
  with_tool(() => {
    expect run_command("road.csv") == CommandResult { stdout: "3 stations\n" }
    expect run_command("", input: road) == CommandResult { stdout: "3 stations\n" }
  })
}

test "a bad route exits with 1, and a missing one with 2" with scenarios {
  with_tool(() => {
    expect run_command("", input: "")
      == CommandResult { exit_code: 1, stderr: "masshaul: the route has no stations\n" }
    expect run_command("x")
      == CommandResult { exit_code: 2, stderr: "masshaul: \"x\": no such file or folder\n" }
  })
}

test "a reader that goes away ends the tool with 141" with scenarios {
  with_tool(() => {
    process = start_command("road.csv")
    process.close_output()
    expect process.wait_for_exit(1m) == 141
  })
}
