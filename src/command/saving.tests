// Where --svg saves the diagram, and which files it replaces.
import server/scenarios {
  CommandResult, read_file, read_file_bytes, run_command, start_command, write_file,
}
import ../main { dear_rates, rates, road, road_report, run_with_sites, with_tool }
import ../model { Spots, csv_of, route_of }
import ./reading { barred_road, grouped_road, padded_road, takeoff }

test "the diagram is saved beside the report, or printed in its place" with scenarios {
  with_tool(() => {
    command = "road.csv {rates} --dig 4 --shrink 10 --svg"
    expect run_command("{command} road.svg") == CommandResult { stdout: road_report }
    saved = read_file("road.svg") else panic("the diagram was saved")
    expect saved.starts_with("<svg ") and saved.contains("$7,475.00")
    expect run_command("{command} -") == CommandResult { stdout: saved }
  })
}

test "a diagram that can't be saved exits with 3" with scenarios {
  with_tool(() => {
    expect run_command("road.csv {rates} --svg nowhere/road.svg").exit_code == 3
  })
}

// What it may replace.

fn refusal_to_overwrite(name: Str) -> CommandResult {
  stderr = "masshaul: --svg would overwrite {name}, which isn't a diagram\n"
  CommandResult { exit_code: 2, stderr }
}

test "a file is replaced just if it's empty or begins with <svg, whenever it was written" (
  rest: List<u8>,
) with scenarios {
  contents = concat([each("", "<sv", "<svg", " <svg", road), rest])
  is_written_late = each(false, true)
  with_tool(() => {
    if not is_written_late { write_file("out", contents) }
    process = start_command("{rates} --dig 4 --shrink 10 --svg out")
    if is_written_late {
      expect process.wait_for_exit(1s) is none  // It's waiting for its route.
      write_file("out", contents)
    }

    process.type_text(road)
    process.close_input()
    code = process.wait_for_exit(1m)
    if contents.is_empty() or contents.starts_with("<svg") {
      expect code == 0 and process.stdout() == road_report
      expect read_file("out")?.contains(">$7,475.00<") == true
    } else {
      expect code == 2 and process.stdout() == "" and process.stderr().contains("overwrite")
      expect read_file_bytes("out") == contents
    }
  })
}

test "an old diagram is replaced, but not by a run that fails" with scenarios {
  with_tool(() => {
    write_file("road.svg", "<svg/>")
    expect run_command("{rates} --svg road.svg", input: "station\n0").exit_code == 1
    expect read_file("road.svg") == "<svg/>"
    expect run_command("road.csv {rates} --svg road.svg").exit_code == 0
    expect read_file("road.svg") == run_command("road.csv {rates} --svg -").stdout
  })
}

test "the diagram can't replace the route" with scenarios {
  with_tool(() => {
    expect run_command("road.csv {rates} --svg ./road.csv") == refusal_to_overwrite("./road.csv")
    expect read_file("road.csv") == road
  })
}

test "the diagram can't replace a route that's read from standard input" with scenarios {
  with_tool(() => {
    expect run_command("{rates} --svg road.csv", input: road).exit_code == 2
    expect read_file("road.csv") == road
  })
}

test "no saved route is replaced, wherever the command gets its own" (spots: Spots) with scenarios {
  survey = csv_of(route_of(spots).stations)
  (operand, input) = each(("survey", ""), ("road.csv", ""), ("", survey), ("", road))
  with_tool(() => {
    write_file("survey", survey)
    refusal = run_command("{operand} {rates} --svg survey", input: input)
    expect refusal.exit_code == 2 and refusal.stdout == ""
    expect read_file("survey") == survey
  })
}

test "the diagram can't replace a spreadsheet's export" with scenarios {
  export = each(padded_road, grouped_road, takeoff)
  with_tool(() => {
    write_file("export.csv", export)
    expect run_command("road.csv {rates} --svg export.csv") == refusal_to_overwrite("export.csv")
    expect read_file("export.csv") == export
  })
}

test "the diagram can't replace a survey that has a mistake in it" with scenarios {
  survey = "station,cut,fill\n0,500,0\n100,0,5.125\n"
  with_tool(() => {
    write_file("old.csv", survey)
    write_file("new.csv", "station,cut,fill\n0,500,0\n100,0,300\n")
    refusal = run_command("{dear_rates} --svg old.csv new.csv")
    expect refusal.exit_code == 2 and refusal.stdout == "" and refusal.stderr.contains("overwrite")
    expect read_file("old.csv") == survey

    mistake = run_command("{dear_rates} old.csv")
    expect mistake.exit_code == 1 and mistake.stdout == "" and mistake.stderr.contains("line 3")
  })
}

test "the diagram can't replace a sites file, whether or not it's this run's" with scenarios {
  quotes = "name,kind,station,price\n" + each("Knoll,pit,100,1\n", "", "Elsewhere,tip,7,1\n")
  option = each("--sites sites.csv", "")
  with_tool(() => {
    write_file("sites.csv", quotes)
    expect run_command("{option} {rates} --svg sites.csv", input: barred_road)
      == refusal_to_overwrite("sites.csv")
    expect read_file("sites.csv") == quotes
  })
}

test "a sites file with a mistake isn't replaced by the run that reads it" with scenarios {
  quotes = "name,kind,station,price\nKnoll,pit,100,\n"
  with_tool(() => {
    expect run_with_sites("{rates} --svg sites.csv", road, quotes)
      == refusal_to_overwrite("sites.csv")
    expect read_file("sites.csv") == quotes
  })
}
