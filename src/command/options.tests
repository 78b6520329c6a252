// Command lines that are refused before any file is read.
import server/scenarios { run_command, write_file }
import ../main {
  detections, failure, merging, remove_input_files, setup, sized_header, success, with_tool,
}

test "an option that's given twice is refused, before any file is read" with scenarios {
  (option, value, other_value) = each(
    ("--camera", "camera.json", "missing.json"),
    ("--log", "log.csv", "missing.csv"),
    ("--camera-offset", "1800", "5450"),
    ("--facing", "decreasing", "increasing"),
    ("--max-range", "10000", "20000"),
    ("--merge", "1000", "500"),
    ("--min-sightings", "2", "3"),
  )
  first = "{option}{each(" ", "=")}{value}"
  second = "{option}{each(" ", "=")}{each(value, other_value)}"
  given = if option == "--min-sightings" { merging } else { setup }
  others = "{given} --facing decreasing".replace("{option} {value}", "")
  refused = failure(2, "{option} was given twice (see --help)")

  with_tool(() => {
    expect run_command("{others} {first} found.csv").exit_code == 0
    expect run_command("{others} {first} {second} found.csv") == refused
    expect run_command("{second} {others} found.csv {first}") == refused

    remove_input_files()
    expect run_command("{others} {first} {second} found.csv") == refused
  })
}

test "--size given twice, or with a value, is a wrong option, and no file is read" with scenarios {
  with_tool(() => {
    remove_input_files()
    expect run_command("--size {setup} --size found.csv")
      == failure(2, "--size was given twice (see --help)")
    expect run_command("{setup} --size={each("true", "false", "1", "")} found.csv")
      == failure(2, "--size doesn't take a value (see --help)")
  })
}

test "a file that's named --size isn't a second --size" with scenarios {
  with_tool(() => {
    write_file("--size", detections)
    expect run_command("{setup} --size -- --size")
      == success(sized_header, ["12060.000,3800,2,150,10.000,pothole,3636,1200"])
  })
}

test "a second file of detections is refused" with scenarios {
  with_tool(() => {
    expect run_command("{setup} found.csv {each("found.csv", "-", "-- found.csv")}")
      == failure(2, "too many arguments for DETECTIONS: expected 1 (see --help)")
  })
}

test "--min-sightings without --merge is a wrong option, and no file is read" with scenarios {
  with_tool(() => {
    remove_input_files()
    expect run_command("{setup} --min-sightings {each(1, 2)} found.csv")
      == failure(2, "--min-sightings needs --merge (see --help)")
  })
}

test "a limit is a whole number from 1 to 1000000, or else no file is read" with scenarios {
  (others, option) = each((setup, "--max-range"), (setup, "--merge"), (merging, "--min-sightings"))
  with_tool(() => {
    for value in ["1", "1000000"] {
      expect run_command("{others} {option} {value} found.csv").exit_code == 0
    }

    remove_input_files()
    for value in ["0", "-1", "1000001", "99999999999999999999", "1.5", "1e3", "0x10", "1_0", ""] {
      outcome = run_command("{others} {option}={value} found.csv")
      expect outcome.exit_code == 2 and outcome.stdout == ""
      expect outcome.stderr.starts_with("locate-defects: {option}")
    }
  })
}
