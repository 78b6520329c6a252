// Meters that are given where millimeters are meant.
import server/scenarios { run_command, write_file }
import ../main {
  calibration, detections_header, failure, files, header, lines, remove_input_files, run_on,
  sample_calibration, sample_log, setup, success, with_tool,
}

const too_low = `camera.json: "height_mm": must be from 300 to 1e6`
const too_narrow = "--lane: must be at least 500 mm (see --help)"

test "a height in meters is invalid input" with scenarios {
  with_tool(() => {
    write_file("camera.json", sample_calibration.replace("1400", "1.4"))
    write_file("log.csv", sample_log)
    expect run_on("", ["42,1.4,1290,520,1420,570,crack"]) == failure(1, too_low)
  })
}

test "a lane in meters is a wrong option, and no file is read" with scenarios {
  with_tool(() => {
    command = "{files} --lane 4 --lane 4 --camera-offset 2 found.csv"
    expect run_command(command) == failure(2, too_narrow)

    remove_input_files()
    expect run_command(command) == failure(2, too_narrow)
  })
}

test "a height or a lane that's just under its least is refused" with scenarios {
  with_tool(() => {
    expect run_command("{setup} --lane 499 found.csv") == failure(2, too_narrow)
    write_file("camera.json", calibration.replace("1500", "299.999"))
    expect run_command("{setup} found.csv") == failure(1, too_low)
  })
}

test "a height of 300, a lane of 500, a step of 100 m and 100 m a second are all allowed"
    with scenarios {
  with_tool(() => {
    write_file("camera.json", calibration.replace("1500", "300"))
    write_file("log.csv", "time_s,chainage_m\n0,12000\n0.5,12100\n10.5,13100\n")
    found = ["6,0.25,940,630,980,640,crack", "165,5.5,1040,630,1080,640,crack"]
    write_file("found.csv", detections_header + lines(found))
    expect run_command("{files} --lane 500 --lane 3650 --camera-offset 250 found.csv")
      == success(header, ["12053.000,250,1,6,3.000,crack", "12603.000,550,2,165,3.000,crack"])
  })
}

// A size on a real van or road, in millimeters.
type MountHeight = Int where 300 <= it <= 5000
type RoadLane = Int where 500 <= it <= 8000
type RoadLanes = List<RoadLane> where 1 <= it.size <= 4

test "any real height and lanes are taken in millimeters, and refused if one is in meters" (
  height_mm: MountHeight,
  widths_mm: RoadLanes,
  position: u8,
) with scenarios {
  in_mm = widths_mm.map(width => "--lane {width}")
  wrong = Int(position) % widths_mm.size
  var one_in_meters = copy in_mm
  one_in_meters[wrong] = "--lane {widths_mm[wrong].ceil_div(1000)}"
  others = "{files} --camera-offset 0 found.csv"

  with_tool(() => {
    write_file("camera.json", calibration.replace("1500", "{height_mm}"))
    expect run_command("{in_mm.join(" ")} {others}").exit_code == 0
    expect run_command("{one_in_meters.join(" ")} {others}") == failure(2, too_narrow)

    write_file("camera.json", calibration.replace("1500", "{F64(height_mm) / 1000.0}"))
    expect run_command("{in_mm.join(" ")} {others}") == failure(1, too_low)
  })
}
