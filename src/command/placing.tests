// Where a defect is placed: the lanes, which way the van faces, and the range limit.
import server/scenarios { run_command, write_file }
import ../main {
  detections_header, failure, files, header, lines, run_on, setup, success, with_tool,
}

test "a lane has its left edge and not its right, and lanes come in the order given"
    with scenarios {
  with_tool(() => {
    write_file(
      "found.csv",
      detections_header + lines([
        "a,1,769.9,670,789.9,690,crack",
        "b,1,770,670,790,690,crack",
        "c,1,1134.9,670,1154.9,690,crack",
        "d,1,1135,670,1155,690,crack",
        "e,1,1434.9,670,1454.9,690,crack",
        "f,1,1435,670,1455,690,crack",
      ]),
    )
    command = "{files} --lane 3650 --lane 3000 --camera-offset 1800 found.csv"
    expect run_command(command) == success(header, [
      "12020.000,-1,shoulder,a,10.000,crack",
      "12020.000,0,1,b,10.000,crack",
      "12020.000,3649,1,c,10.000,crack",
      "12020.000,3650,2,d,10.000,crack",
      "12020.000,6649,2,e,10.000,crack",
      "12020.000,6650,shoulder,f,10.000,crack",
    ])
  })
}

test "the van may drive on the shoulder" with scenarios {
  with_tool(() => {
    expect run_command("{files} --lane 3600 --camera-offset -2001 found.csv")
      == success(header, ["12060.000,-1,shoulder,150,10.000,pothole"])
  })
}

test "each --lane adds a lane, even one of the same width" with scenarios {
  with_tool(() => {
    write_file("log.csv", "time_s,chainage_m\n0,11958\n1,11972\n2,11986\n3,12000\n")
    write_file("found.csv", "{detections_header}75,2.5,1940,770,1980,790,=crack\n")
    expect run_command("{setup} --lane 3650 found.csv")
      == success(header, ["11999.000,7800,3,75,6.000,=crack"])
  })
}

test "the van may drive down the chainage, and past zero" with scenarios {
  with_tool(() => {
    write_file("log.csv", "time_s,chainage_m\n0,109.5\n5,9.5\n")
    expect run_command("{setup} found.csv") == success(header, ["-0.500,3800,2,150,10.000,pothole"])
  })
}

const needs_facing = "log.csv: the van doesn't move in just one direction, so give --facing, or split the log where it turns"

test "a log that goes both ways, or nowhere, needs --facing" with scenarios {
  with_tool(() => {
    ends = each(900, 1000)
    write_file("log.csv", "time_s,chainage_m\n0,{ends}\n5,1000\n10,{ends}\n")
    expect run_command("{setup} found.csv") == failure(1, needs_facing)
    expect run_command("{setup} --facing increasing found.csv")
      == success(header, ["1010.000,3800,2,150,10.000,pothole"])
    expect run_command("{setup} --facing decreasing found.csv")
      == success(header, ["990.000,3800,2,150,10.000,pothole"])
  })
}

test "one step back of 10 mm is enough to need --facing" with scenarios {
  with_tool(() => {
    write_file("log.csv", "time_s,chainage_m\n0,12000\n5,12050\n6,12049.99\n10,12100\n")
    expect run_on("", ["30,1,940,670,980,690,pothole"]) == failure(1, needs_facing)
  })
}

test "a log with one row covers just its own microsecond" with scenarios {
  with_tool(() => {
    write_file("log.csv", "time_s,chainage_m\n2,12000\n")
    found = ["60,2,940,670,980,690,pothole", "\"a\"\"b\nc\",2.000001,940,670,981,690,pothole"]
    expect run_on("--facing decreasing", found)
      == success(header, ["11990.000,1800,1,60,10.000,pothole"], rejections: [
        `rejected: frame "a\"b\nc", pixel (960.5, 690): its time is outside the log`,
      ])
  })
}

test "--facing wins over a log that moves only the other way, as when the van backs up"
    with scenarios {
  with_tool(() => {
    write_file("log.csv", "time_s,chainage_m\n0,1010\n10,990\n")
    expect run_command("{setup} --facing increasing found.csv")
      == success(header, ["1010.000,3800,2,150,10.000,pothole"])

    write_file("log.csv", "time_s,chainage_m\n0,990\n10,1010\n")
    expect run_command("{setup} --facing decreasing found.csv")
      == success(header, ["990.000,3800,2,150,10.000,pothole"])
  })
}

test "--max-range rejects what's farther, and leaves the other rows as they were" with scenarios {
  with_tool(() => {
    expect run_on("--max-range 10000", [
      "45,1.5,940,820,980,840,pothole",
      "29,0.9933,940,669,980,689,pothole",
      "30,1,940,670,980,690,pothole",
      "330,11,940,620,980,640,crack",
    ])
      == success(
        header,
        ["12020.000,1800,1,45,5.000,pothole", "12020.000,1800,1,30,10.000,pothole"],
        rejections: [
          `rejected: frame "29", pixel (960, 689): beyond the range limit`,
          `rejected: frame "330", pixel (960, 640): its time is outside the log`,
        ],
      )
  })
}
