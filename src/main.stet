// The command line, the files and the exit codes. No other module reads or prints anything.
import cli
import io
import system
import ./camera { Camera }
import ./chainage { Facing, Millimeters }
import ./inputs
import ./lanes
import ./merge { Tolerance }
import ./report { Report }
import ./survey { MaxRange, Survey }
import ./work_list { MinSightings }

// Prints the chainage, lateral offset and lane of each defect that was detected in dashcam frames.
// DETECTIONS is a CSV of frame,time_s,left,top,right,bottom, or - for standard input.
data Options {
  detections: cli.FileOrDash,
  camera: cli.File,  // the camera's calibration, as JSON
  log: cli.File,  // a CSV of time_s,chainage_m
  lane_widths: LaneWidths,  // a lane's width, repeated for each lane from left to right
  camera_offset_mm: Millimeters,  // how far the camera is to the right of lane 1's left edge
  facing: Facing?,  // how chainage runs ahead of the camera, by default the way the log moves
  max_range_mm: MaxRange?,  // reject a detection that's farther ahead or behind than this
  merge_mm: Tolerance?,  // print one row for each defect, merging sightings that are this close
  min_sightings: MinSightings?,  // with --merge, reject a defect that has fewer sightings than this
  with_size: Bool,  // add the length and width of each row's box on the road
} where min_sightings is none or merge_mm is not none, "--min-sightings needs --merge"

type LaneWidths = List<lanes.Width> where it.size > 0

Options is cli.Cli {
  detections as "DETECTIONS"
  camera as "--camera FILE"
  log as "--log FILE"
  lane_widths as "--lane MM"
  camera_offset_mm as "--camera-offset MM"
  facing as "--facing"
  max_range_mm as "--max-range MM"
  merge_mm as "--merge MM"
  min_sightings as "--min-sightings N"
  with_size as "--size"
}

table Problem   | exit_code: u8 {
  invalid_input | 1
  unreadable    | 2
  output_lost   | 3
}

data Failure { problem: Problem, message: Text }

fn invalid_input(file_name: Str, message: Str) -> Failure {
  Failure { problem: :invalid_input, message: "{file_name}: {message}" }
}

// Reads standard input if there's no file.
fn load<T: Owned>(file: cli.File?, parse: fn(Str) -> T fails inputs.Invalid) -> T {
  name = file?.text() else "standard input"
  bytes = io.reader_or_stdin(file?.path()).read_all() catch e {
    fail Failure { problem: :unreadable, message: e.unquoted() }
  }

  parse(inputs.to_text(bytes)) catch e { fail invalid_input(name, e.message) }
}

fn load_survey(options: Options) -> Survey {
  // Only the user can know that the van was backing up, so --facing wins over the log.
  claim if succeeds { result.facing == (options.facing else result.track.facing()) }
  claim if succeeds {
    result.camera_offset_mm == options.camera_offset_mm
      and result.lane_widths == options.lane_widths
      and result.max_range_mm == options.max_range_mm
  }

  claim if succeeds {
    any inputs.parse_calibration(_) returned given { identical(result.camera.calibration, given) }
      and any inputs.parse_log(_) returned logged { result.track.fixes == logged.fixes }
  }

  calibration = load(options.camera, inputs.parse_calibration)
  track = load(options.log, inputs.parse_log)
  facing = options.facing
    else track.facing()
    else fail invalid_input(
      options.log.text(),
      "the van doesn't move in just one direction, so give --facing, or split the log where it turns",
    )

  Survey {
    camera: Camera.new(calibration),
    camera_offset_mm: options.camera_offset_mm,
    track,
    facing,
    lane_widths: options.lane_widths,
    max_range_mm: options.max_range_mm,
  }
}

spec fn printed_errors() -> [u8] { Stderr.write.calls.flat_map(call => call.args.bytes) }

// Rejections are output too, so losing one is a failure. They come first, since a reader that
// closes standard output ends the program.
fn print(findings: Report) {
  claim if succeeds { io.printed() == findings.csv.bytes }
  claim if succeeds { printed_errors() == findings.rejections.bytes }
  claim if Stderr.write returned :failed(_) { fails }

  if not findings.rejections.is_empty() and Stderr.write(findings.rejections) is :failed(_) {
    fail Failure { problem: :output_lost, message: "the rejections are incomplete" }
  }

  io.with_stdout(add => add(findings.csv)) catch e {
    fail Failure { problem: :output_lost, message: "the output is incomplete: {e.text()}" }
  }
}

fn run(options: Options) {
  // What's printed is the report on all the detections that were read, and nothing else.
  claim if succeeds and options.merge_mm is none {
    any load_survey(_) returned survey {
      any inputs.parse_detections(_) returned found {
        io.printed() == report.expected_detections_csv(survey, found, options.with_size)
          and printed_errors() == report.expected_detections_rejections(survey, found)
      }
    }
  }

  // With --merge, it's the work list that was made from them, by the options' own rules.
  claim if succeeds and options.merge_mm is some(tolerance_mm) {
    any load_survey(_) returned survey {
      any inputs.parse_detections(_) returned found {
        any work_list.build(_, _, given) returned list {
          given.tolerance_mm == tolerance_mm
            and given.min_sightings == (options.min_sightings else 1)
            and list.counts_each_kept_sighting_once()
            and list.is_true_to(survey, found, given)
            and list.keeps_frames_apart(found)
            and list.is_in_driving_order(survey.facing)
            and io.printed()
              == report.expected_work_list_csv(survey, list.defects, found, options.with_size)
            and printed_errors() == report.expected_work_list_rejections(list.fates, found)
        }
      }
    }
  }

  setup = load_survey(options)
  detections = load(options.detections.file(), inputs.parse_detections)
  if options.merge_mm is some(tolerance_mm) {
    rules = work_list.Rules { tolerance_mm, min_sightings: options.min_sightings else 1 }
    list = work_list.build(setup, detections, rules)
    print(report.of_work_list(setup, list, detections, options.with_size))
  } else {
    print(report.of_detections(setup, detections, options.with_size))
  }
}

fn read_options() -> Options {
  options = cli.read<Options>("locate-defects", reject_repeats: true)

  // reject_repeats lets a flag be repeated, and a List<Bool> would make --help say that it may be.
  // A separate "--size" is never another option's value, but after "--" it's a file's name.
  args = Env.args()
  options_end = args.find_where(arg => arg == "--") else args.size
  if args[..options_end].count(arg => arg == "--size") > 1 {
    fail cli.invalid("locate-defects", "--size was given twice")
  }

  options
}

fn main() -> u8 {
  options = read_options() catch e { return cli.report(e) }
  run(options) catch e {
    return io.report(e.problem.exit_code, "locate-defects: {system.unquoted_line(e.message)}")
  }

  0
}
