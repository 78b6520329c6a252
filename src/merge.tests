import random
import ./samples { pothole }

data Seen { frame: Text, chainage: Int, offset: Int, ahead: Int, label: Text = "pothole" }

fn seen(frame: Str, chainage: Int, offset: Int, ahead: Int) -> Seen {
  Seen { frame, chainage, offset, ahead }
}

// Merges sightings that are given by their places. None stands for a detection that was rejected.
fn starters_of(file: [Seen?], tolerance_mm: Tolerance) -> List<Size?> {
  var detections = List<Detection>(), outcomes = List<Outcome>()
  for entry in file {
    detections.push(Detection {
      ..pothole(entry?.frame else "rejected", 0, 0.0, 0.0),
      label: entry?.label else "",
    })

    outcomes.push(match entry {
      some(Seen { chainage, offset, ahead, .. }) => :placed(Place {
        chainage_mm: chainage,
        offset_mm: offset,
        lane: :shoulder,
        ahead_mm: ahead,
      })
      none => :rejected(:horizon)
    })
  }

  find_starters(detections, outcomes, tolerance_mm)
}

test "the nearest sighting starts a defect, ahead or behind, and the file's order breaks a tie" {
  file: List<Seen?> = [seen("a", 0, 0, -3000), none, seen("b", 0, 0, 2000), seen("c", 0, 0, -2000)]
  expect starters_of(file, 1) == [2, none, 2, 2]
}

test "offsets may differ by the tolerance, and chainages by a tenth of the range more" {
  sign = each(1, -1)
  near = seen("a", 0, 0, 1000)
  expect starters_of([near, seen("b", sign * 1100, sign * 500, 6009)], 500) == [0, 0]
  expect starters_of([near, seen("b", sign * 1101, 0, 6009)], 500) == [0, 1]
  expect starters_of([near, seen("b", 0, sign * 501, 6009)], 500) == [0, 1]
}

test "a defect never moves, so a chain of sightings doesn't drag it along" {
  file: List<Seen?> = [seen("a", 0, 0, 1), seen("b", 400, 0, 2), seen("c", 800, 0, 3)]
  expect starters_of(file, 500) == [0, 0, 2]
}

test "labels have to be exactly the same" {
  var file = List<Seen?>()
  for frame, label in ["crack", "Crack", "", "", "crack"] {
    file.push(Seen { ..seen("{frame}", 0, 0, 1), label })
  }

  expect starters_of(file, 500) == [0, 1, 2, 2, 0]
}

test "a defect takes one sighting from a frame, even if that frame didn't start it" {
  file: List<Seen?> = [
    seen("a", 0, 0, 1),
    seen("b", 0, 0, 2),
    seen("b", 0, 0, 3),
    seen("a", 0, 0, 4),
  ]
  expect starters_of(file, 500) == [0, 0, 2, 2]
}

test "a sighting joins the closest defect, and in a tie the one that was started first" {
  defects: List<Seen?> = [seen("a", -300, 0, 2), seen("a", 100, 200, 1)]
  expect starters_of(defects + [seen("b", -1, 0, 3)], 500) == [0, 1, 0]
  expect starters_of(defects + [seen("b", 0, 0, 3)], 500) == [0, 1, 1]
}

// The rules of merging in README.md and NOTES.md, followed in the slowest and plainest way. Keep it
// apart from the code that it checks.
fn model(file: [Seen?], tolerance_mm: Int) -> List<Size?> {
  var waiting = List<(Size, Seen)>()
  for index, entry in file {
    if entry is some(sighting) { waiting.push((index, sighting)) }
  }

  var defects = List<List<(Size, Seen)>>()
  while waiting.find_min_by(((index, sighting)) => (sighting.ahead.abs(), index)) is some(next) {
    (index, sighting) = waiting.remove(next)
    var choices = List<(Int, Size)>()
    for number, members in defects {
      first = members[0].1
      offsets = (first.offset - sighting.offset).abs()
      chainages = (first.chainage - sighting.chainage).abs()
      if first.label == sighting.label
          and members.all(member => member.1.frame != sighting.frame)
          and offsets <= tolerance_mm
          and 10 * (chainages - tolerance_mm) <= sighting.ahead.abs() {
        choices.push((offsets + chainages, number))
      }
    }

    match choices.min() {
      some((_, number)) => defects[number].push((index, sighting))
      none => defects.push([(index, sighting)])
    }
  }

  var starters: List<Size?> = List.filled(file.size, none)
  for members in defects {
    for (index, _) in members { starters[index] = members[0].0 }
  }

  starters
}

type SmallTolerance = Int where 1 <= it <= 6
type Spread = Int where 1 <= it <= 30
type FrameCount = Int where 1 <= it <= 40

// Everything is within a few millimeters of zero, so that ties and exact limits are common.
test "merging agrees with the model on a crowded patch of road" (
  seed: u32,
  tolerance_mm: SmallTolerance,
  length: Spread,
  width: Spread,
  frames: FrameCount,
) {
  var rng = random.new(u64(seed)), file = List<Seen?>()
  for _ in 0..rng.below(120) {
    sighting = Seen {
      frame: "{rng.below(frames)}",
      chainage: rng.below(2 * length + 1) - length,
      offset: rng.below(width + 1) - width / 2,
      ahead: rng.below(121) - 40,
      label: ["", "", "", "crack"][rng.below(4)],
    }

    file.push(if rng.below(10) == 0 { none } else { sighting })
  }

  expect starters_of(file, tolerance_mm) == model(file, tolerance_mm)
}
