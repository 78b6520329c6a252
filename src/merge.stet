// Decides which sightings are of the same defect.
import ./survey { Detection, Limit, Outcome, Place }

// A detection that's placed. `index` is its position among all the detections.
data Sighting { index: Size, frame: Str, label: Str, place: Place }

fn Sighting.range_mm(self) -> Int { @place.ahead_mm.abs() }

// How far along the road a sighting may be from its defect. Far sightings are less sure.
fn Sighting.reach_mm(self, tolerance_mm: Limit) -> Int { tolerance_mm + @range_mm() / 10 }

// Returns the sum of the differences in offset and chainage, or none if the sighting is too far
// from the defect's starter to join it, or has another label.
fn Sighting.distance_to(self, starter: Sighting, tolerance_mm: Limit) -> Int? {
  across = (@place.offset_mm - starter.place.offset_mm).abs()
  along = (@place.chainage_mm - starter.place.chainage_mm).abs()
  if across > tolerance_mm or along > @reach_mm(tolerance_mm) { return none }
  if @label != starter.label { return none }
  across + along
}

// The sort is stable, so equal ranges keep the file's order.
fn nearest_first(detections: [Detection], outcomes: [Outcome]) -> List<Sighting> {
  var sightings = List<Sighting>()
  for index, detection in detections {
    if outcomes[index] is :placed(place) {
      sightings.push(Sighting { index, frame: detection.frame, label: detection.label, place })
    }
  }

  sightings.sort_by_int(sighting => sighting.range_mm())
  sightings
}

// Takes the sightings in the order given, and returns the position of each one's starter, which is
// the sighting that started its defect. A defect is known by that position.
fn assign(sightings: [Sighting], tolerance_mm: Limit) -> List<Size> {
  var starters = List<Size>(), defects = List<Size>(), seen_in = Set<(Size, Str)>()
  for at, sighting in sightings {
    var starter = at, least = Int.max_value()
    for defect in defects {
      distance = sighting.distance_to(sightings[defect], tolerance_mm) else continue
      if distance < least and not seen_in.has((defect, sighting.frame)) {
        starter = defect
        least = distance
      }
    }

    if starter == at { defects.push(at) }
    seen_in.add((starter, sighting.frame))
    starters.push(starter)
  }

  starters
}

// For each detection, returns the index of the one that started its defect, which may be its own,
// or none if it wasn't placed.
pub fn find_starters(
  detections: [Detection],
  outcomes: [Outcome],
  tolerance_mm: Limit,
) -> List<Size?> {
  require outcomes.size == detections.size

  sightings = nearest_first(detections, outcomes)
  var starters: List<Size?> = List.filled(detections.size, none)
  for at, starter in assign(sightings, tolerance_mm) {
    starters[sightings[at].index] = sightings[starter].index
  }

  starters
}
