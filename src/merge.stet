// Decides which sightings are of the same defect.
import sorted { SortedSet }
import ./survey { Detection, Limit, Outcome, Place }

// A detection that's placed. `index` is its position among all the detections.
data Sighting { index: Size, frame: Str, label: Str, place: Place }

fn Sighting.range_mm(self) -> Int { @place.ahead_mm.abs() }

// How far along the road a sighting may be from its defect. Far sightings are less sure.
fn Sighting.reach_mm(self, tolerance_mm: Limit) -> Int { tolerance_mm + @range_mm() / 10 }

// Returns the sum of the differences in offset and chainage, or none if the sighting is too far
// from the defect's starter to join it, or has another label.
fn Sighting.distance_to(self, starter: Sighting, tolerance_mm: Limit) -> Int? {
  across = (@place.offset_mm - starter.place.offset_mm).abs()
  along = (@place.chainage_mm - starter.place.chainage_mm).abs()
  if across > tolerance_mm or along > @reach_mm(tolerance_mm) { return none }
  if @label != starter.label { return none }
  across + along
}

// The sort is stable, so equal ranges keep the file's order.
fn nearest_first(detections: [Detection], outcomes: [Outcome]) -> List<Sighting> {
  var sightings = List<Sighting>()
  for index, detection in detections {
    if outcomes[index] is :placed(place) {
      sightings.push(Sighting { index, frame: detection.frame, label: detection.label, place })
    }
  }

  sightings.sort_by_int(sighting => sighting.range_mm())
  sightings
}

// The defects that have been started, so that a sighting only has to try those around it. The road
// is cut lengthwise into strips that are as wide as the tolerance. Each label has its own strips,
// which hold their defects' chainages and starters.
type Strips { width_mm: Limit, defects: Map<(Text, Int), SortedSet<(Int, Size)>> = Map() }

fn Strips.number_at(self, place: Place) -> Int { place.offset_mm.floor_div(@width_mm) }

fn Strips.add(edit self, sighting: Sighting, starter: Size) {
  key = (Text(sighting.label), @number_at(sighting.place))
  _ = @defects
    .get_or_insert_by(key, () => SortedSet.new())
    .add((sighting.place.chainage_mm, starter))
}

// Returns the starter of the defect that the sighting joins, if any. `taken` has the defects that
// already have a sighting in its frame.
fn Strips.closest(self, sighting: Sighting, sightings: [Sighting], taken: Set<Size>) -> Size? {
  chainage = sighting.place.chainage_mm
  own = @number_at(sighting.place)
  var best: (Int, Size)? = none, reach = sighting.reach_mm(@width_mm)
  for number in [own, own - 1, own + 1] {
    strip = @defects.get((sighting.label, number)) else continue
    above = strip.iter().at_least((chainage, 0))
    below = strip.iter().less_than((chainage, 0)).descending()
    for outward in [above, below] {
      for (its_chainage, starter) in outward {
        if (its_chainage - chainage).abs() > reach { break }
        distance = sighting.distance_to(sightings[starter], @width_mm) else continue
        if best is some(rival) and rival < (distance, starter) { continue }
        if taken.has(starter) { continue }

        // No defect that's farther along the road than this can beat it.
        reach = min(reach, distance)
        best = (distance, starter)
      }
    }
  }

  best?.1
}

// Takes the sightings in the order given, and returns the position of each one's starter, which is
// the sighting that started its defect. A defect is known by that position.
fn assign(sightings: [Sighting], tolerance_mm: Limit) -> List<Size> {
  var starters = List<Size>(), strips = Strips { width_mm: tolerance_mm }
  var defects_in_frame = Map<Str, Set<Size>>()
  for at, sighting in sightings {
    edit taken = defects_in_frame.get_or_insert(sighting.frame, Set())
    starter = strips.closest(sighting, sightings, taken) else at
    if starter == at { strips.add(sighting, starter) }
    taken.add(starter)
    starters.push(starter)
  }

  starters
}

// For each detection, returns the index of the one that started its defect, which may be its own,
// or none if it wasn't placed.
pub fn find_starters(
  detections: [Detection],
  outcomes: [Outcome],
  tolerance_mm: Limit,
) -> List<Size?> {
  require outcomes.size == detections.size

  sightings = nearest_first(detections, outcomes)
  var starters: List<Size?> = List.filled(detections.size, none)
  for at, starter in assign(sightings, tolerance_mm) {
    starters[sightings[at].index] = sightings[starter].index
  }

  starters
}
