// Decides which sightings are of the same defect.
import sorted { SortedSet }
import ./survey { Detection, Limit, Outcome, Place }

// Whether a sighting may be counted in the row of a defect that's at `row`.
pub spec fn is_close_enough(sighting: Place, row: Place, tolerance_mm: Int) -> Bool {
  -tolerance_mm <= sighting.offset_mm - row.offset_mm <= tolerance_mm
    and 10 * ((sighting.chainage_mm - row.chainage_mm).abs() - tolerance_mm)
      <= sighting.ahead_mm.abs()
}

// Whether the detection at `starter` may stand for the one at `index`: both are placed, they're
// close enough and have one label, and the starter is nearer, or as near and no later in the file.
pub spec fn may_stand_for(
  detections: [Detection],
  outcomes: [Outcome],
  tolerance_mm: Int,
  starter: Int,
  index: Int,
) -> Bool {
  0 <= starter < detections.size == outcomes.size
    and 0 <= index < detections.size
    and outcomes[starter] is :placed(row)
    and outcomes[index] is :placed(own)
    and is_close_enough(own, row, tolerance_mm)
    and detections[starter].label == detections[index].label
    and row.ahead_mm.abs() <= own.ahead_mm.abs()
    and (row.ahead_mm.abs() < own.ahead_mm.abs() or starter <= index)
}

// A detection that's placed. `index` is its position among all the detections.
data Sighting { index: Size, frame: Str, label: Str, place: Place }

fn Sighting.range_mm(self) -> Int { @place.ahead_mm.abs() }

spec fn Sighting.may_join(self, starter: Sighting, tolerance_mm: Int) -> Bool {
  @label == starter.label and is_close_enough(@place, starter.place, tolerance_mm)
}

spec fn Sighting.is_from(self, detections: [Detection], outcomes: [Outcome]) -> Bool {
  @index < detections.size == outcomes.size
    and outcomes[@index] == :placed(@place)
    and @frame == detections[@index].frame
    and @label == detections[@index].label
}

spec fn Sighting.comes_before(self, other: Sighting) -> Bool {
  @place.ahead_mm.abs() < other.place.ahead_mm.abs()
    or (@place.ahead_mm.abs() == other.place.ahead_mm.abs() and @index < other.index)
}

// How far along the road a sighting may be from its defect. Far sightings are less sure.
fn Sighting.reach_mm(self, tolerance_mm: Limit) -> Int { tolerance_mm + @range_mm() / 10 }

// Returns the sum of the differences in offset and chainage, or none if the sighting is too far
// from the defect's starter to join it, or has another label.
fn Sighting.distance_to(self, starter: Sighting, tolerance_mm: Limit) -> Int? {
  claim (result is not none) == @may_join(starter, tolerance_mm)

  across = (@place.offset_mm - starter.place.offset_mm).abs()
  along = (@place.chainage_mm - starter.place.chainage_mm).abs()
  if across > tolerance_mm or along > @reach_mm(tolerance_mm) { return none }
  if @label != starter.label { return none }
  across + along
}

// The sort is stable, so equal ranges keep the file's order.
fn nearest_first(detections: [Detection], outcomes: [Outcome]) -> List<Sighting> {
  require outcomes.size == detections.size
  claim every sighting in result { sighting.is_from(detections, outcomes) }
  claim every index, outcome in outcomes {
    if outcome is :placed(_) {
      any sighting in result { sighting.index == index }
    }
  }

  claim every later in 0..result.size {
    every earlier in 0..later { result[earlier].comes_before(result[later]) }
  }

  var sightings = List<Sighting>()
  for index, detection in detections {
    invariant every later in 0..sightings.size {
      every earlier in 0..later { sightings[earlier].index < sightings[later].index }
    }

    if outcomes[index] is :placed(place) {
      sightings.push(Sighting { index, frame: detection.frame, label: detection.label, place })
    }
  }

  sightings.sort_by_int(sighting => sighting.range_mm())
  sightings
}

// The defects that have been started, so that a sighting only has to try those around it. The road
// is cut lengthwise into strips that are as wide as the tolerance. Each label has its own strips,
// which hold their defects' chainages and numbers. Defects are numbered as they're started.
type Strips {
  width_mm: Limit,
  starters: List<Size> = [],
  defects: Map<(Text, Int), SortedSet<(Int, Size)>> = Map(),
}

fn Strips.number_at(self, place: Place) -> Int { place.offset_mm.floor_div(@width_mm) }

fn Strips.add(edit self, sighting: Sighting, starter: Size) {
  claim @starters == old @starters + [starter] and @width_mm == old @width_mm

  key = (Text(sighting.label), @number_at(sighting.place))
  _ = @defects
    .get_or_insert_by(key, () => SortedSet.new())
    .add((sighting.place.chainage_mm, @starters.size))
  @starters.push(starter)
}

// Returns the starter of the defect that the sighting joins, if any. `taken` has the defects that
// already have a sighting in its frame.
fn Strips.closest(self, sighting: Sighting, sightings: [Sighting], taken: Set<Size>) -> Size? {
  claim if result is some(starter) {
    @starters.has(starter)
      and starter < sightings.size
      and sighting.may_join(sightings[starter], @width_mm)
      and not taken.has(starter)
  }

  chainage = sighting.place.chainage_mm
  own = @number_at(sighting.place)
  var best: (Int, Size)? = none, reach = sighting.reach_mm(@width_mm)
  for number in [own, own - 1, own + 1] {
    strip = @defects.get((sighting.label, number)) else continue
    above = strip.iter().at_least((chainage, 0))
    below = strip.iter().less_than((chainage, 0)).descending()
    for outward in [above, below] {
      for (its_chainage, defect) in outward {
        if (its_chainage - chainage).abs() > reach { break }
        starter = @starters[defect]
        distance = sighting.distance_to(sightings[starter], @width_mm) else continue
        if best is some(rival) and rival < (distance, starter) { continue }
        if taken.has(starter) { continue }

        // No defect that's farther along the road than this can beat it.
        reach = min(reach, distance)
        best = (distance, starter)
      }
    }
  }

  best?.1
}

// Takes the sightings in the order given, and returns the position of each one's starter, which is
// the sighting that started its defect. A defect is known by that position.
fn assign(sightings: [Sighting], tolerance_mm: Limit) -> List<Size> {
  claim result.size == sightings.size
  claim every at, starter in result {
    starter <= at
      and result[starter] == starter
      and sightings[at].may_join(sightings[starter], tolerance_mm)
  }

  claim every later in 0..result.size {
    every earlier in 0..later {
      if result[earlier] == result[later] { sightings[earlier].frame != sightings[later].frame }
    }
  }

  var starters = List<Size>(), strips = Strips { width_mm: tolerance_mm }
  var defects_in_frame = Map<Str, Set<Size>>()
  for at, sighting in sightings {
    invariant starters.size == at and strips.width_mm == tolerance_mm
    invariant every starter in strips.starters { starter < at and starters[starter] == starter }
    invariant every done, starter in starters {
      starter <= done
        and starters[starter] == starter
        and sightings[done].may_join(sightings[starter], tolerance_mm)
    }

    invariant every done, starter in starters {
      defects_in_frame.get(sightings[done].frame) is some(defects) and defects.has(starter)
    }

    invariant every later in 0..at {
      every earlier in 0..later {
        if starters[earlier] == starters[later] {
          sightings[earlier].frame != sightings[later].frame
        }
      }
    }

    edit taken = defects_in_frame.get_or_insert(sighting.frame, Set())
    starter = strips.closest(sighting, sightings, taken) else at
    if starter == at { strips.add(sighting, starter) }
    taken.add(starter)
    starters.push(starter)
  }

  starters
}

// For each detection, returns the index of the one that started its defect, which may be its own,
// or none if it wasn't placed.
pub fn find_starters(
  detections: [Detection],
  outcomes: [Outcome],
  tolerance_mm: Limit,
) -> List<Size?> {
  require outcomes.size == detections.size
  claim result.size == detections.size
  claim every index, entry in result { (entry is not none) == (outcomes[index] is :placed(_)) }
  claim every index, entry in result {
    if entry is some(starter) {
      may_stand_for(detections, outcomes, tolerance_mm, starter, index) and result[starter] == entry
    }
  }

  claim every later in 0..result.size {
    every earlier in 0..later {
      if result[later] is not none and result[earlier] == result[later] {
        detections[earlier].frame != detections[later].frame
      }
    }
  }

  sightings = nearest_first(detections, outcomes)
  var starters: List<Size?> = List.filled(detections.size, none)
  assigned = assign(sightings, tolerance_mm)
  for at, starter in assigned {
    invariant starters.size == detections.size
    invariant every done in 0..at {
      starters[sightings[done].index] == sightings[assigned[done]].index
    }

    invariant every index, entry in starters {
      if entry is not none { outcomes[index] is :placed(_) }
    }

    starters[sightings[at].index] = sightings[starter].index
  }

  starters
}
