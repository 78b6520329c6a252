// Decides which sightings are of the same defect.
//
// There are two kinds of number here. An index is a detection's position in the file, and a rank is
// a sighting's position once they're sorted nearest first. While sightings are being merged, a
// defect is known by the rank of its first one. Only `find_starters` turns that into an index,
// which is called the defect's starter, and is how other modules know it.
import sorted { SortedMap }
import ./survey { Detection, Outcome, Place }

// How far a sighting may be from its defect, in millimeters. Along the road, its range adds to
// this.
pub type Tolerance = Int where 1 <= it <= 1_000_000, "must be from 1 to 1000000"

// Whether a sighting may be counted in the row of a defect that's at `row`.
pub spec fn is_close_enough(sighting: Place, row: Place, tolerance_mm: Int) -> Bool {
  -tolerance_mm <= sighting.offset_mm - row.offset_mm <= tolerance_mm
    and 10 * ((sighting.chainage_mm - row.chainage_mm).abs() - tolerance_mm)
      <= sighting.ahead_mm.abs()
}

// Whether the detection at `starter` may stand for the one at `index`: both are placed, they're
// close enough and have one label, and the starter is nearer, or as near and no later in the file.
pub spec fn may_stand_for(
  detections: [Detection],
  outcomes: [Outcome],
  tolerance_mm: Int,
  starter: Int,
  index: Int,
) -> Bool {
  0 <= starter < detections.size == outcomes.size
    and 0 <= index < detections.size
    and outcomes[starter] is :placed(row)
    and outcomes[index] is :placed(own)
    and is_close_enough(own, row, tolerance_mm)
    and detections[starter].label == detections[index].label
    and row.ahead_mm.abs() <= own.ahead_mm.abs()
    and (row.ahead_mm.abs() < own.ahead_mm.abs() or starter <= index)
}

type Rank = Size

// A detection that's placed.
data Sighting { index: Size, frame: Str, label: Str, place: Place }

fn Sighting.range_mm(self) -> Int { @place.ahead_mm.abs() }

spec fn Sighting.may_join(self, first: Sighting, tolerance_mm: Int) -> Bool {
  @label == first.label and is_close_enough(@place, first.place, tolerance_mm)
}

spec fn Sighting.is_from(self, detections: [Detection], outcomes: [Outcome]) -> Bool {
  @index < detections.size == outcomes.size
    and outcomes[@index] == :placed(@place)
    and @frame == detections[@index].frame
    and @label == detections[@index].label
}

spec fn Sighting.comes_before(self, other: Sighting) -> Bool {
  @place.ahead_mm.abs() < other.place.ahead_mm.abs()
    or (@place.ahead_mm.abs() == other.place.ahead_mm.abs() and @index < other.index)
}

// How far along the road a sighting may be from its defect. Far sightings are less sure.
fn Sighting.reach_mm(self, tolerance_mm: Tolerance) -> Int { tolerance_mm + @range_mm() / 10 }

// Returns the sum of the differences in offset and chainage, or none if the sighting is too far
// from a defect's first sighting to join it, or has another label.
fn Sighting.distance_to(self, first: Sighting, tolerance_mm: Tolerance) -> Int? {
  claim (result is not none) == @may_join(first, tolerance_mm)

  across = (@place.offset_mm - first.place.offset_mm).abs()
  along = (@place.chainage_mm - first.place.chainage_mm).abs()
  if across > tolerance_mm or along > @reach_mm(tolerance_mm) { return none }
  if @label != first.label { return none }
  across + along
}

// The sort is stable, so equal ranges keep the file's order.
fn nearest_first(detections: [Detection], outcomes: [Outcome]) -> List<Sighting> {
  require outcomes.size == detections.size
  claim every sighting in result { sighting.is_from(detections, outcomes) }
  claim every index, outcome in outcomes {
    if outcome is :placed(_) {
      any sighting in result { sighting.index == index }
    }
  }

  claim every later in 0..result.size {
    every earlier in 0..later { result[earlier].comes_before(result[later]) }
  }

  var sightings = List<Sighting>()
  for index, detection in detections {
    invariant every later in 0..sightings.size {
      every earlier in 0..later { sightings[earlier].index < sightings[later].index }
    }

    if outcomes[index] is :placed(place) {
      sightings.push(Sighting { index, frame: detection.frame, label: detection.label, place })
    }
  }

  sightings.sort_by_int(sighting => sighting.range_mm())
  sightings
}

// The defects that have been started, so that a sighting only has to try those around it. The road
// is cut lengthwise into strips. Each label has its own, which hold their defects by chainage.
type Strips {
  tolerance_mm: Tolerance,
  defects: Map<(Text, Int), SortedMap<(Int, Rank), ()>> = Map(),
}
  claim every _, strip in @defects { strip.is_valid() }

spec fn Strips.has(self, defect: Int) -> Bool {
  any _, strip in @defects {
    any entry in strip.entries() { entry.key.1 == defect }
  }
}

// A strip is as wide as the tolerance, so a sighting's defect is in its own strip or a neighbor.
fn Strips.strip_at(self, place: Place) -> Int { place.offset_mm.floor_div(@tolerance_mm) }

fn Strips.add(edit self, defect: Rank, first: Sighting) {
  claim @tolerance_mm == old @tolerance_mm
  claim every other: Int {
    if @has(other) { other == defect or (old self).has(other) }
  }

  key = (Text(first.label), @strip_at(first.place))
  _ = @defects
    .get_or_insert_by(key, () => SortedMap.new())
    .put((first.place.chainage_mm, defect), ())
}

// Returns the closest defect that the sighting may join, and in a tie the one that was started
// first. `taken` has the defects that already have a sighting in its frame.
fn Strips.closest(self, sighting: Sighting, sightings: [Sighting], taken: Set<Rank>) -> Rank? {
  claim if result is some(defect) {
    @has(defect)
      and defect < sightings.size
      and sighting.may_join(sightings[defect], @tolerance_mm)
      and not taken.has(defect)
  }

  chainage = sighting.place.chainage_mm
  own_strip = @strip_at(sighting.place)
  var best: (Int, Rank)? = none, reach = sighting.reach_mm(@tolerance_mm)
  for nearby_strip in [own_strip, own_strip - 1, own_strip + 1] {
    strip = @defects.get((sighting.label, nearby_strip)) else continue
    above = strip.iter().at_least((chainage, 0))
    below = strip.iter().less_than((chainage, 0)).descending()
    for outward in [above, below] {
      for entry in outward {
        (its_chainage, defect) = entry.key
        if (its_chainage - chainage).abs() > reach { break }
        distance = sighting.distance_to(sightings[defect], @tolerance_mm) else continue
        if best is some(rival) and rival < (distance, defect) { continue }
        if taken.has(defect) { continue }

        // No defect that's farther along the road than this can beat it.
        reach = min(reach, distance)
        best = (distance, defect)
      }
    }
  }

  best?.1
}

// Takes the sightings in the order given, and returns each one's defect.
fn assign(sightings: [Sighting], tolerance_mm: Tolerance) -> List<Rank> {
  claim result.size == sightings.size
  claim every rank, defect in result {
    defect <= rank
      and result[defect] == defect
      and sightings[rank].may_join(sightings[defect], tolerance_mm)
  }

  claim every later in 0..result.size {
    every earlier in 0..later {
      if result[earlier] == result[later] { sightings[earlier].frame != sightings[later].frame }
    }
  }

  var assigned = List<Rank>(), started = Strips { tolerance_mm }
  var defects_in_frame = Map<Str, Set<Rank>>()
  for rank, sighting in sightings {
    invariant assigned.size == rank and started.tolerance_mm == tolerance_mm
    invariant every defect: Int {
      if started.has(defect) { 0 <= defect < rank and assigned[defect] == defect }
    }

    invariant every done, defect in assigned {
      defect <= done
        and assigned[defect] == defect
        and sightings[done].may_join(sightings[defect], tolerance_mm)
    }

    invariant every done, defect in assigned {
      defects_in_frame.get(sightings[done].frame) is some(defects) and defects.has(defect)
    }

    invariant every later in 0..rank {
      every earlier in 0..later {
        if assigned[earlier] == assigned[later] {
          sightings[earlier].frame != sightings[later].frame
        }
      }
    }

    edit taken = defects_in_frame.get_or_insert(sighting.frame, Set())
    defect = started.closest(sighting, sightings, taken) else rank
    if defect == rank { started.add(defect, sighting) }
    taken.add(defect)
    assigned.push(defect)
  }

  assigned
}

// For each detection, returns the index of the one that started its defect, which may be its own,
// or none if it wasn't placed.
pub fn find_starters(
  detections: [Detection],
  outcomes: [Outcome],
  tolerance_mm: Tolerance,
) -> List<Size?> {
  require outcomes.size == detections.size
  claim result.size == detections.size
  claim every index, entry in result { (entry is not none) == (outcomes[index] is :placed(_)) }
  claim every index, entry in result {
    if entry is some(starter) {
      may_stand_for(detections, outcomes, tolerance_mm, starter, index) and result[starter] == entry
    }
  }

  claim every later in 0..result.size {
    every earlier in 0..later {
      if result[later] is not none and result[earlier] == result[later] {
        detections[earlier].frame != detections[later].frame
      }
    }
  }

  sightings = nearest_first(detections, outcomes)
  var starters: List<Size?> = List.filled(detections.size, none)
  assigned = assign(sightings, tolerance_mm)
  for rank, defect in assigned {
    invariant starters.size == detections.size
    invariant every done in 0..rank {
      starters[sightings[done].index] == sightings[assigned[done]].index
    }

    invariant every index, entry in starters {
      if entry is not none { outcomes[index] is :placed(_) }
    }

    starters[sightings[rank].index] = sightings[defect].index
  }

  starters
}
