// Turns the detections into one row for each defect, in the order that a gang would reach them.
part work_list_spec

import ./chainage { Facing }
import ./merge
import ./survey { Detection, Outcome, Place, Rejection, Survey }

pub type MinSightings = Int where 1 <= it <= 1_000_000, "must be from 1 to 1000000"
pub data Rules { tolerance_mm: merge.Tolerance, min_sightings: MinSightings }

// `starter` is the index of the detection that started the defect, and the place is that one's.
pub data Defect { starter: Size, place: Place, sightings: Size }

// What became of a detection.
pub type Fate =
  | counted(starter: Size)
  | seen_too_few_times   // It was placed, but its defect has fewer than `min_sightings`.
  | rejected(Rejection)  // It wasn't placed.

pub data WorkList { defects: List<Defect>, fates: List<Fate> }

fn Defect.driving_order(self, facing: Facing) -> (Int, Int, Int) {
  along = match facing {
    :increasing => @place.chainage_mm
    :decreasing => -@place.chainage_mm
  }

  (along, @place.offset_mm, @starter)
}

// Returns how many sightings each detection is the starter of.
fn count_sightings(starters: [Size?]) -> List<Size> {
  claim result.size == starters.size
  claim every starter, count in result { count == starters.count(entry => entry == starter) }

  var counts: List<Size> = List.filled(starters.size, 0)
  for entry in starters {
    if entry is some(starter) { counts[starter] += 1 }
  }

  counts
}

// Lists the defects that were seen often enough, in the order of their starters.
fn tally(outcomes: [Outcome], starters: [Size?], min_sightings: MinSightings) -> WorkList {
  proved require starters.size == outcomes.size
  proved require every index, entry in starters {
    (entry is not none) == (outcomes[index] is :placed(_))
  }

  proved require every entry in starters {
    if entry is some(starter) { starter < starters.size and starters[starter] == entry }
  }

  claim result.fates.size == outcomes.size
  claim every index, fate in result.fates {
    is_fate_of(fate, outcomes[index], starters[index], starters, min_sightings)
  }

  claim result.counts_each_kept_sighting_once()
  claim every defect in result.defects {
    outcomes[defect.starter] == :placed(defect.place) and defect.sightings >= min_sightings
  }

  counts = count_sightings(starters)
  var defects = List<Defect>(), fates = List<Fate>()
  for index, outcome in outcomes {
    invariant fates.size == index

    invariant every defect in defects {
      defect.starter < index
        and fates[defect.starter] == :counted(defect.starter)
        and outcomes[defect.starter] == :placed(defect.place)
        and defect.sightings == counts[defect.starter]
        and defect.sightings >= min_sightings
    }

    invariant every done, fate in fates {
      if fate is :counted(starter) and starter == done {
        defects.count(defect => defect.starter == done) == 1
      }
    }

    match outcome {
      :rejected(rejection) => fates.push(:rejected(rejection))
      :placed(place) => {
        starter = starters[index] else panic("a detection that's placed has a starter")
        if counts[starter] < min_sightings {
          fates.push(:seen_too_few_times)
          continue
        }

        fates.push(:counted(starter))
        if starter == index {
          defects.push(Defect { starter, place, sightings: counts[starter] })
        }
      }
    }
  }

  WorkList { defects, fates }
}

pub fn build(survey: Survey, detections: [Detection], rules: Rules) -> WorkList {
  claim result.counts_each_kept_sighting_once()
  claim result.is_true_to(survey, detections, rules)
  claim result.keeps_frames_apart(detections)
  claim result.is_in_driving_order(survey.facing)
  claim result.uses_only_whole_boxes(survey, detections)
  claim any merge.find_starters(_, outcomes, _) returned starters {
    every index, fate in result.fates {
      is_fate_of(fate, outcomes[index], starters[index], starters, rules.min_sightings)
    }
  }

  outcomes = detections.map(detection => survey.locate(detection))
  starters = merge.find_starters(detections, outcomes, rules.tolerance_mm)
  var list = tally(outcomes, starters, rules.min_sightings)
  list.defects.sort_by(defect => defect.driving_order(survey.facing))
  list
}
