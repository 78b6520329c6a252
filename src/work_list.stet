// Turns the detections into one row for each defect, in the order that a gang would reach them.
import ./chainage { Facing }
import ./merge
import ./survey { Detection, Limit, Place, Rejection, Survey }

pub data Rules { tolerance_mm: Limit, min_sightings: Limit = 1 }

// `starter` is the index of the detection that started the defect, and the place is that one's.
pub data Defect { starter: Size, place: Place, sightings: Size }

// What became of a detection.
pub type Fate = counted(starter: Size) | rejected(Rejection)

pub data WorkList { defects: List<Defect>, fates: List<Fate> }

fn Defect.driving_order(self, facing: Facing) -> (Int, Int, Int) {
  along = match facing {
    :increasing => @place.chainage_mm
    :decreasing => -@place.chainage_mm
  }

  (along, @place.offset_mm, @starter)
}

// Returns how many sightings each detection is the starter of.
fn count_sightings(starters: [Size?]) -> List<Size> {
  var counts: List<Size> = List.filled(starters.size, 0)
  for entry in starters {
    if entry is some(starter) { counts[starter] += 1 }
  }

  counts
}

pub fn build(survey: Survey, detections: [Detection], rules: Rules) -> WorkList {
  outcomes = detections.map(detection => survey.locate(detection))
  starters = merge.find_starters(detections, outcomes, rules.tolerance_mm)
  counts = count_sightings(starters)

  var defects = List<Defect>(), fates = List<Fate>()
  for index, outcome in outcomes {
    match outcome {
      :rejected(rejection) => fates.push(:rejected(rejection))
      :placed(place) => {
        starter = starters[index] else panic("a detection that's placed has a starter")
        if counts[starter] < rules.min_sightings {
          fates.push(:rejected(:too_few_sightings))
          continue
        }

        fates.push(:counted(starter))
        if starter == index {
          defects.push(Defect { starter, place, sightings: counts[starter] })
        }
      }
    }
  }

  defects.sort_by(defect => defect.driving_order(survey.facing))
  WorkList { defects, fates }
}
