// What a work list has to say. Only claims use this.
part of work_list

// A rejected detection keeps its reason. A placed one is counted with its starter, unless too few
// are.
spec fn is_fate_of(
  fate: Fate,
  outcome: Outcome,
  own: Size?,
  starters: [Size?],
  min_sightings: Int,
) -> Bool {
  if outcome is :rejected(rejection) { return fate == :rejected(rejection) }
  starter = own else return false
  if starters.count(entry => entry == starter) < min_sightings {
    fate == :seen_too_few_times
  } else {
    fate == :counted(starter)
  }
}

// Each detection that isn't rejected is counted in exactly one row, and a row counts nothing else.
// A defect on the road could still be split over several rows.
pub spec fn WorkList.counts_each_kept_sighting_once(self) -> Bool {
  (every fate in @fates {
    if fate is :counted(starter) { @defects.count(defect => defect.starter == starter) == 1 }
  })
    and (every defect in @defects {
      defect.starter < @fates.size
        and @fates[defect.starter] == :counted(defect.starter)
        and defect.sightings == @fates.count(fate => fate == :counted(defect.starter))
    })
}

pub spec fn WorkList.is_true_to(
  self,
  survey: Survey,
  detections: [Detection],
  rules: Rules,
) -> Bool {
  outcomes = detections.map(detection => survey.locate(detection))
  @fates.size == detections.size
    and (every defect in @defects {
      defect.starter < detections.size
        and outcomes[defect.starter] == :placed(defect.place)
        and defect.sightings >= rules.min_sightings
    })
    and (every index, fate in @fates {
      match fate {
        :counted(starter) =>
          merge.may_stand_for(detections, outcomes, rules.tolerance_mm, starter, index)
        :seen_too_few_times => outcomes[index] is :placed(_) and rules.min_sightings > 1
        :rejected(rejection) => outcomes[index] == :rejected(rejection)
      }
    })
}

pub spec fn WorkList.keeps_frames_apart(self, detections: [Detection]) -> Bool {
  @fates.size == detections.size and every later in 0..@fates.size {
    every earlier in 0..later {
      if @fates[later] is :counted(_) and @fates[earlier] == @fates[later] {
        detections[earlier].frame != detections[later].frame
      }
    }
  }
}

// No row takes its place, its size or a sighting from a box that's cut off.
spec fn WorkList.uses_only_whole_boxes(self, survey: Survey, detections: [Detection]) -> Bool {
  (every defect in @defects {
    defect.starter < detections.size and survey.sees_whole(detections[defect.starter].box)
  })
    and @fates.size == detections.size
    and (every index, fate in @fates {
      if fate is :counted(_) { survey.sees_whole(detections[index].box) }
    })
}

spec fn may_come_before(first: Defect, second: Defect, facing: Facing) -> Bool {
  if first.place.chainage_mm != second.place.chainage_mm {
    (first.place.chainage_mm < second.place.chainage_mm) == (facing is :increasing)
  } else if first.place.offset_mm != second.place.offset_mm {
    first.place.offset_mm < second.place.offset_mm
  } else {
    first.starter <= second.starter
  }
}

pub spec fn WorkList.is_in_driving_order(self, facing: Facing) -> Bool {
  every later in 0..@defects.size {
    every earlier in 0..later { may_come_before(@defects[earlier], @defects[later], facing) }
  }
}
