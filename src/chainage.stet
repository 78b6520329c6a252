// The log that links timestamps to chainage, which is the distance along the road.

// These ranges are far beyond any survey. They keep a difference of two values within an Int.
pub type Microseconds = Int where -4_000_000_000_000_000_000 <= it <= 4_000_000_000_000_000_000
pub type Millimeters = Int where -1_000_000_000_000 <= it <= 1_000_000_000_000

// These count the same units, and convert them from and to the seconds and meters in the files.
pub type Seconds = Decimal(6)
pub type Meters = Decimal(3)

// Where the camera was at one moment.
pub data Fix { time: Microseconds, chainage: Millimeters }

// Whether chainage changes by at most 100 m, or else at no more than 100 m a second. A small change
// may come at any speed, since a logger can correct itself between two rows that are close in time.
spec fn is_believable(from: Fix, to: Fix) -> Bool {
  distance_mm = (to.chainage - from.chainage).abs()
  distance_mm <= 100_000 or distance_mm * 1_000_000 <= 100_000 * (to.time - from.time)
}

pub type Track { pub readonly fixes: List<Fix> = [] }
  claim every later in 0..@fixes.size {
    every earlier in 0..later { @fixes[earlier].time < @fixes[later].time }
  }

  // All chainage comes from a Track, so none comes from a log that jumps.
  claim every i in 1..@fixes.size { is_believable(@fixes[i - 1], @fixes[i]) }

pub fn Track.new() -> Track { Track {} }

const max_step_mm = 100_000
const microseconds_per_mm_at_top_speed = 10  // That's 100 m a second.

fn is_jump(from: Fix, to: Fix) -> Bool {
  distance_mm = (to.chainage - from.chainage).abs()
  distance_mm > max_step_mm and to.time - from.time < distance_mm * microseconds_per_mm_at_top_speed
}

pub type BadFix = not_later | jump

pub fn Track.add(edit self, fix: Fix) {
  claim if not (every earlier in old @fixes { earlier.time < fix.time }) {
    fails BadFix.not_later
  } else if (old @fixes).last() is some(previous) and not is_believable(previous, fix) {
    fails BadFix.jump
  } else {
    succeeds
  }

  claim @fixes == if succeeds { old @fixes + [fix] } else { old @fixes }

  if @fixes.last() is some(latest) {
    if latest.time >= fix.time { fail BadFix.not_later }
    if is_jump(latest, fix) { fail BadFix.jump }
  }

  @fixes.push(fix)
}

pub spec fn is_between(value: Int, one_end: Int, other_end: Int) -> Bool {
  min(one_end, other_end) <= value <= max(one_end, other_end)
}

// Whether the chainage is within half a millimeter of where a steady speed would put the camera.
pub spec fn is_at_steady_speed(chainage: Int, from: Fix, to: Fix, time: Int) -> Bool {
  span = to.time - from.time
  error = (chainage - from.chainage) * span - (to.chainage - from.chainage) * (time - from.time)
  -span <= 2 * error <= span
}

fn interpolate(from: Fix, to: Fix, time: Microseconds) -> Millimeters {
  require from.time < time < to.time
  claim never panics
  claim is_between(result, from.chainage, to.chainage)
  claim is_at_steady_speed(result, from, to, time)

  traveled = (to.chainage - from.chainage).mul_div(
    time - from.time,
    to.time - from.time,
    :half_even,
  ) else panic("a part of the way is no longer than the whole")
  from.chainage + traveled
}

// Returns none for a time that's before the first fix or after the last.
pub fn Track.chainage_at(self, time: Microseconds) -> Millimeters? {
  claim never panics
  claim (result is not none)
    == (@fixes.size > 0 and @fixes[0].time <= time <= @fixes[@fixes.size - 1].time)
  claim every fix in @fixes {
    if fix.time == time { result == fix.chainage }
  }

  claim every i in 1..@fixes.size {
    if @fixes[i - 1].time < time < @fixes[i].time {
      result is some(chainage)
        and is_between(chainage, @fixes[i - 1].chainage, @fixes[i].chainage)
        and is_at_steady_speed(chainage, @fixes[i - 1], @fixes[i], time)
    }
  }

  next = @fixes.partition_point(fix => fix.time < time)
  to = try @fixes.get(next)
  if to.time == time { return to.chainage }
  interpolate(try @fixes.get(next - 1), to, time)
}

// Which way chainage runs in front of the camera.
pub type Facing = increasing | decreasing

spec fn ever_rises(fixes: [Fix]) -> Bool {
  any i in 1..fixes.size { fixes[i].chainage > fixes[i - 1].chainage }
}

spec fn ever_falls(fixes: [Fix]) -> Bool {
  any i in 1..fixes.size { fixes[i].chainage < fixes[i - 1].chainage }
}

// Returns none if the van never moves, or moves both ways. A log can't tell backing up from turning
// around, and a wrong guess would put each defect on the wrong side of the van.
pub fn Track.facing(self) -> Facing? {
  claim (result == :increasing) == (ever_rises(@fixes) and not ever_falls(@fixes))
  claim (result == :decreasing) == (ever_falls(@fixes) and not ever_rises(@fixes))

  var rises = false, falls = false
  for i in 1..@fixes.size {
    if @fixes[i].chainage > @fixes[i - 1].chainage { rises = true }
    if @fixes[i].chainage < @fixes[i - 1].chainage { falls = true }
  }

  if rises == falls { none } else if rises { :increasing } else { :decreasing }
}
