// Which nights a worker is in camp.
import json { Json }
import time { Date }

// A night goes by the date of its evening. This is that date's day number.
pub type Night = time.DayNumber

// Every scheduled night is stored, so a schedule has to end.
pub const max_nights_ahead = 731

pub type NightsOn = Int where 1 <= it <= 365
pub type NightsOff = Int where 0 <= it <= 365

// The first stretch begins on `first_night`. The last one is cut short at `last_night`.
pub data Rotation {
  first_night: Date,
  last_night: Date,
  nights_on: NightsOn,
  nights_off: NightsOff,
}

pub type Rotations = List<Rotation> where it.size <= 100
pub type ExtraNights = List<Date> where it.size <= 1000

// A night runs from check-in on its date to check-out on the next, by the camp's clock.
pub type CheckInHour = Int where 12 <= it <= 23
pub type CheckOutHour = Int where 4 <= it <= 17

pub data Schedule {
  rotations: Rotations,
  extra_nights: ExtraNights,
  check_in_hour: CheckInHour = 18,
  check_out_hour: CheckOutHour = 8,
}

pub Schedule is Json { is_saved = true }

// Whether the night is in stretch number `stretch` of the rotation, counting from 0.
spec fn Rotation.has_in_stretch(self, stretch: Int, night: Int) -> Bool {
  start = @first_night.day_number() + stretch * (@nights_on + @nights_off)
  stretch >= 0 and start <= night < start + @nights_on and night <= @last_night.day_number()
}

fn Rotation.has(self, night: Night) -> Bool {
  claim result == any stretch: Int { @has_in_stretch(stretch, night) }

  (first, cycle) = (@first_night.day_number(), @nights_on + @nights_off)
  if night < first or night > @last_night.day_number() { return false }
  prove ((night - first) % cycle < @nights_on) == @has_in_stretch((night - first) / cycle, night)
  (night - first) % cycle < @nights_on
}

fn Schedule.has(self, night: Night) -> Bool {
  spec is_in_stretch = any rotation in @rotations {
    any stretch: Int { rotation.has_in_stretch(stretch, night) }
  }

  claim result == (is_in_stretch or any extra in @extra_nights { extra.day_number() == night })

  @rotations.any(rotation => rotation.has(night))
    or @extra_nights.any(extra => extra.day_number() == night)
}

// Returns the scheduled nights that can still be booked, in order.
pub fn Schedule.upcoming_nights(self, tonight: Night) -> List<Night> {
  claim every night: Night {
    result.has(night) == (tonight <= night <= tonight + max_nights_ahead and @has(night))
  }

  // No night is booked, and so billed, twice.
  claim every i in 1..result.size { result[i - 1] < result[i] }

  var nights = List<Night>()
  for night in tonight..tonight + max_nights_ahead + 1 {
    invariant every done: Night { nights.has(done) == (tonight <= done < night and @has(done)) }

    if @has(night) { nights.push(night) }
  }

  nights
}

pub type Refusal = ends_before_start | rotations_overlap | too_far_ahead | extra_night_is_past

// Whether some date is within both rotations, be it a night on or a night off.
spec fn Rotation.overlaps(self, other: Rotation) -> Bool {
  max(@first_night.day_number(), other.first_night.day_number())
    <= min(@last_night.day_number(), other.last_night.day_number())
}

spec fn any_overlap(rotations: [Rotation]) -> Bool {
  any i, one in rotations {
    any j, other in rotations { i != j and one.overlaps(other) }
  }
}

// Whether this is a true reason not to let the schedule replace the `saved` one. The limit is
// NOTES.md's, and is written out so that a slip in `max_nights_ahead` would show.
spec fn Schedule.deserves(self, refusal: Refusal, saved: Schedule, tonight: Night) -> Bool {
  match refusal {
    :ends_before_start => any rotation in @rotations {
      rotation.last_night.day_number() < rotation.first_night.day_number()
    }
    :rotations_overlap => any_overlap(@rotations)
    :too_far_ahead => (any rotation in @rotations {
      rotation.last_night.day_number() > tonight + 731
    }) or any extra in @extra_nights { extra.day_number() > tonight + 731 }
    :extra_night_is_past => any extra in @extra_nights {
      extra.day_number() < tonight and every entered in saved.extra_nights { entered != extra }
    }
  }
}

// Says why this can't replace the `saved` schedule, if it can't.
pub fn Schedule.refusal(self, saved: Schedule, tonight: Night) -> Refusal? {
  // It's refused just when there's a reason to, and the reason that's given is true.
  claim match result {
    some(refusal) => @deserves(refusal, saved, tonight)
    none => every refusal: Refusal { not @deserves(refusal, saved, tonight) }
  }

  // A schedule that's accepted has no night too far ahead to be booked.
  claim if result is none {
    every night: Night {
      if @has(night) { night <= tonight + max_nights_ahead }
    }
  }

  last = tonight + max_nights_ahead
  if @rotations.any(rotation => rotation.last_night < rotation.first_night) {
    return :ends_before_start
  }

  if @rotations.any(rotation => rotation.last_night.day_number() > last)
      or @extra_nights.any(extra => extra.day_number() > last) {
    return :too_far_ahead
  }

  // This usually means that the old rotation wasn't ended, and both would be billed.
  if @has_overlapping_rotations() { return :rotations_overlap }

  // One that was entered in time may be sent again, along with the rest of the schedule.
  if @extra_nights.any(
    extra => extra.day_number() < tonight and not saved.extra_nights.has(extra)
  ) {
    return :extra_night_is_past
  }

  none
}

fn Schedule.has_overlapping_rotations(self) -> Bool {
  proved require every rotation in @rotations { rotation.first_night <= rotation.last_night }
  claim result == any_overlap(@rotations)

  in_order = @rotations.sorted_by(rotation => rotation.first_night)
  for i in 1..in_order.size {
    if in_order[i].first_night <= in_order[i - 1].last_night { return true }
  }

  false
}
