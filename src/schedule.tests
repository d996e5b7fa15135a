// Day 0 is 1 January 1970, so these tests can give dates as small numbers.
fn rotation(first: Night, last: Night, nights_on: NightsOn, nights_off: NightsOff) -> Rotation {
  Rotation {
    first_night: Date.from_day_number(first),
    last_night: Date.from_day_number(last),
    nights_on,
    nights_off,
  }
}

fn schedule(rotations: [Rotation], extra: [Night] = []) -> Schedule {
  Schedule {
    rotations: copy rotations,
    extra_nights: extra.map(night => Date.from_day_number(night)),
  }
}

test "a rotation repeats, and its last stretch is cut short" {
  expect schedule([rotation(10, 21, 3, 2)]).upcoming_nights(0) == [10, 11, 12, 15, 16, 17, 20, 21]
  expect schedule([rotation(10, 13, 1, 0)]).upcoming_nights(0) == [10, 11, 12, 13]
}

test "a rotation that began in the past keeps its rhythm" {
  expect schedule([rotation(-4, 12, 3, 2)]).upcoming_nights(2) == [2, 3, 6, 7, 8, 11, 12]
}

test "extra nights may be in any order, and a night counts once" {
  expect schedule([rotation(5, 6, 2, 2)], [9, 6, 1, 9]).upcoming_nights(0) == [1, 5, 6, 9]
}

fn refusal_on_night_10(new: Schedule) -> Refusal? { new.refusal(schedule([], [3]), 10) }

test refusal_on_night_10 {
  schedule([])                              => none
  schedule([rotation(5, 4, 1, 1)])          => :ends_before_start
  schedule([rotation(21, 30, 1, 1), rotation(0, 20, 1, 1)]) => none
  schedule([rotation(20, 30, 1, 1), rotation(0, 20, 1, 1)]) => :rotations_overlap
  schedule([rotation(0, 741, 1, 1)], [741]) => none
  schedule([rotation(0, 742, 1, 1)])        => :too_far_ahead
  schedule([], [742])                       => :too_far_ahead
  schedule([], [3, 10])                     => none
  schedule([], [9])                         => :extra_night_is_past
}
