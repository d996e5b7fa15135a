import random
import ./calendar { Cleaning }

const guest = Sleeper { worker_id: 1, check_in_hour: 18, check_out_hour: 8 }
const regular = Sleeper { ..guest, worker_id: 2 }

// Each room is drawn with a character for each night from 0: `g` for the guest and `r` for its
// regular. The result has the number of the room for each of `nights`, or `?`.
fn lent(rooms: [Str], nights: [Night]) -> Text {
  var calendars = List<Calendar>()
  for room_id, chart in rooms {
    var calendar = Calendar(room_id, :nights(1))
    for night, mark in chart.bytes {
      if mark != '.' {
        expect calendar.book(if mark == 'g' { guest } else { regular }, night)
      }
    }

    calendars.push(calendar)
  }

  var loans = Loans()
  lend(edit calendars, edit loans, guest, nights, Set.of(nights))
    .map(room => room.map(id => "{id}") else "?")
    .join("")
}

test "one room for a whole stay is chosen over one that's free for part of it" {
  expect lent(["....r", ".......r", ""], [1, 2, 3, 4]) == "1111"
}

test "a stay is split only if no room is free for all of it" {
  expect lent(["....r", "r"], [1, 2, 3, 4]) == "0011"
}

test "each stay is given a room by itself" {
  expect lent([".......r", "r"], [1, 2, 5, 6]) == "0011"
}

test "a guest who stays longer keeps the same room" { expect lent(["", "gg"], [2, 3]) == "11" }

test "a night goes without if each room is taken or being cleaned" {
  expect lent(["..r", "...r"], [1, 2, 3, 4]) == "1??0"
  expect lent([], [1]) == "?"
}

fn draw_sleeper(edit rng: random.Rng) -> Sleeper {
  Sleeper {
    worker_id: rng.below(4),
    check_in_hour: 12 + rng.below(12),
    check_out_hour: 4 + rng.below(14),
  }
}

test "vacancies have a room just when one is free, even after more nights are booked" (seed: u64) {
  var rng = random.new(seed)
  cleanings: List<Cleaning> = [:nights(1), :nights(2), :hours(4), :hours(12)]
  var calendars = List.filled_by(4, at => Calendar(at, cleanings[at]))
  nights: List<Night> = [0, 1, 2, 3, 4, 5, 6, 7]
  for _ in 0..rng.below(30) {
    _ = calendars[rng.below(4)].book(draw_sleeper(edit rng), rng.below(8))
  }

  vacancies = Vacancies(calendars, Set.of([1, 2, 3]), nights)
  for _ in 0..30 {
    (worker, night) = (draw_sleeper(edit rng), rng.below(8))
    is_free = calendars[1..].any(calendar => calendar.is_free_for(worker, night))
    expect vacancies.has_room_for(calendars, worker, night) == is_free
    if calendars[1..].any(calendar => calendar.sleepers.get(night) is none) {
      expect vacancies.nights.has(night)
    }

    _ = calendars[rng.below(4)].book(worker, night)
  }
}
