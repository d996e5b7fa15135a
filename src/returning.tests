import random
import ./calendar { Cleaning }

// Everyone's nights, in three rooms.
data Camp { calendars: List<Calendar>, at_home: List<Displaced>, displaced: List<Displaced> }

fn draw_camp(edit rng: random.Rng, cleanings: [Cleaning]) -> Camp {
  var camp = Camp {
    calendars: List.filled_by(3, room => Calendar(room, cleanings[room])),
    at_home: [],
    displaced: [],
  }

  var booked = Set<(WorkerId, Night)>()
  while camp.displaced.size < 7 {
    (worker_id, night, room) = (rng.below(5), rng.below(8), rng.below(3))
    if not booked.add((worker_id, night)) { continue }

    worker = Sleeper {
      worker_id,
      check_in_hour: 12 + rng.below(12),
      check_out_hour: 4 + rng.below(14),
    }

    room_id: RoomId? = if camp.calendars[room].book(worker, night) { room } else { none }
    booking = Displaced { id: booked.size, worker, night, regular_room_id: worker_id % 3, room_id }

    if room_id == worker_id % 3 { camp.at_home.push(booking) } else { camp.displaced.push(booking) }
  }

  camp
}

// Whether different workers are a cleaning apart in every room, once these have gone back.
fn Camp.has_space_for(self, group: [Displaced]) -> Bool {
  everyone = @at_home + @displaced.map(booking => {
    if group.has(booking) {
      Displaced { ..booking, room_id: booking.regular_room_id }
    } else {
      booking
    }
  })

  everyone.all(one => everyone.all(other => {
    room = one.room_id else return true
    other.room_id != room
      or other.worker.worker_id == one.worker.worker_id
      or other.night < one.night
      or match @calendars[room].cleaning {
        :nights(count) => other.night - one.night > count
        :hours(count) => other.night - one.night > 1
          or other.night - one.night == 1
            and other.worker.check_in_hour >= one.worker.check_out_hour + count
      }
  }))
}

// Every group of the bookings. Those that have the first come first, and so on.
fn groups_of(bookings: [Displaced]) -> List<List<Displaced>> {
  if bookings.is_empty() { return [[]] }
  rest = groups_of(bookings[1..])
  rest.map(group => [bookings[0]] + group) + rest
}

test "of all the groups that could go back, the one with the earliest bookings does" (seed: u64) {
  var rng = random.new(seed)
  cleanings: List<Cleaning> =
    each([:nights(1), :nights(1), :nights(2)], [:hours(4), :hours(10), :nights(1)])
  camp = draw_camp(edit rng, cleanings)
  best = groups_of(camp.displaced).first_where(group => camp.has_space_for(group))
    else panic("everyone can stay where they are")
  expect choose(camp.calendars, camp.displaced).sorted_by(booking => booking.id) == best
}
