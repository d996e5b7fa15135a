import tasks
import ./planner

const ann = Sleeper { worker_id: 1, check_in_hour: 18, check_out_hour: 8 }
const bo = Sleeper { ..ann, worker_id: 2 }

test "a room is closed to others on a worker's night, and for its cleaning nights on each side" {
  cleaning_nights: CleaningNights = each(1, 2, 7)
  var calendar = Calendar(1, :nights(cleaning_nights))
  expect calendar.book(ann, 20)

  for night in 20 - cleaning_nights..=20 + cleaning_nights { expect not calendar.book(bo, night) }
  expect calendar.book(bo, 19 - cleaning_nights) and calendar.book(bo, 21 + cleaning_nights)
}

test "a worker needs no cleaning between nights of their own" {
  var calendar = Calendar(1, each(Cleaning.nights(3), Cleaning.hours(12)))
  expect calendar.book(ann, 5) and calendar.book(ann, 6) and calendar.book(ann, 8)
}

test "with cleaning hours, the next night is free just when the hours leave time" {
  var calendar = Calendar(1, :hours(5))
  expect calendar.book(ann, 20) and not calendar.book(bo, 20)
  expect not calendar.book(Sleeper { ..bo, check_in_hour: 12 }, 21)
  expect calendar.book(Sleeper { ..bo, check_in_hour: 13 }, 21)
  expect not calendar.book(Sleeper { ..bo, check_out_hour: 14 }, 19)
  expect calendar.book(Sleeper { ..bo, check_out_hour: 13 }, 19)
}

test "an empty night is enough for the longest cleaning hours" {
  var calendar = Calendar(1, :hours(12))
  expect calendar.book(Sleeper { ..ann, check_out_hour: 17 }, 20)
  expect calendar.book(Sleeper { ..bo, check_in_hour: 12 }, 22)
}

test "settled nights may be too near each other, and a new night is judged against both" {
  var calendar = Calendar(1, :nights(2), Map.of_pairs([(Night(1), ann), (Night(2), bo)]))
  expect not calendar.book(bo, 3) and not calendar.book(ann, 4) and calendar.book(bo, 4)
}

// A search for temporary rooms has every room's calendar. This has a twentieth of the largest camp.
test "the calendars of a full camp take at most a quarter of a request's memory" {
  stay = each(1, 14, 730)
  limit = planner.route_limits.memory else panic("the routes have one")
  booked = tasks.isolated(limits: tasks.Limits { memory: limit / 20 / 4 }, () => {
    var calendars = List.filled_by(1000, room_id => Calendar(room_id, :hours(4)))
    var count = 0
    for edit calendar in calendars {
      for worker in [ann, bo] {
        for night in 0..730 {
          if night / stay % 2 == worker.worker_id % 2 and calendar.book(worker, night) {
            count += 1
          }
        }
      }
    }

    count
  })

  expect booked == 730_000
}
