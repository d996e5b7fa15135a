const guest = Sleeper { worker_id: 1, check_in_hour: 18, check_out_hour: 8 }
const regular = Sleeper { ..guest, worker_id: 2 }

// Each room is drawn with a character for each night from 0: `g` for the guest and `r` for its
// regular. The result has the number of the room for each of `nights`, or `?`.
fn lent(rooms: [Str], nights: [Night]) -> Text {
  var calendars = List<Calendar>()
  for room_id, chart in rooms {
    var calendar = Calendar(room_id, :nights(1))
    for night, mark in chart.bytes {
      if mark != '.' {
        expect calendar.book(if mark == 'g' { guest } else { regular }, night)
      }
    }

    calendars.push(calendar)
  }

  var loans = Loans()
  lend(edit calendars, edit loans, guest, nights, Set.of(nights))
    .map(room => room.map(id => "{id}") else "?")
    .join("")
}

test "one room for a whole stay is chosen over one that's free for part of it" {
  expect lent(["....r", ".......r", ""], [1, 2, 3, 4]) == "1111"
}

test "a stay is split only if no room is free for all of it" {
  expect lent(["....r", "r"], [1, 2, 3, 4]) == "0011"
}

test "each stay is given a room by itself" {
  expect lent([".......r", "r"], [1, 2, 5, 6]) == "0011"
}

test "a guest who stays longer keeps the same room" { expect lent(["", "gg"], [2, 3]) == "11" }

test "a night goes without if each room is taken or being cleaned" {
  expect lent(["..r", "...r"], [1, 2, 3, 4]) == "1??0"
  expect lent([], [1]) == "?"
}
