// Chooses temporary rooms.
import ./calendar { Calendar, RoomId, Sleeper }
import ./schedule { Night }

// Whether `rooms`, which goes with `nights`, gives this room for this night.
spec fn is_lent(room_id: RoomId, night: Night, nights: [Night], rooms: [RoomId?]) -> Bool {
  any at, lent in rooms { lent == some(room_id) and nights.get(at) == some(night) }
}

// Books a room for each of the worker's nights, and returns it, or none where no room is free.
pub fn lend(edit calendars: [Calendar], worker: Sleeper, nights: [Night]) -> List<RoomId?> {
  claim result.size == nights.size

  // Nobody is put out of a room to make space.
  claim every i, calendar in calendars { calendar.keeps_everyone_in((old calendars)[i]) }

  // Each room that's returned is booked in its calendar, so it's a cleaning away from anyone else.
  claim every at, lent in result {
    if lent is some(room_id) {
      any calendar in calendars {
        calendar.room_id == room_id and calendar.sleepers.get(nights[at]) == some(worker)
      }
    }
  }

  // Nothing else is booked, so a room that isn't returned stays free for whoever is waiting next.
  claim every i, calendar in calendars {
    every taken, sleeper in calendar.sleepers {
      (old calendars)[i].sleepers.get(taken) == some(sleeper)
        or sleeper == worker and is_lent(calendar.room_id, taken, nights, result)
    }
  }

  // A night goes without only if every room was taken.
  claim every at, lent in result {
    if lent is none {
      every calendar in old calendars { calendar.blocks(worker, nights[at]) }
    }
  }

  var rooms = List<RoomId?>(), chosen: Size? = none
  for at, night in nights {
    can_stay = chosen is some(i) and calendars[i].can_stay_on(worker, night)
    if not can_stay { chosen = best_room(calendars, worker, nights[at..]) }

    if chosen is some(i) {
      _ = calendars[i].book(worker, night)
      rooms.push(calendars[i].room_id)
    } else {
      rooms.push(none)
    }
  }

  rooms
}

// Returns the position of the room to give the worker for the first of `nights`. To save them from
// moving, that's last night's room, or else the one that they can stay in the longest. A tie goes
// to the one that's listed first.
fn best_room(calendars: [Calendar], worker: Sleeper, nights: [Night]) -> Size? {
  require not nights.is_empty()
  claim match result {
    some(i) => i < calendars.size and not calendars[i].blocks(worker, nights[0])
    none => every calendar in calendars { calendar.blocks(worker, nights[0]) }
  }

  var best: Size? = none, longest = 0
  for i, calendar in calendars {
    invariant longest >= 0 and (best is none) == (longest == 0)

    if calendar.can_stay_on(worker, nights[0]) { return i }
    stay = longest_stay(calendar, worker, nights)
    if stay > longest { (best, longest) = (i, stay) }
  }

  best
}

// Counts how many of `nights` the worker could have this room for, until their first night away.
fn longest_stay(calendar: Calendar, worker: Sleeper, nights: [Night]) -> Size {
  claim if not nights.is_empty() { (result == 0) == calendar.blocks(worker, nights[0]) }

  for at, night in nights {
    if night != nights[0] + at or not calendar.is_free_for(worker, night) { return at }
  }

  nights.size
}
