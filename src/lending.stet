// Chooses temporary rooms.
import ./calendar { Calendar, RoomId, Sleeper, WorkerId }
import ./schedule { Night }

// The rooms that one change has lent so far.
pub type Loans = Map<(WorkerId, Night), RoomId>

// Whether `rooms`, which goes with `nights`, gives this room for this night.
spec fn is_lent(room_id: RoomId, night: Night, nights: [Night], rooms: [RoomId?]) -> Bool {
  any at, lent in rooms { lent == some(room_id) and nights.get(at) == some(night) }
}

// Books a room for each of the worker's nights, and returns it, or none where no room is free.
// `awaited` has those nights, and any others that the worker is waiting for.
pub fn lend(
  edit calendars: [Calendar],
  edit loans: Loans,
  worker: Sleeper,
  nights: [Night],
  awaited: Set<Night>,
) -> List<RoomId?> {
  claim result.size == nights.size

  // Nobody is put out of a room to make space.
  claim every i, calendar in calendars { calendar.keeps_everyone_in((old calendars)[i]) }

  // Each room that's returned is booked in its calendar, so it's a cleaning away from anyone else.
  claim every at, lent in result {
    if lent is some(room_id) {
      any calendar in calendars {
        calendar.room_id == room_id and calendar.sleepers.get(nights[at]) == some(worker)
      }
    }
  }

  // Nothing else is booked, so a room that isn't returned stays free for whoever is waiting next.
  claim every i, calendar in calendars {
    every taken: Night {
      if calendar.sleepers.get(taken) is some(sleeper) {
        (old calendars)[i].sleepers.get(taken) == some(sleeper)
          or sleeper == worker and is_lent(calendar.room_id, taken, nights, result)
      }
    }
  }

  // A night goes without only if every room was taken.
  claim every at, lent in result {
    if lent is none {
      every calendar in old calendars { calendar.blocks(worker, nights[at]) }
    }
  }

  var rooms = List<RoomId?>(), chosen: Size? = none
  for night in nights {
    can_stay = chosen is some(i) and calendars[i].can_stay_on(worker, night)
    if not can_stay { chosen = best_room(calendars, loans, worker, night, awaited) }

    if chosen is some(i) {
      _ = calendars[i].book(worker, night)
      loans[(worker.worker_id, night)] = calendars[i].room_id
      rooms.push(calendars[i].room_id)
    } else {
      rooms.push(none)
    }
  }

  rooms
}

// Returns the position of the room to give the worker for this night. To save them from moving,
// that's last night's room, or else the one that they can stay in the longest. A tie goes to the
// one that's listed first.
fn best_room(
  calendars: [Calendar],
  loans: Loans,
  worker: Sleeper,
  night: Night,
  awaited: Set<Night>,
) -> Size? {
  claim match result {
    some(i) => i < calendars.size and not calendars[i].blocks(worker, night)
    none => every calendar in calendars { calendar.blocks(worker, night) }
  }

  var best: Size? = none, longest = 0
  for i, calendar in calendars {
    if not calendar.is_free_for(worker, night) { continue }
    if calendar.can_stay_on(worker, night) { return i }
    stay = longest_stay(calendar, loans, worker, night, awaited)
    if best is none or stay > longest { (best, longest) = (i, stay) }
  }

  best
}

// Counts the nights in a row, on both sides of this one, that the worker needs the room for and
// could have it. A night that has just been lent a room only counts for that one.
fn longest_stay(
  calendar: Calendar,
  loans: Loans,
  worker: Sleeper,
  night: Night,
  awaited: Set<Night>,
) -> Int {
  var count = 1
  for step in [-1, 1] {
    var next = night
    loop {
      next = Night.of(next + step) else break
      is_theirs = match loans.get((worker.worker_id, next)) {
        some(room_id) => room_id == calendar.room_id
        none => awaited.has(next) and calendar.is_free_for(worker, next)
      }

      if not is_theirs { break }
      count += 1
    }
  }

  count
}

// Where a free room may be. In a full camp, it would take too long to try every room for everyone
// who's waiting. It stays true as more nights are booked.
pub type Vacancies {
  pub readonly nights: Set<Night> = Set(),  // Those on which any of the rooms is empty.

  // By position among the calendars. A worker needs no cleaning beside their own nights, so they
  // may fit a room of theirs that nobody else does.
  for_strangers: Map<Night, List<Size>> = Map(),
  by_sleeper: Map<WorkerId, Set<Size>> = Map(),
}

// Nobody has this id, and no hours leave more time for cleaning.
const briefest_stranger = Sleeper { worker_id: -1, check_in_hour: 23, check_out_hour: 4 }

// Looks at just these rooms, on these nights.
pub fn Vacancies.new(calendars: [Calendar], room_ids: Set<RoomId>, nights: [Night]) -> Vacancies {
  var found = Vacancies {}
  for at, calendar in calendars {
    if not room_ids.has(calendar.room_id) { continue }
    for sleeper in calendar.sleepers.everyone {
      found.by_sleeper.get_or_insert(sleeper.worker_id, Set()).add(at)
    }

    for night in nights {
      if calendar.sleepers.get(night) is not none { continue }
      found.nights.add(night)
      if calendar.is_free_for(briefest_stranger, night) {
        found.for_strangers.get_or_insert(night, []).push(at)
      }
    }
  }

  found
}

pub fn Vacancies.has_room_for(self, calendars: [Calendar], worker: Sleeper, night: Night) -> Bool {
  @for_strangers.get(night) is some(open)
      and open.any(at => calendars[at].is_free_for(worker, night))
    or @by_sleeper.get(worker.worker_id) is some(own)
      and own.any(at => calendars[at].is_free_for(worker, night))
}
