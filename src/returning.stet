// Chooses which displaced workers go back to their regular rooms.
//
// A guest who's in the way may be going back too, and two workers may each be in the other's room.
// So a booking goes back together with all those that it's waiting for, or not at all.
import sql { Row }
import ./calendar { Calendar, RoomId, Sleeper, WorkerId }
import ./schedule { Night }

// An open night that a worker is to spend in a temporary room, or in none.
pub data Displaced {
  id: Int,
  worker: Sleeper,
  night: Night,
  regular_room_id: RoomId,
  room_id: RoomId?,
}

pub Displaced is Row

// Returns the bookings that go back. Where two want the same room, the one that's listed first is
// tried first. `calendars` has their regular rooms, and anyone there who isn't listed stays.
pub fn choose(calendars: [Calendar], displaced: [Displaced]) -> List<Displaced> {
  var queue = Queue(calendars, displaced)
  var arrivals = Map.of(calendars, room => (room.room_id, Calendar(room.room_id, room.cleaning)))
  var chosen = List<Displaced>()
  for first in 0..displaced.size {
    if queue.is_decided[first] { continue }

    group = queue.group_of(first)
    bookings = group.map(at => displaced[at])
    if book_all(edit arrivals, bookings) {
      for at in group { queue.is_decided[at] = true }
      chosen.extend(bookings)
    } else {
      queue.rule_out(first)
    }
  }

  chosen
}

// Books each one's regular room, or none of them if any is too near another arrival.
fn book_all(edit arrivals: Map<RoomId, Calendar>, bookings: [Displaced]) -> Bool {
  var trial = Map<RoomId, Calendar>()
  for booking in bookings {
    edit room = trial.get_or_insert_by(booking.regular_room_id, () => {
      copy (arrivals.get(booking.regular_room_id) else panic("each regular room has a calendar"))
    })

    if not room.book(booking.worker, booking.night) { return false }
  }

  for room_id, room in trial { arrivals[room_id] = room }
  true
}

// Who is waiting for whom, by position among the displaced bookings. One that's undecided never
// waits for one that has been ruled out.
type Queue { waits_for: List<List<Size>>, holds_up: List<List<Size>>, is_decided: List<Bool> }

fn Queue.new(calendars: [Calendar], displaced: [Displaced]) -> Queue {
  rooms = Map.of_pairs(List.filled_by(calendars.size, at => (calendars[at].room_id, at)))
  var positions = Map<(WorkerId, Night), Size>()
  for at, booking in displaced {
    if booking.room_id is not none { positions[(booking.worker.worker_id, booking.night)] = at }
  }

  var queue = Queue {
    waits_for: List.filled(displaced.size, []),
    holds_up: List.filled(displaced.size, []),
    is_decided: List.filled(displaced.size, false),
  }

  var blocked = List<Size>()
  for at, booking in displaced {
    room = rooms.get(booking.regular_room_id) else panic("each regular room has a calendar")
    for sleeper in calendars[room].in_the_way(booking.worker, booking.night) {
      if positions.get(sleeper) is some(guest) {
        queue.waits_for[at].push(guest)
        queue.holds_up[guest].push(at)
      } else {
        blocked.push(at)
      }
    }
  }

  for at in blocked { queue.rule_out(at) }
  queue
}

// This booking, and the undecided ones that it's waiting for, directly or through others.
fn Queue.group_of(self, first: Size) -> List<Size> {
  var group = Set<Size>(), pending: List<Size> = [first]
  while pending.pop() is some(at) {
    if not @is_decided[at] and group.add(at) { pending.extend(@waits_for[at]) }
  }

  group.keys()
}

// This booking stays where it is, and so do all those that are waiting for it.
fn Queue.rule_out(edit self, first: Size) {
  var pending: List<Size> = [first]
  while pending.pop() is some(at) {
    if @is_decided[at] { continue }
    @is_decided[at] = true
    pending.extend(@holds_up[at])
  }
}
