// Every change to bookings is made here. calendar.stet decides who may have a room, and this loads
// the calendars and saves what was decided.
import sql { Row }
import time { Date }
import server/db { Tx }
import ./access { Bookings, Room, Turn }
import ./calendar { Calendar, RoomId, WorkerId }
import ./schedule { Night }

// The worker whose bookings are being changed.
pub data Subject is Row { id: WorkerId, employer_id: Int, regular_room_id: RoomId? }

// Makes `wanted` the worker's nights from tonight on. Those that were already booked stay as they
// are, and the new ones get whatever everyone else has left.
pub fn reschedule(edit tx: Tx, turn: Turn, worker: Subject, wanted: [Night]) {
  upcoming = upcoming_bookings(turn, worker)
  tx.execute("delete from {upcoming} where night <> all({dates(wanted)}::date[])")

  kept = Set.of(tx.all<Night>("select {night_number} from {upcoming}"))
  book_nights(edit tx, turn, worker, wanted.filter(night => not kept.has(night)))
}

// Books all of the worker's upcoming nights again, once their regular room has changed.
pub fn rehouse(edit tx: Tx, turn: Turn, worker: Subject) {
  upcoming = upcoming_bookings(turn, worker)
  nights = tx.all<Night>("select {night_number} from {upcoming} order by night")
  tx.execute("delete from {upcoming}")
  book_nights(edit tx, turn, worker, nights)
}

fn book_nights(edit tx: Tx, turn: Turn, worker: Subject, nights: [Night]) {
  var unplaced = copy nights
  if worker.regular_room_id is some(room_id) {
    var calendar = load_calendar(edit tx, turn, room_id, nights)
    var placed = List<Night>()
    for night in nights {
      if calendar.book(worker.id, night) { placed.push(night) }
    }

    insert_bookings(edit tx, turn, worker, placed, room_id)
    unplaced.retain(night => not placed.has(night))
  }

  insert_bookings(edit tx, turn, worker, unplaced, none)
}

// ## Loading and saving

// A booking's night, as a Night.
const night_number: Sql = "(night - date '1970-01-01')"

fn dates(nights: [Night]) -> List<Date> { nights.map(night => Date.from_day_number(night)) }

fn upcoming_bookings(turn: Turn, worker: Subject) -> sql.Writable<Bookings, sql.Everyone> {
  access.bookings_for_planner(turn).where(
    "employer_id = {worker.employer_id} and worker_id = {worker.id} and night >= {turn.tonight}"
  )
}

data NewBooking is Row {
  employer_id: Int,
  worker_id: WorkerId,
  night: Date,
  regular_room_id: RoomId?,
  room_id: RoomId?,
}

fn insert_bookings(edit tx: Tx, turn: Turn, worker: Subject, nights: [Night], room_id: RoomId?) {
  _ = tx.insert_all(
    access.bookings_for_planner(turn),
    dates(nights).map(night => NewBooking {
      employer_id: worker.employer_id,
      worker_id: worker.id,
      night,
      regular_room_id: worker.regular_room_id,
      room_id,
    }),
  )
}

// The two lists are in the same order.
data Sleepers is Row { room_id: RoomId?, nights: List<Night>, workers: List<WorkerId> }

// Each calendar has just the bookings that could block one of `nights`, so book no others in it.
fn load_calendars(edit tx: Tx, turn: Turn, rooms: [Room], nights: [Night]) -> List<Calendar> {
  reach = rooms.map(room => room.cleaning_nights).max() else return []
  var nearby = Set<Night>()
  for night in nights {
    for near in night - reach..=night + reach { nearby.add(near) }
  }

  var calendars =
    Map.of(rooms, room => (room.id.value, Calendar(room.id.value, room.cleaning_nights)))
  found = tx.all<Sleepers>("""
    select room_id, array_agg({night_number}) as nights, array_agg(worker_id) as workers
    from {access.bookings_for_planner(turn)}
    where room_id = any({calendars.keys()}) and night = any({dates(nearby.keys())}::date[])
    group by room_id
    """)
  for sleepers in found {
    edit calendar = calendars.get(sleepers.room_id else panic("only rooms were asked for"))
      else panic("only these rooms were asked for")
    for i, night in sleepers.nights {
      if not calendar.book(sleepers.workers[i], night) { panic("the database keeps workers apart") }
    }
  }

  calendars.values()
}

fn load_calendar(edit tx: Tx, turn: Turn, room_id: RoomId, nights: [Night]) -> Calendar {
  room = tx.find<Room>(access.rooms(), room_id) else panic("a room is never deleted")
  load_calendars(edit tx, turn, [room], nights)[0]
}
