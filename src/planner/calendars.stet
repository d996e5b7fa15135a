// Loads rooms, and builds their calendars from their bookings.
part of planner

fn load_rooms(edit tx: Tx, ids: [RoomId]) -> List<Room> {
  tx.all<Room>("select * from {access.rooms()} where id = any({ids}) order by id")
}

// In the order that breaks a tie between them: those that are nobody's regular room, and then the
// rest, each as they were added.
fn load_rooms_to_lend(edit tx: Tx, turn: Turn, rooms: sql.Rows<Room>) -> List<Room> {
  tx.all<Room>("""
    select * from {rooms}
    order by exists (
      select 1 from {access.regular_rooms_for_planner(turn)} regular
      where regular.room_id = room.id), id
    """)
}

fn load_calendar(edit tx: Tx, turn: Turn, room_id: RoomId, nights: [Night]) -> Calendar {
  room = tx.find<Room>(access.rooms(), room_id) else panic("a regular room is never withdrawn")
  load_calendars(edit tx, turn, [room], nights)[0]
}

// Each calendar is only sure to have the bookings that could block one of `nights`, so book no
// others in it. They're in the order of `rooms`.
fn load_calendars(edit tx: Tx, turn: Turn, rooms: [Room], nights: [Night]) -> List<Calendar> {
  reach = rooms.map(room => room.cleaning().reach()).max() else return []
  spans = spans_around(nights, reach)
  nights_per_room = spans.sum(span => span.1 - span.0 + 1)
  var calendars = List<Calendar>()
  for page in rooms.chunks(page_size / max(nights_per_room, 1)) {
    // The `offset` makes Postgres read one run of one room's nights at a time.
    found = tx.all<NightsInRoom>("""
      select room.id as room_id, sleeper.* from unnest({page.map(room => room.id.value)}::bigint[]) room (id),
        lateral (
          select {sleeper_columns}, array_agg({night_number}) as nights
          from unnest(
              {dates(spans.map(span => span.0))}::date[], {dates(spans.map(span => span.1))}::date[])
              span (first_night, last_night),
            lateral (
              select night, {sleeper_columns} from {access.bookings_for_planner(turn)}
              where room_id = room.id and night between span.first_night and span.last_night
              offset 0) booking
          group by {sleeper_columns}) sleeper
      """)
    calendars.append(make_calendars(turn, page, found))
  }

  calendars
}

// The first and last nights of each run of those within `reach` of `nights`. Runs that are under
// two weeks apart are joined, since it's quicker to read on than to look up the next.
fn spans_around(nights: [Night], reach: Int) -> List<(Night, Night)> {
  var spans = List<(Night, Night)>()
  for night in nights.sorted() {
    if edit spans.last() is some(span) and night - reach - span.1 < 14 {
      span.1 = night + reach
    } else {
      spans.push((night - reach, night + reach))
    }
  }

  spans
}

// The nights that one worker has in one room, with the same hours.
data NightsInRoom is Row { room_id: RoomId?, worker: Sleeper, nights: List<Night> }

fn make_calendars(turn: Turn, rooms: [Room], found: [NightsInRoom]) -> List<Calendar> {
  // Past and closed nights go in first, as they are, since they aren't judged against each other.
  var settled = Map<RoomId?, Map<Night, Sleeper>>()
  for held in found {
    for night in held.nights {
      if camp.is_settled(turn.now, night, held.worker.check_in_hour) {
        settled.get_or_insert(held.room_id, Map())[night] = held.worker
      }
    }
  }

  var calendars = Map<RoomId, Calendar>()
  for room in rooms {
    id = room.id.value
    calendars[id] = Calendar(id, room.cleaning(), settled.swap_remove(id) else Map())
  }

  for held in found {
    edit calendar = calendars.get(held.room_id else panic("only rooms were asked for"))
      else panic("only these rooms were asked for")
    for night in held.nights {
      if not camp.is_settled(turn.now, night, held.worker.check_in_hour)
          and not calendar.book(held.worker, night) {
        panic("the database keeps workers apart")
      }
    }
  }

  calendars.values()
}
