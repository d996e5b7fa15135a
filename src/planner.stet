// Every change to bookings is made here. calendar.stet, lending.stet and returning.stet decide who
// has a room, and this loads the calendars and saves what was decided.
import json
import sql { Row }
import time { Date }
import server/db { Tx }
import server/http
import ./access { Bookings, Turn }
import ./calendar { Calendar, RoomId, Sleeper, WorkerId }
import ./camp { Room, night_number }
import ./lending { Loans, Vacancies }
import ./returning { Displaced }
import ./schedule { Night, Schedule }

// For the routes that call this module. A search for temporary rooms may load two years of every
// room's calendar. Changes take turns, so only one request uses this much at a time.
pub const route_limits = http.Options { cpu: 10s, memory: 1 << 30 }

// The worker whose bookings are being changed.
pub data Subject is Row {
  id: WorkerId,
  employer_id: Int,
  regular_room_id: RoomId?,
  schedule: json.AsText<Schedule>,
}

// All of a worker's open nights have their schedule's hours.
fn Subject.sleeper(self) -> Sleeper {
  Sleeper {
    worker_id: @id,
    check_in_hour: @schedule.value.check_in_hour,
    check_out_hour: @schedule.value.check_out_hour,
  }
}

// Books the worker's new schedule from tonight on. Nights that were already booked keep their
// rooms, unless new hours don't fit there. A closed night stays, whether it's wanted or not.
pub fn reschedule(edit tx: Tx, turn: Turn, worker: Subject) {
  wanted = worker.schedule.value.upcoming_nights(turn.now.tonight.day_number())
  upcoming = upcoming_bookings(turn, worker)
  open = upcoming.where(camp.is_open(turn.now))
  var freed = release(edit tx, open.where("night <> all({dates(wanted)}::date[])"))

  new = worker.sleeper()
  outdated =
    open.where("check_in_hour <> {new.check_in_hour} or check_out_hour <> {new.check_out_hour}")
  has_new_hours = tx.one<Int>("select id from {outdated} limit 1") is not none
  if has_new_hours { freed += change_hours(edit tx, turn, worker, outdated) }

  booked = Set.of(tx.all<Night>("select {night_number} from {upcoming}"))
  settle(edit tx, turn, freed, worker, wanted.filter(night => not booked.has(night)), has_new_hours)
}

// Books all of the worker's open nights again, once their regular room has changed.
pub fn rehouse(edit tx: Tx, turn: Turn, worker: Subject) {
  open = upcoming_bookings(turn, worker).where(camp.is_open(turn.now))
  nights = tx.all<Night>("select {night_number} from {open} order by night")
  freed = release(edit tx, open)
  settle(edit tx, turn, freed, worker, nights, has_new_hours: false)
}

// Hands out any space that these rooms have, as a change of cleaning may make.
pub fn fill_rooms(edit tx: Tx, turn: Turn, room_ids: [RoomId]) {
  vacated = bring_back_regulars(edit tx, turn, room_ids)
  offer_to_waiting(edit tx, turn, vacated)
}

// Fills every room, if a migration has asked for that and no copy of the server has done it yet.
// One that starts meanwhile waits for the row that this deletes.
pub fn repair_after_upgrade(edit tx: Tx) {
  if tx.execute_and_count("delete from {access.pending_repairs()}") == 0 { return }

  // In a large camp, this may compute for longer between statements than a request ever does.
  tx.execute("set local idle_in_transaction_session_timeout = '5min'")
  turn = access.take_turn(edit tx)
  room_ids = tx.all<RoomId>("select id from {access.rooms()}")
  fill_rooms(edit tx, turn, room_ids)
}

// Hands out the rooms in which nights were `freed`, and books the worker's new `nights`.
//
// The order decides who gets a room that two people want. A room's regulars come before guests, and
// in each of those groups the worker whose schedule changed comes last.
fn settle(
  edit tx: Tx,
  turn: Turn,
  freed: [RoomId],
  worker: Subject,
  nights: [Night],
  has_new_hours: Bool,
) {
  vacated = bring_back_regulars(edit tx, turn, freed)
  if worker.regular_room_id is some(room_id) {
    collisions = book_regular_room(edit tx, turn, worker, room_id, nights)
    waits_with_new_hours = has_new_hours and is_waiting(edit tx, turn, worker)
    changed = Changed { worker_id: worker.id, waits_with_new_hours, collisions }
    loans = lend_to_waiting(edit tx, turn, vacated, changed)
    book_temporary_rooms(edit tx, turn, worker, changed.collisions, loans)
  } else {
    offer_to_waiting(edit tx, turn, vacated)

    // A worker isn't housed until the manager has given them a room.
    insert_bookings(edit tx, turn, worker, nights, _ => none)
  }
}

// ## The worker's new hours

// Gives the worker's `outdated` nights their schedule's hours, and drops any that would then not
// fit its room. Returns the rooms that those nights had, and the one that they may now go back to.
// If tonight's new check-in hour has come, that closes it where it is.
fn change_hours(
  edit tx: Tx,
  turn: Turn,
  worker: Subject,
  outdated: sql.Writable<Bookings, sql.Everyone>,
) -> List<RoomId> {
  new = worker.sleeper()
  misfits = find_misfits(edit tx, turn, outdated.read_only(), new)
  var rooms = Set.of(release(edit tx, outdated.where("id = any({misfits})")))
  kept = tx.execute_all<RoomId?>("""
    update {outdated} set check_in_hour = {new.check_in_hour}, check_out_hour = {new.check_out_hour}
    returning room_id
    """)

  rooms.extend(kept.filter_map(room => room))
  if worker.regular_room_id is some(room_id) { rooms.add(room_id) }
  rooms.keys()
}

// The ids of the bookings that would be too near someone else's, if they had the `new` hours.
fn find_misfits(edit tx: Tx, turn: Turn, bookings: sql.Rows<Bookings>, new: Sleeper) -> List<Int> {
  tx.all<Int>("""
    select booking.id
    from (
        select id, worker_id, night, room_id,
          {new.check_in_hour}::int as check_in_hour, {new.check_out_hour}::int as check_out_hour
        from {bookings}) booking
      join {access.rooms()} on room.id = booking.room_id
    where 0 < (
      select count(*) from {access.bookings_for_planner(turn)} other
      where other.room_id = room.id and {camp.are_too_near})
    """)
}

// ## The worker's new nights

// Returns the nights that it couldn't book.
fn book_regular_room(
  edit tx: Tx,
  turn: Turn,
  worker: Subject,
  room_id: RoomId,
  nights: [Night],
) -> List<Night> {
  var calendar = load_calendar(edit tx, turn, room_id, nights)
  var booked = List<Night>(), collisions = List<Night>()
  for night in nights {
    if calendar.book(worker.sleeper(), night) { booked.push(night) } else { collisions.push(night) }
  }

  insert_bookings(edit tx, turn, worker, booked, _ => room_id)
  collisions
}

fn book_temporary_rooms(
  edit tx: Tx,
  turn: Turn,
  worker: Subject,
  nights: [Night],
  take loans: Loans,
) {
  if nights.is_empty() { return }

  rooms = load_rooms_to_lend(edit tx, turn, access.rooms())
  var calendars = load_calendars(edit tx, turn, rooms, nights)
  lent = lending.lend(edit calendars, edit loans, worker.sleeper(), nights, Set.of(nights))
  insert_bookings(edit tx, turn, worker, nights, at => lent[at])
}

// ## Earlier collisions
// These are taken in the order that they were booked. Each change leaves none that could be mended,
// so only a room that has just been freed can help, unless the worker has new hours.

// Moves workers back to their regular rooms, wherever those are now free or would be once the
// guests there went back too. Returns every room in which a night was freed.
fn bring_back_regulars(edit tx: Tx, turn: Turn, freed: [RoomId]) -> List<RoomId> {
  if freed.is_empty() { return [] }
  blockers = load_blockers(edit tx, turn, freed)
  is_blocker = Set.of(blockers.map(booking => booking.id))
  room_ids = Set.of(freed + blockers.filter_map(booking => booking.room_id)).keys()
  displaced = open_collisions(turn).where("regular_room_id = any({room_ids})")

  // Nobody waits for any of the others, so once one has been passed over, it can be left out.
  var chosen = List<Displaced>(), after = 0
  loop {
    page = load_page(edit tx, displaced, after)
    hopeful = blockers + (chosen + page).filter(booking => not is_blocker.has(booking.id))
    chosen = choose_returning(edit tx, turn, hopeful.sorted_by(booking => booking.id))
    if page.size < page_size { break }
    after = page[page_size - 1].id
  }

  if chosen.is_empty() { return copy freed }
  tx.execute("""
    update {access.bookings_for_planner(turn)} set room_id = regular_room_id
    where id = any({chosen.map(booking => booking.id)})
    """)
  Set.of(freed + chosen.filter_map(booking => booking.room_id)).keys()
}

fn choose_returning(edit tx: Tx, turn: Turn, displaced: [Displaced]) -> List<Displaced> {
  if displaced.is_empty() { return [] }
  rooms = load_rooms(edit tx, Set.of(displaced.map(booking => booking.regular_room_id)).keys())
  nights = Set.of(displaced.map(booking => booking.night)).keys()
  returning.choose(load_calendars(edit tx, turn, rooms, nights), displaced)
}

// Lends these rooms for any collisions that have no room yet.
pub fn offer_to_waiting(edit tx: Tx, turn: Turn, room_ids: [RoomId]) {
  _ = lend_to_waiting(edit tx, turn, room_ids, Changed {})
}

// The worker whose schedule or room has changed, if any, and their new nights that are still to be
// lent a room.
data Changed {
  worker_id: WorkerId? = none,
  waits_with_new_hours: Bool = false,
  collisions: List<Night> = [],
}

// A worker with new hours may now fit any room that's cleaned in hours, so they alone are offered
// those too.
fn lend_to_waiting(edit tx: Tx, turn: Turn, room_ids: [RoomId], changed: Changed) -> Loans {
  var loans = Loans()
  if room_ids.is_empty() { return loans }
  waiting = waiting_bookings(turn)
  wanted = tx.all<Night>("select {night_number} from {waiting} group by night")
  if wanted.is_empty() { return loans }

  with_new_hours = if changed.waits_with_new_hours { changed.worker_id } else { none }
  var offered = access.rooms().where("id = any({room_ids})")
  if changed.waits_with_new_hours {
    offered = access.rooms().where("id = any({room_ids}) or cleaning_hours is not null")
  }

  rooms = load_rooms_to_lend(edit tx, turn, offered)
  var calendars = load_calendars(edit tx, turn, rooms, wanted + changed.collisions)
  var moves = Map<RoomId, List<Int>>(), after = 0
  loop {
    vacancies = Vacancies(calendars, Set.of(room_ids), wanted)
    hopeful = waiting.where(
      "night = any({dates(vacancies.nights.keys())}::date[]) or worker_id = {with_new_hours}"
    )
    page = load_page(edit tx, hopeful, after)
    for chunk in page.chunks_by(booking => booking.worker) {
      worker = chunk[0].worker
      bookings = chunk.filter(booking => {
        worker.worker_id == with_new_hours
          or vacancies.has_room_for(calendars, worker, booking.night)
      })

      if bookings.is_empty() { continue }

      var awaited = load_awaited(edit tx, turn, bookings[0].id)
      if worker.worker_id == changed.worker_id { awaited.extend(changed.collisions) }
      nights = bookings.map(booking => booking.night)
      for at, lent in lending.lend(edit calendars, edit loans, worker, nights, awaited) {
        if lent is some(room_id) { moves.get_or_insert(room_id, []).push(bookings[at].id) }
      }
    }

    if page.size < page_size { break }
    after = page[page_size - 1].id
  }

  for room_id, ids in moves { move_bookings(edit tx, turn, ids, room_id) }
  loans
}

// ## Loading and saving

// Rows take far more memory than calendars do, so a statement reads at most this many nights.
const page_size = 100_000

const sleeper_columns: Sql = "worker_id, check_in_hour, check_out_hour"

fn dates(nights: [Night]) -> List<Date> { nights.map(night => Date.from_day_number(night)) }

fn upcoming_bookings(turn: Turn, worker: Subject) -> sql.Writable<Bookings, sql.Everyone> {
  access.bookings_for_planner(turn).where(
    "employer_id = {worker.employer_id} and worker_id = {worker.id} and night >= {turn.now.tonight}"
  )
}

// Deletes the bookings, and returns the rooms that they had.
fn release(edit tx: Tx, bookings: sql.Writable<Bookings, sql.Everyone>) -> List<RoomId> {
  rooms = tx.execute_all<RoomId?>("delete from {bookings} returning room_id")
  Set.of(rooms.filter_map(room => room)).keys()
}

fn load_rooms(edit tx: Tx, ids: [RoomId]) -> List<Room> {
  tx.all<Room>("select * from {access.rooms()} where id = any({ids}) order by id")
}

// In the order that breaks a tie between them: those that are nobody's regular room, and then the
// rest, each as they were added.
fn load_rooms_to_lend(edit tx: Tx, turn: Turn, rooms: sql.Rows<Room>) -> List<Room> {
  tx.all<Room>("""
    select * from {rooms}
    order by exists (
      select 1 from {access.regular_rooms_for_planner(turn)} regular
      where regular.room_id = room.id), id
    """)
}

fn open_collisions(turn: Turn) -> sql.Rows<Bookings> {
  open = access.bookings_for_planner(turn).read_only().where(camp.is_open(turn.now))
  open.where(camp.is_collision())
}

fn waiting_bookings(turn: Turn) -> sql.Rows<Bookings> {
  open_collisions(turn).where("room_id is null")
}

fn is_waiting(edit tx: Tx, turn: Turn, worker: Subject) -> Bool {
  waiting =
    waiting_bookings(turn).where("employer_id = {worker.employer_id} and worker_id = {worker.id}")
  tx.one<Int>("select id from {waiting} limit 1") is not none
}

// The next of these collisions, in the order that they were booked. There may be millions.
fn load_page(edit tx: Tx, collisions: sql.Rows<Bookings>, after: Int) -> List<Displaced> {
  tx.all<Displaced>("""
    select id, {sleeper_columns}, {night_number} as night, regular_room_id, room_id
    from {collisions} where id > {after} and regular_room_id is not null order by id limit {page_size}
    """)
}

// Every night that this booking's worker is waiting for.
fn load_awaited(edit tx: Tx, turn: Turn, booking_id: Int) -> Set<Night> {
  Set.of(tx.all<Night>("""
    select {night_number} from {waiting_bookings(turn)}
    where (employer_id, worker_id) = (
      select employer_id, worker_id from {access.bookings_for_planner(turn)} where id = {booking_id})
    """))
}

// The guests who are in another displaced worker's way, and might go back now that these rooms have
// a night free. They're the rooms' regulars, then those that their temporary rooms hold up, and so
// on. Only a guest can make way, so it leaves out any who's blocked by another of the room's
// regulars. It leaves out closed nights too, so those guests stay where they are.
fn load_blockers(edit tx: Tx, turn: Turn, freed: [RoomId]) -> List<Displaced> {
  (bookings, displaced) = (access.bookings_for_planner(turn), open_collisions(turn))

  // Postgres misjudges this statement. Left alone, it spends a second compiling it, and then joins
  // whole tables. Each `count` and the `offset` make it look up each booking's neighbors instead.
  tx.execute("set local jit = off")
  tx.all<Displaced>("""
    with recursive hopeful as not materialized (
      select booking.* from {displaced} join {access.rooms()} on room.id = booking.regular_room_id
      where booking.room_id is not null
        and 0 = (
          select count(*) filter (where other.room_id = other.regular_room_id) from {bookings} other
          where other.room_id = room.id and {camp.are_too_near})
        and 0 < (
          select count(*) from {access.rooms()} join {displaced} other on other.regular_room_id = room.id
          where room.id = booking.room_id and {camp.are_too_near})),
    candidate as (
      select * from hopeful where regular_room_id = any({freed})
      union
      select held_up.* from candidate booking join {access.rooms()} on room.id = booking.room_id,
        lateral (
          select * from hopeful other
          where other.regular_room_id = room.id and {camp.are_too_near}
          offset 0) held_up)
    select id, {sleeper_columns}, {night_number} as night, regular_room_id, room_id
    from candidate where regular_room_id is not null order by id
    """)
}

fn move_bookings(edit tx: Tx, turn: Turn, ids: [Int], room_id: RoomId) {
  bookings = access.bookings_for_planner(turn)
  tx.execute("update {bookings} set room_id = {room_id} where id = any({ids})")
}

data NewBooking is Row {
  employer_id: Int,
  worker: Sleeper,
  night: Date,
  regular_room_id: RoomId?,
  room_id: RoomId?,
}

// `room_at` gives the room for each position in `nights`.
fn insert_bookings(
  edit tx: Tx,
  turn: Turn,
  worker: Subject,
  nights: [Night],
  room_at: fn(Size) -> RoomId?,
) {
  bookings = List.filled_by(nights.size, at => NewBooking {
    employer_id: worker.employer_id,
    worker: worker.sleeper(),
    night: Date.from_day_number(nights[at]),
    regular_room_id: worker.regular_room_id,
    room_id: room_at(at),
  })

  _ = tx.insert_all(access.bookings_for_planner(turn), bookings)
}

// The nights that one worker has in one room, with the same hours.
data Sleepers is Row { room_id: RoomId?, worker: Sleeper, nights: List<Night> }

// The first and last nights of each run of those within `reach` of `nights`. Runs that are under
// two weeks apart are joined, since it's quicker to read on than to look up the next.
fn spans_around(nights: [Night], reach: Int) -> List<(Night, Night)> {
  var spans = List<(Night, Night)>()
  for night in nights.sorted() {
    if edit spans.last() is some(span) and night - reach - span.1 < 14 {
      span.1 = night + reach
    } else {
      spans.push((night - reach, night + reach))
    }
  }

  spans
}

// Each calendar is only sure to have the bookings that could block one of `nights`, so book no
// others in it. They're in the order of `rooms`.
fn load_calendars(edit tx: Tx, turn: Turn, rooms: [Room], nights: [Night]) -> List<Calendar> {
  reach = rooms.map(room => room.cleaning().reach()).max() else return []
  spans = spans_around(nights, reach)
  nights_per_room = spans.sum(span => span.1 - span.0 + 1)
  var calendars = List<Calendar>()
  for page in rooms.chunks(page_size / max(nights_per_room, 1)) {
    // The `offset` makes Postgres read one run of one room's nights at a time.
    found = tx.all<Sleepers>("""
      select room.id as room_id, sleeper.* from unnest({page.map(room => room.id.value)}::bigint[]) room (id),
        lateral (
          select {sleeper_columns}, array_agg({night_number}) as nights
          from unnest(
              {dates(spans.map(span => span.0))}::date[], {dates(spans.map(span => span.1))}::date[])
              span (first_night, last_night),
            lateral (
              select night, {sleeper_columns} from {access.bookings_for_planner(turn)}
              where room_id = room.id and night between span.first_night and span.last_night
              offset 0) booking
          group by {sleeper_columns}) sleeper
      """)
    calendars.append(make_calendars(turn, page, found))
  }

  calendars
}

fn make_calendars(turn: Turn, rooms: [Room], found: [Sleepers]) -> List<Calendar> {
  // Past and closed nights go in first, as they are, since they aren't judged against each other.
  var settled = Map<RoomId?, Map<Night, Sleeper>>()
  for sleepers in found {
    for night in sleepers.nights {
      if camp.is_settled(turn.now, night, sleepers.worker.check_in_hour) {
        settled.get_or_insert(sleepers.room_id, Map())[night] = sleepers.worker
      }
    }
  }

  var calendars = Map<RoomId, Calendar>()
  for room in rooms {
    id = room.id.value
    calendars[id] = Calendar(id, room.cleaning(), settled.swap_remove(id) else Map())
  }

  for sleepers in found {
    edit calendar = calendars.get(sleepers.room_id else panic("only rooms were asked for"))
      else panic("only these rooms were asked for")
    for night in sleepers.nights {
      if not camp.is_settled(turn.now, night, sleepers.worker.check_in_hour)
          and not calendar.book(sleepers.worker, night) {
        panic("the database keeps workers apart")
      }
    }
  }

  calendars.values()
}

fn load_calendar(edit tx: Tx, turn: Turn, room_id: RoomId, nights: [Night]) -> Calendar {
  room = tx.find<Room>(access.rooms(), room_id) else panic("a regular room is never withdrawn")
  load_calendars(edit tx, turn, [room], nights)[0]
}
