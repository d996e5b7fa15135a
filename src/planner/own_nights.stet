// The nights of the worker whose schedule or regular room has changed.
part of planner

// Returns the rooms that the dropped nights had.
fn drop_unwanted_nights(
  edit tx: Tx,
  turn: Turn,
  worker: ScheduledWorker,
  wanted: [Night],
) -> List<RoomId> {
  release(edit tx, open_bookings(turn, worker).where("night <> all({dates(wanted)}::date[])"))
}

fn load_open_nights(edit tx: Tx, turn: Turn, worker: ScheduledWorker) -> List<Night> {
  tx.all<Night>("select {night_number} from {open_bookings(turn, worker)} order by night")
}

// ## New hours

// The worker's open nights whose hours aren't their schedule's.
fn outdated_bookings(turn: Turn, worker: ScheduledWorker) -> sql.Writable<Bookings, sql.Everyone> {
  new = worker.sleeper()
  open_bookings(turn, worker)
    .where("check_in_hour <> {new.check_in_hour} or check_out_hour <> {new.check_out_hour}")
}

fn has_outdated_nights(edit tx: Tx, turn: Turn, worker: ScheduledWorker) -> Bool {
  tx.one<Int>("select id from {outdated_bookings(turn, worker)} limit 1") is not none
}

// Gives the worker's outdated nights their schedule's hours, and drops any that would then not
// fit its room. Returns the rooms that those nights had, and the one that they may now go back to.
// If tonight's new check-in hour has come, that closes it where it is.
fn change_hours(edit tx: Tx, turn: Turn, worker: ScheduledWorker) -> List<RoomId> {
  (new, outdated) = (worker.sleeper(), outdated_bookings(turn, worker))
  misfits = find_misfits(edit tx, turn, outdated.read_only(), new)
  var rooms = Set.of(release(edit tx, outdated.where("id = any({misfits})")))
  kept = tx.execute_all<RoomId?>("""
    update {outdated} set check_in_hour = {new.check_in_hour}, check_out_hour = {new.check_out_hour}
    returning room_id
    """)

  rooms.extend(kept.filter_map(room => room))
  if worker.regular_room_id is some(room_id) { rooms.add(room_id) }
  rooms.keys()
}

// The ids of the bookings that would be too near someone else's, if they had the `new` hours.
fn find_misfits(edit tx: Tx, turn: Turn, bookings: sql.Rows<Bookings>, new: Sleeper) -> List<Int> {
  tx.all<Int>("""
    select booking.id
    from (
        select id, worker_id, night, room_id,
          {new.check_in_hour}::int as check_in_hour, {new.check_out_hour}::int as check_out_hour
        from {bookings}) booking
      join {access.rooms()} on room.id = booking.room_id
    where 0 < (
      select count(*) from {access.bookings_for_planner(turn)} other
      where other.room_id = room.id and {camp.are_too_near})
    """)
}

// ## New nights

// Those of the `wanted` nights for which the worker has no booking.
fn find_new_nights(
  edit tx: Tx,
  turn: Turn,
  worker: ScheduledWorker,
  wanted: [Night],
) -> List<Night> {
  booked = Set.of(tx.all<Night>("select {night_number} from {upcoming_bookings(turn, worker)}"))
  wanted.filter(night => not booked.has(night))
}

// The changed worker's new nights that didn't fit their regular room, and are still to be lent one.
data UnbookedNights { worker_id: WorkerId? = none, nights: List<Night> = [] }

fn book_regular_room(
  edit tx: Tx,
  turn: Turn,
  worker: ScheduledWorker,
  room_id: RoomId,
  nights: [Night],
) -> UnbookedNights {
  var calendar = load_calendar(edit tx, turn, room_id, nights)
  var booked = List<Night>(), unbooked = List<Night>()
  for night in nights {
    if calendar.book(worker.sleeper(), night) { booked.push(night) } else { unbooked.push(night) }
  }

  insert_bookings(edit tx, turn, worker, booked, _ => room_id)
  UnbookedNights { worker_id: worker.id, nights: unbooked }
}

fn book_temporary_rooms(
  edit tx: Tx,
  turn: Turn,
  worker: ScheduledWorker,
  nights: [Night],
  take loans: Loans,
) {
  if nights.is_empty() { return }

  rooms = load_rooms_to_lend(edit tx, turn, access.rooms())
  var calendars = load_calendars(edit tx, turn, rooms, nights)
  lent = lending.lend(edit calendars, edit loans, worker.sleeper(), nights, Set.of(nights))
  insert_bookings(edit tx, turn, worker, nights, at => lent[at])
}
