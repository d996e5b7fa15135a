// Lends rooms for the nights that have none. lending.stet chooses each room.
part of planner

// The worker whose schedule or room has changed, if any, and their new nights that are still to be
// lent a room.
data Changed {
  worker_id: WorkerId? = none,
  waits_with_new_hours: Bool = false,
  unbooked: List<Night> = [],
}

// A worker with new hours may now fit any room that's cleaned in hours, so they alone are offered
// those too.
fn lend_to_waiting(edit tx: Tx, turn: Turn, room_ids: [RoomId], changed: Changed) -> Loans {
  var loans = Loans()
  if room_ids.is_empty() { return loans }
  waiting = waiting_bookings(turn)
  wanted = tx.all<Night>("select {night_number} from {waiting} group by night")
  if wanted.is_empty() { return loans }

  with_new_hours = if changed.waits_with_new_hours { changed.worker_id } else { none }
  var offered = access.rooms().where("id = any({room_ids})")
  if changed.waits_with_new_hours {
    offered = access.rooms().where("id = any({room_ids}) or cleaning_hours is not null")
  }

  rooms = load_rooms_to_lend(edit tx, turn, offered)
  var calendars = load_calendars(edit tx, turn, rooms, wanted + changed.unbooked)
  var moves = Map<RoomId, List<Int>>(), pages = Pages {}
  while not pages.is_done {
    vacancies = Vacancies(calendars, Set.of(room_ids), wanted)
    hopeful = waiting.where(
      "night = any({dates(vacancies.nights.keys())}::date[]) or worker_id = {with_new_hours}"
    )
    page = pages.load_next(edit tx, hopeful)
    for chunk in page.chunks_by(booking => booking.worker) {
      worker = chunk[0].worker
      bookings = chunk.filter(booking => {
        worker.worker_id == with_new_hours
          or vacancies.has_room_for(calendars, worker, booking.night)
      })

      if bookings.is_empty() { continue }

      var awaited = load_awaited(edit tx, turn, bookings[0].id)
      if worker.worker_id == changed.worker_id { awaited.extend(changed.unbooked) }
      nights = bookings.map(booking => booking.night)
      for at, lent in lending.lend(edit calendars, edit loans, worker, nights, awaited) {
        if lent is some(room_id) { moves.get_or_insert(room_id, []).push(bookings[at].id) }
      }
    }
  }

  for room_id, ids in moves { move_bookings(edit tx, turn, ids, room_id) }
  loans
}

fn waiting_bookings(turn: Turn) -> sql.Rows<Bookings> {
  open_collisions(turn).where("room_id is null")
}

fn is_waiting(edit tx: Tx, turn: Turn, worker: ScheduledWorker) -> Bool {
  waiting =
    waiting_bookings(turn).where("employer_id = {worker.employer_id} and worker_id = {worker.id}")
  tx.one<Int>("select id from {waiting} limit 1") is not none
}

// Every night that this booking's worker is waiting for.
fn load_awaited(edit tx: Tx, turn: Turn, booking_id: Int) -> Set<Night> {
  Set.of(tx.all<Night>("""
    select {night_number} from {waiting_bookings(turn)}
    where (employer_id, worker_id) = (
      select employer_id, worker_id from {access.bookings_for_planner(turn)} where id = {booking_id})
    """))
}
