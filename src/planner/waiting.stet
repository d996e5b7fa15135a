// Lends rooms for the nights that have none. lending.stet chooses each room.
part of planner

// Lends the rooms on offer for the waiting nights that fit them. The `unbooked` nights get none
// yet, but count as part of their worker's stay when a room is chosen for the rest of it.
fn lend_to_waiting(edit tx: Tx, turn: Turn, offer: Offer, unbooked: UnbookedNights) -> Loans {
  var loans = Loans()
  if offer.freed.is_empty() { return loans }
  waiting = waiting_bookings(turn)
  wanted = tx.all<Night>("select {night_number} from {waiting} group by night")
  if wanted.is_empty() { return loans }

  rooms = load_rooms_to_lend(edit tx, turn, offer.rooms())
  var calendars = load_calendars(edit tx, turn, rooms, wanted + unbooked.nights)
  var moves = Map<RoomId, List<Int>>(), pages = Pages {}
  while not pages.is_done {
    vacancies = Vacancies(calendars, Set.of(offer.freed), wanted)
    page = pages.load_next(edit tx, waiting.where(offer.is_worth_loading(vacancies)))
    for chunk in page.chunks_by(booking => booking.worker) {
      bookings = chunk.filter(booking => offer.is_worth_trying(booking, vacancies, calendars))
      if bookings.is_empty() { continue }

      worker = chunk[0].worker
      var awaited = load_awaited(edit tx, turn, bookings[0].id)
      if worker.worker_id == unbooked.worker_id { awaited.extend(unbooked.nights) }
      nights = bookings.map(booking => booking.night)
      for at, lent in lending.lend(edit calendars, edit loans, worker, nights, awaited) {
        if lent is some(room_id) { moves.get_or_insert(room_id, []).push(bookings[at].id) }
      }
    }
  }

  for room_id, ids in moves { move_bookings(edit tx, turn, ids, room_id) }
  loans
}

fn waiting_bookings(turn: Turn) -> sql.Rows<Bookings> {
  open_collisions(turn).where("room_id is null")
}

fn is_waiting(edit tx: Tx, turn: Turn, worker: ScheduledWorker) -> Bool {
  waiting =
    waiting_bookings(turn).where("employer_id = {worker.employer_id} and worker_id = {worker.id}")
  tx.one<Int>("select id from {waiting} limit 1") is not none
}

// Every night that this booking's worker is waiting for.
fn load_awaited(edit tx: Tx, turn: Turn, booking_id: Int) -> Set<Night> {
  Set.of(tx.all<Night>("""
    select {night_number} from {waiting_bookings(turn)}
    where (employer_id, worker_id) = (
      select employer_id, worker_id from {access.bookings_for_planner(turn)} where id = {booking_id})
    """))
}
