// Picks out bookings, reads them in pages, and saves them.
part of planner

const sleeper_columns: Sql = "worker_id, check_in_hour, check_out_hour"

fn dates(nights: [Night]) -> List<Date> { nights.map(night => Date.from_day_number(night)) }

fn upcoming_bookings(turn: Turn, worker: Subject) -> sql.Writable<Bookings, sql.Everyone> {
  access.bookings_for_planner(turn).where(
    "employer_id = {worker.employer_id} and worker_id = {worker.id} and night >= {turn.now.tonight}"
  )
}

fn open_collisions(turn: Turn) -> sql.Rows<Bookings> {
  open = access.bookings_for_planner(turn).read_only().where(camp.is_open(turn.now))
  open.where(camp.is_collision())
}

// ## Pages

// Rows take far more memory than calendars do, so a statement reads at most this many nights.
const page_size = 100_000

// The next of these collisions, in the order that they were booked. There may be millions.
fn load_page(edit tx: Tx, collisions: sql.Rows<Bookings>, after: Int) -> List<Displaced> {
  tx.all<Displaced>("""
    select id, {sleeper_columns}, {night_number} as night, regular_room_id, room_id
    from {collisions} where id > {after} and regular_room_id is not null order by id limit {page_size}
    """)
}

// ## Saving

// Deletes the bookings, and returns the rooms that they had.
fn release(edit tx: Tx, bookings: sql.Writable<Bookings, sql.Everyone>) -> List<RoomId> {
  rooms = tx.execute_all<RoomId?>("delete from {bookings} returning room_id")
  Set.of(rooms.filter_map(room => room)).keys()
}

fn move_bookings(edit tx: Tx, turn: Turn, ids: [Int], room_id: RoomId) {
  bookings = access.bookings_for_planner(turn)
  tx.execute("update {bookings} set room_id = {room_id} where id = any({ids})")
}

data NewBooking is Row {
  employer_id: Int,
  worker: Sleeper,
  night: Date,
  regular_room_id: RoomId?,
  room_id: RoomId?,
}

// `room_at` gives the room for each position in `nights`.
fn insert_bookings(
  edit tx: Tx,
  turn: Turn,
  worker: Subject,
  nights: [Night],
  room_at: fn(Size) -> RoomId?,
) {
  bookings = List.filled_by(nights.size, at => NewBooking {
    employer_id: worker.employer_id,
    worker: worker.sleeper(),
    night: Date.from_day_number(nights[at]),
    regular_room_id: worker.regular_room_id,
    room_id: room_at(at),
  })

  _ = tx.insert_all(access.bookings_for_planner(turn), bookings)
}
