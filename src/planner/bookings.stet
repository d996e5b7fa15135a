// Picks out bookings, reads them in pages, and saves them.
part of planner

const sleeper_columns: Sql = "worker_id, check_in_hour, check_out_hour"

fn dates(nights: [Night]) -> List<Date> { nights.map(night => Date.from_day_number(night)) }

fn upcoming_bookings(turn: Turn, worker: ScheduledWorker) -> sql.Writable<Bookings, sql.Everyone> {
  access.bookings_for_planner(turn).where(
    "employer_id = {worker.employer_id} and worker_id = {worker.id} and night >= {turn.now.tonight}"
  )
}

fn open_bookings(turn: Turn, worker: ScheduledWorker) -> sql.Writable<Bookings, sql.Everyone> {
  upcoming_bookings(turn, worker).where(camp.is_open(turn.now))
}

fn open_collisions(turn: Turn) -> sql.Rows<Bookings> {
  open = access.bookings_for_planner(turn).read_only().where(camp.is_open(turn.now))
  open.where(camp.is_collision())
}

// ## Pages

// Rows take far more memory than calendars do, so a statement reads at most this many nights.
const page_size = 100_000

// Goes through collisions in the order that they were booked. There may be millions.
type Pages { last_id: Int = 0, is_done: Bool = false }

// Each call may ask for fewer of the `collisions` than the last one did.
fn Pages.load_next(edit self, edit tx: Tx, collisions: sql.Rows<Bookings>) -> List<Displaced> {
  page = tx.all<Displaced>("""
    select id, {sleeper_columns}, {night_number} as night, regular_room_id, room_id
    from {collisions} where id > {@last_id} and regular_room_id is not null order by id limit {page_size}
    """)

  if page.size < page_size { @is_done = true } else { @last_id = page[page_size - 1].id }
  page
}

// ## Saving

// Deletes the bookings, and returns the rooms that they had.
fn release(edit tx: Tx, bookings: sql.Writable<Bookings, sql.Everyone>) -> List<RoomId> {
  rooms = tx.execute_all<RoomId?>("delete from {bookings} returning room_id")
  Set.of(rooms.filter_map(room => room)).keys()
}

fn move_bookings(edit tx: Tx, turn: Turn, ids: [Int], room_id: RoomId) {
  bookings = access.bookings_for_planner(turn)
  tx.execute("update {bookings} set room_id = {room_id} where id = any({ids})")
}

data NewBooking is Row {
  employer_id: Int,
  worker: Sleeper,
  night: Date,
  regular_room_id: RoomId?,
  room_id: RoomId?,
}

// `room_at` gives the room for each position in `nights`.
fn insert_bookings(
  edit tx: Tx,
  turn: Turn,
  worker: ScheduledWorker,
  nights: [Night],
  room_at: fn(Size) -> RoomId?,
) {
  bookings = List.filled_by(nights.size, at => NewBooking {
    employer_id: worker.employer_id,
    worker: worker.sleeper(),
    night: Date.from_day_number(nights[at]),
    regular_room_id: worker.regular_room_id,
    room_id: room_at(at),
  })

  _ = tx.insert_all(access.bookings_for_planner(turn), bookings)
}
