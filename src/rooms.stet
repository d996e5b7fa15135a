// The manager adds the camp's rooms, changes their cleaning, and withdraws those that were a
// mistake.
import error
import json { Json }
import sql { Row }
import unicode
import server/db { Page, Tx }
import server/http { Created }
import server/owned
import server/row
import server/verbs { Verbs }
import ./access { Manager }
import ./calendar { CleaningHours, CleaningNights, RoomId, WorkerId }
import ./camp { Room }
import ./clock { Now }
import ./planner

pub fn add_routes(edit router: http.Router<Text>) {
  router.with(planner.route_limits, group => {
    group.change("POST /rooms", add_room)
    group.change("PUT /rooms/:id/cleaning", change_cleaning, key: :ignored)
  })

  router.read("GET /rooms", list_rooms)
  router.change("DELETE /rooms/:id", withdraw_room)
}

type RoomName = Text where 1 <= it.char_count() <= 100 and not unicode.trim(it).is_empty()

data NewRoom is Json {
  name: RoomName,
  cleaning_nights: CleaningNights?,
  cleaning_hours: CleaningHours?,
}

fn add_room(manager: Manager, edit tx: Tx, new: NewRoom) -> Created<Room> {
  cleaning = camp.cleaning_from_fields(
    new.cleaning_nights,
    new.cleaning_hours,
    if_neither: :nights(1),
  ) else fail error.bad_request("Give cleaning_nights or cleaning_hours, but not both.")
  (nights, hours) = camp.cleaning_to_fields(cleaning)

  turn = access.take_turn(edit tx)
  rooms = access.rooms_for_manager(manager)
  room = tx.execute_one<Room>("""
    insert into {rooms} (name, cleaning_nights, cleaning_hours)
    values ({new.name}, {nights}, {hours})
    on conflict (name) do nothing returning *
    """)
    else fail name_taken()

  // The database gives a room its key as it's added. Failing takes the room away again.
  alike = tx.one<RoomId>("""
    select other.id from {rooms} added join {rooms} other on other.name_key = added.name_key
    where added.id = {room.id} and other.id <> added.id limit 1
    """)
  if alike is not none { fail name_taken() }

  planner.offer_to_waiting(edit tx, turn, [room.id.value])
  Created(room)
}

fn name_taken() -> error.Error {
  error.conflict("Another room has that name, or one that looks like it.", code: "name_taken")
}

data NewCleaning is Json { cleaning_nights: CleaningNights?, cleaning_hours: CleaningHours? }

fn change_cleaning(manager: Manager, edit tx: Tx, id: Int, new: NewCleaning) -> Room {
  cleaning = camp.cleaning_from_fields(new.cleaning_nights, new.cleaning_hours)
    else fail error.bad_request("Give exactly one of cleaning_nights and cleaning_hours.")
  (nights, hours) = camp.cleaning_to_fields(cleaning)

  turn = access.take_turn(edit tx)
  room = error.found(tx.execute_one<Room>("""
    update {access.rooms_for_manager(manager)}
    set cleaning_nights = {nights}, cleaning_hours = {hours}
    where id = {id} returning *
    """))

  // Failing puts the old cleaning back.
  if has_cleaning_conflict(manager, edit tx, turn.now, id) {
    fail error.conflict(
      "Two workers' nights in that room would be too near each other.",
      code: "cleaning_conflict",
    )
  }

  planner.fill_rooms(edit tx, turn, [id])
  room
}

// Whether an open night in the room is too near another worker's there, of any age.
fn has_cleaning_conflict(manager: Manager, edit tx: Tx, now: Now, id: RoomId) -> Bool {
  bookings = access.bookings_for_manager(manager)
  row.required(tx.one<Bool>("""
    select exists (
      select 1 from {bookings.where(camp.is_open(now))}
        join {access.rooms()} on room.id = booking.room_id
        join {bookings} other on other.room_id = room.id
      where room.id = {id} and {camp.are_too_near})
    """))
}

fn withdraw_room(manager: Manager, edit tx: Tx, id: Int) {
  // Nobody can be given the room while this has the turn.
  _ = access.take_turn(edit tx)
  if is_used(manager, edit tx, id) {
    fail error.conflict("A worker or a night has that room.", code: "room_in_use")
  }

  tx.must_change("delete from {access.rooms_for_manager(manager)} where id = {id}")
}

// The last search is only of collisions, which have an index by their regular room.
fn is_used(manager: Manager, edit tx: Tx, id: RoomId) -> Bool {
  bookings = access.bookings_for_manager(manager)
  row.required(tx.one<Bool>("""
    select exists (select 1 from {access.workers_for_manager(manager)} where regular_room_id = {id})
      or exists (select 1 from {bookings} where room_id = {id})
      or exists (select 1 from {bookings.where(camp.is_collision())} where regular_room_id = {id})
    """))
}

pub data ListedRoom is Row {
  id: RoomId,
  name: Text,
  cleaning_nights: CleaningNights?,
  cleaning_hours: CleaningHours?,
  regulars: List<WorkerId>,
  is_empty: Bool,  // It's nobody's regular room, though it may have guests.
}

pub ListedRoom is Json { writes_null = true }

pub fn with_regulars(manager: Manager) -> sql.Rows<ListedRoom> {
  workers = access.workers_for_manager(manager)
  """
    select room.id, room.name, room.cleaning_nights, room.cleaning_hours,
      array(select worker.id from {workers} where worker.regular_room_id = room.id order by 1) as regulars,
      not exists (select 1 from {workers} where worker.regular_room_id = room.id) as is_empty
    from {access.rooms()}
    """
}

fn list_rooms(manager: Manager, paging: owned.Wanted<1000>) -> Page<ListedRoom> {
  db.page<ListedRoom>(with_regulars(manager), "id", paging.page())
}
