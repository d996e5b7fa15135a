// The manager finds workers who can share, and gives each a regular room.
import error
import json { Json }
import sql
import server/db { Page, Tx }
import server/http
import server/owned
import server/verbs { Verbs }
import ./access { Bookings, Manager }
import ./calendar { RoomId, WorkerId }
import ./camp { Room }
import ./clock { Now }
import ./collisions { Outcome }
import ./planner { ScheduledWorker }
import ./rooms { ListedRoom }
import ./workers { Worker }

pub fn add_routes(edit router: http.Router<Text>) {
  router.query("GET /workers/:id/compatible-rooms", list_compatible_rooms)
  router.query("GET /rooms/:id/compatible-workers", list_compatible_workers)
  router.with(planner.route_limits, group => {
    group.change("PUT /workers/:id/room", assign_room, key: :ignored)
    group.change("DELETE /workers/:id/room", unassign_room, key: :ignored)
  })
}

// ## Finding pairs

data Fit is sql.Row { worker_id: WorkerId, room_id: RoomId }

// A closed night can't move, so here it counts as a past one.
fn open_bookings(manager: Manager, now: Now) -> sql.Rows<Bookings> {
  access.bookings_for_manager(manager).where(camp.is_open(now))
}

// Each worker, with each room that they fit. They fit if all of their open nights are a
// cleaning away from everyone who has the room, and from the nights that its regulars are waiting
// to get back. That's a lot of pairs, so always ask about one worker or one room.
//
// The `offset` makes Postgres look up each night's neighbors. Left alone, it compares all of the
// worker's nights with all of the room's, which takes too long in a large camp.
fn fits(manager: Manager, now: Now) -> sql.Rows<Fit> {
  (bookings, open) = (access.bookings_for_manager(manager), open_bookings(manager, now))
  """
    select worker.id as worker_id, room.id as room_id
    from {access.workers_for_manager(manager)}, {access.rooms()}
    where not exists (
      select 1 from (
        select held.worker_id, held.night, held.check_in_hour, held.check_out_hour
        from {bookings} held
        where held.room_id = room.id
          and held.night >= {now.tonight}::date - coalesce(room.cleaning_nights, 1)
        union all
        select owed.worker_id, owed.night, owed.check_in_hour, owed.check_out_hour
        from {open.where(camp.is_collision())} owed
        where owed.regular_room_id = room.id) booking
      where booking.worker_id <> worker.id and exists (
        select 1 from {open} other
        where other.employer_id = worker.employer_id and other.worker_id = worker.id
          and {camp.are_too_near}
        offset 0))
    """
}

// Rooms that already have a regular come first, since sharing one saves a room.
fn list_compatible_rooms(
  manager: Manager,
  edit tx: Tx,
  id: Int,
  paging: owned.Wanted<1000>,
) -> Page<ListedRoom> {
  _ = error.found(tx.find<ScheduledWorker>(access.workers_for_manager(manager), id))
  compatible: sql.Rows<ListedRoom> = """
    select room.* from {rooms.with_regulars(manager)} room
      join {fits(manager, clock.now(edit tx))} fit on fit.room_id = room.id
    where fit.worker_id = {id}
    """
  tx.page<ListedRoom>(compatible, "is_empty, id", paging.page())
}

data WorkerFilter is http.Query { without_room: Bool = false }

// This leaves out the room's own regulars, and workers with no open nights, who fit anywhere.
fn list_compatible_workers(
  manager: Manager,
  edit tx: Tx,
  id: Int,
  filter: WorkerFilter,
  paging: owned.Wanted<1000>,
) -> Page<Worker> {
  _ = error.found(tx.find<Room>(access.rooms(), id))
  now = clock.now(edit tx)
  var compatible: sql.Rows<Worker> = """
    select worker.* from {access.workers_for_manager(manager)}
      join {fits(manager, now)} fit on fit.worker_id = worker.id
    where fit.room_id = {id} and worker.regular_room_id is distinct from fit.room_id
      and exists (
        select 1 from {open_bookings(manager, now)}
        where booking.employer_id = worker.employer_id and booking.worker_id = worker.id)
    """
  if filter.without_room { compatible = compatible.where("regular_room_id is null") }
  tx.page<Worker>(compatible, "id", paging.page())
}

// ## Assigning rooms

// With `allow_collisions`, the worker takes temporary rooms for the nights that don't fit.
data Assignment is Json { room_id: RoomId, allow_collisions: Bool = false }

fn assign_room(manager: Manager, edit tx: Tx, id: Int, wanted: Assignment) -> Outcome {
  turn = access.take_turn(edit tx)
  worker = error.found(tx.find<ScheduledWorker>(access.workers_for_manager(manager), id))
  if tx.find<Room>(access.rooms(), wanted.room_id) is none {
    fail error.bad_request("There's no such room.", code: "unknown_room")
  }

  // Booking the same room again would put the worker behind everyone who's waiting for it.
  if worker.regular_room_id != wanted.room_id {
    if not wanted.allow_collisions
        and not is_compatible(manager, edit tx, turn.now, id, wanted.room_id) {
      fail error.conflict(
        "The worker's nights collide with others in that room.",
        code: "incompatible",
      )
    }

    set_regular_room(manager, edit tx, turn, worker, wanted.room_id)
  }

  everyone = access.workers_for_manager(manager).read_only()
  collisions.outcome(edit tx, access.bookings_for_manager(manager), everyone, id, turn.now.tonight)
}

fn is_compatible(manager: Manager, edit tx: Tx, now: Now, worker_id: Int, room_id: RoomId) -> Bool {
  pair = fits(manager, now).where("worker_id = {worker_id} and room_id = {room_id}")
  tx.one<Fit>("select * from {pair} fit") is not none
}

fn unassign_room(manager: Manager, edit tx: Tx, id: Int) {
  turn = access.take_turn(edit tx)
  worker = error.found(tx.find<ScheduledWorker>(access.workers_for_manager(manager), id))
  set_regular_room(manager, edit tx, turn, worker, none)
}

fn set_regular_room(
  manager: Manager,
  edit tx: Tx,
  turn: access.Turn,
  worker: ScheduledWorker,
  room_id: RoomId?,
) {
  moved = ScheduledWorker { ..worker, regular_room_id: room_id }
  tx.save(access.workers_for_manager(manager), worker, moved)
  planner.rehouse(edit tx, turn, moved)
}
