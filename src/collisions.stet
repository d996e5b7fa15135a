// The upcoming nights on which a worker can't have their regular room, and where they sleep
// instead.
import json { Json }
import sql { Row }
import time { Date }
import server/db { Page, Tx }
import server/http
import server/owned
import server/row_ids { Id }
import server/verbs { Verbs }
import ./access { Bookings, Viewer, Workers }
import ./calendar { RoomId, WorkerId }
import ./camp
import ./clock

pub fn add_routes(edit router: http.Router<Text>) {
  router.query("GET /collisions", list_collisions)
}

pub data Collision is Row {
  night: Date,
  worker_id: Id<Workers>,
  worker: Text,
  regular_room_id: RoomId,
  regular_room: Text,
  temporary_room_id: RoomId?,
  temporary_room: Text?,

  // Who has the regular room on that night or too near it, among the workers that the caller may
  // see.
  kept_by: List<WorkerId>,
}

Collision is Json { writes_null = true }

fn collisions(
  bookings: sql.Rows<Bookings>,
  workers: sql.Rows<Workers>,
  tonight: Date,
) -> sql.Rows<Collision> {
  """
    select booking.night, booking.worker_id, worker.name as worker,
      room.id as regular_room_id, room.name as regular_room,
      lent.id as temporary_room_id, lent.name as temporary_room,
      array(
        select distinct other.worker_id from {bookings} other
        where other.room_id = room.id and {camp.are_too_near}
        order by 1) as kept_by
    from {bookings.where(camp.is_collision())}
      join {workers} on worker.id = booking.worker_id
      join {access.rooms()} on room.id = booking.regular_room_id
      left join {access.rooms()} lent on lent.id = booking.room_id
    where booking.night >= {tonight}
    """
}

data CollisionFilter is http.Query { through: Date?, worker_id: WorkerId? }

fn list_collisions(
  viewer: Viewer,
  edit tx: Tx,
  filter: CollisionFilter,
  paging: owned.Wanted<1000>,
) -> Page<Collision> {
  var rows = collisions(
    access.visible_bookings(viewer),
    access.visible_workers(viewer),
    clock.tonight(edit tx),
  )
  if filter.through is some(through) { rows = rows.where("night <= {through}") }
  if filter.worker_id is some(id) { rows = rows.where("worker_id = {id}") }
  tx.page<Collision>(rows, "night, worker_id", paging.page())
}

// The reply to a change of a worker's schedule or room.
pub data Outcome is Json { collisions: List<Collision> }

pub fn outcome(
  edit tx: Tx,
  bookings: sql.Rows<Bookings>,
  workers: sql.Rows<Workers>,
  worker_id: WorkerId,
  tonight: Date,
) -> Outcome {
  rows = collisions(bookings, workers, tonight)
  Outcome {
    collisions: tx.all<Collision>(
      "select * from {rows} found where worker_id = {worker_id} order by night"
    ),
  }
}
