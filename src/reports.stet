// Who sleeps where on each night. An employer sees only its own workers.
import error
import json { Json }
import sql { Row }
import time { Date }
import server/db { Page, Tx }
import server/http
import server/owned
import server/verbs { Verbs }
import ./access { Viewer }
import ./clock

pub fn add_routes(edit router: http.Router<Text>) {
  router.query("GET /nights", list_nights)
  router.query("GET /occupancy", count_occupancy)
}

data NightFilter is http.Query { from: Date?, through: Date?, worker_id: Int?, room_id: Int? }

data WorkerNight is Row {
  night: Date,
  worker_id: Int,
  worker: Text,
  regular_room_id: Int?,
  room_id: Int?,
  room: Text?,
}

WorkerNight is Json { writes_null = true }

fn list_nights(
  viewer: Viewer,
  edit tx: Tx,
  filter: NightFilter,
  paging: owned.Wanted<1000>,
) -> Page<WorkerNight> {
  from = filter.from else clock.tonight(edit tx)
  var bookings = access.visible_bookings(viewer).where("night >= {from}")
  if filter.through is some(through) { bookings = bookings.where("night <= {through}") }
  if filter.worker_id is some(id) { bookings = bookings.where("worker_id = {id}") }
  if filter.room_id is some(id) { bookings = bookings.where("room_id = {id}") }

  nights: sql.Rows<WorkerNight> = """
    select booking.night, booking.worker_id, worker.name as worker,
      booking.regular_room_id, booking.room_id, room.name as room
    from {bookings} join {access.visible_workers(viewer)} on worker.id = booking.worker_id
      left join {access.rooms()} on room.id = booking.room_id
    """
  tx.page<WorkerNight>(nights, "night, worker_id", paging.page())
}

const max_nights_counted = 1000

data Period is http.Query { from: Date?, through: Date? }

// Each worker in camp is in one of the last three counts. A room that's occupied has one worker.
data NightCount is Json, Row {
  night: Date,
  occupied_rooms: Int,
  in_regular_room: Int,
  in_temporary_room: Int,
  without_room: Int,
}

data Occupancy is Json { nights: List<NightCount> }

// With no dates, this counts tonight alone.
fn count_occupancy(viewer: Viewer, edit tx: Tx, period: Period) -> Occupancy {
  from = period.from else clock.tonight(edit tx)
  through = period.through else from
  days = time.days_between(from, through)
  error.check(0 <= days < max_nights_counted, "Ask for 1 to {max_nights_counted} nights.")

  nights = tx.all<NightCount>("""
    select dates.night, count(room_id) as occupied_rooms,
      count(*) filter (where room_id = regular_room_id) as in_regular_room,
      count(*) filter (where room_id <> regular_room_id) as in_temporary_room,
      count(booking.night) - count(room_id) as without_room
    from unnest({from.through(through)}::date[]) dates (night)
      left join {access.visible_bookings(viewer)} on booking.night = dates.night
    group by dates.night order by dates.night
    """)
  Occupancy { nights }
}
