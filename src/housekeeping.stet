// The rooms that are to be cleaned on a date.
import json { Json }
import sql { Row }
import time { Date }
import server/db { Page, Tx }
import server/http
import server/owned
import server/verbs { Verbs }
import ./access { Manager }
import ./calendar { RoomId, WorkerId }
import ./clock
import ./schedule { CheckInHour, CheckOutHour }

pub fn add_routes(edit router: http.Router<Text>) { router.query("GET /cleanings", list_cleanings) }

data Turnover is Row {
  room_id: RoomId,
  room: Text,
  leaving_worker_id: WorkerId,
  check_out_hour: CheckOutHour,
  arriving_worker_id: WorkerId?,
  check_in_hour: CheckInHour?,
}

Turnover is Json { writes_null = true }

data Day is http.Query { date: Date? }

fn list_cleanings(
  manager: Manager,
  edit tx: Tx,
  day: Day,
  paging: owned.Wanted<1000>,
) -> Page<Turnover> {
  date = day.date else clock.tonight(edit tx)
  bookings = access.bookings_for_manager(manager)
  turnovers: sql.Rows<Turnover> = """
    select room.id as room_id, room.name as room,
      leaving.worker_id as leaving_worker_id, leaving.check_out_hour,
      arriving.worker_id as arriving_worker_id, arriving.check_in_hour
    from {bookings} leaving join {access.rooms()} on room.id = leaving.room_id
      left join {bookings} arriving on arriving.room_id = room.id and arriving.night = {date}
    where leaving.night = {date}::date - 1 and arriving.worker_id is distinct from leaving.worker_id
    """

  // A null sorts last, so the rooms that nobody is waiting for do.
  tx.page<Turnover>(turnovers, "check_in_hour, room_id", paging.page())
}
