// Which rooms a change offers to the workers who are waiting, and whose nights might fit them.
part of planner

// Everyone is offered the `freed` rooms. A waiting worker whose hours have changed may now fit any
// room that's cleaned in hours, so they alone are offered those too.
data Offer { freed: List<RoomId>, with_new_hours: WorkerId? = none }

fn make_offer(
  edit tx: Tx,
  turn: Turn,
  take freed: List<RoomId>,
  worker: ScheduledWorker,
  has_new_hours: Bool,
) -> Offer {
  if not has_new_hours or not is_waiting(edit tx, turn, worker) { return Offer { freed } }
  Offer { freed, with_new_hours: worker.id }
}

fn Offer.rooms(self) -> sql.Rows<Room> {
  if @with_new_hours is none { return access.rooms().where("id = any({@freed})") }
  access.rooms().where("id = any({@freed}) or cleaning_hours is not null")
}

// Whether a waiting night might get a room, as far as a statement can tell. The `vacancies` are
// those of the freed rooms.
fn Offer.is_worth_loading(self, vacancies: Vacancies) -> sql.Where<Bookings> {
  "night = any({dates(vacancies.nights.keys())}::date[]) or worker_id = {@with_new_hours}"
}

// The same for one that has been loaded, given what has been lent since.
fn Offer.is_worth_trying(
  self,
  booking: Displaced,
  vacancies: Vacancies,
  calendars: [Calendar],
) -> Bool {
  booking.worker.worker_id == @with_new_hours
    or vacancies.has_room_for(calendars, booking.worker, booking.night)
}
