// Every change to bookings is made here.
import sql { Row }
import time { Date }
import server/db { Tx }
import ./access { Turn }
import ./schedule { Night }

// The worker whose bookings are being changed.
pub data Subject is Row { id: Int, employer_id: Int }

data NewBooking is Row { employer_id: Int, worker_id: Int, night: Date }

// Makes `wanted` the worker's nights from tonight on. Those that were already booked stay as they
// are.
pub fn reschedule(edit tx: Tx, turn: Turn, worker: Subject, wanted: [Night]) {
  bookings = access.bookings_for_planner(turn)
  upcoming = bookings.where(
    "employer_id = {worker.employer_id} and worker_id = {worker.id} and night >= {turn.tonight}"
  )
  tx.execute("delete from {upcoming} where night <> all({dates(wanted)}::date[])")

  kept = Set.of(tx.all<Date>("select night from {upcoming}"))
  added = dates(wanted).filter(night => not kept.has(night))
  _ = tx.insert_all(bookings, added.map(night => {
    NewBooking { employer_id: worker.employer_id, worker_id: worker.id, night }
  }))
}

fn dates(nights: [Night]) -> List<Date> { nights.map(night => Date.from_day_number(night)) }
