// Each employer's monthly bill. It's worked out from past bookings, which never change.
import error
import format
import json { Json }
import sql { Row }
import time { YearMonth }
import server/db { Tx }
import server/http
import server/verbs { Verbs }
import ./access { Viewer }
import ./calendar { WorkerId }
import ./clock
import ./employers { Dollars, Employer, NightlyRate }

pub fn add_routes(edit router: http.Router<Text>) {
  router.query("GET /employers/:id/bills/:month", show_bill)
}

type NightsInMonth = Int where 1 <= it <= 31

data Stay is Row { worker_id: WorkerId, worker: Text, nights: NightsInMonth }
data Line { worker_id: WorkerId, worker: Text, nights: NightsInMonth, amount: Dollars }
data Charges { lines: List<Line>, nights: Int, total: Dollars }

fn charge(stays: [Stay], rate: NightlyRate) -> Charges {
  // There's a line for each worker, at the rate for each of their nights.
  claim result.lines.size == stays.size
  claim every i, line in result.lines {
    line.worker_id == stays[i].worker_id
      and line.nights == stays[i].nights
      and line.amount.units == rate.units * stays[i].nights
  }

  // The total is just what the nights cost, and is what the lines add up to.
  claim result.nights == stays.sum(stay => stay.nights)
  claim result.total.units == rate.units * result.nights
  claim result.total.units == result.lines.sum(line => line.amount.units)

  var charges = Charges { lines: [], nights: 0, total: 0 }
  for stay in stays {
    amount = rate * stay.nights
    charges.lines.push(Line {
      worker_id: stay.worker_id,
      worker: stay.worker,
      nights: stay.nights,
      amount,
    })

    charges.nights += stay.nights
    charges.total += amount
  }

  charges
}

data Bill is Json {
  employer: Employer,
  month: YearMonth,
  is_final: Bool,  // The month's last night is over. Until then, the bill has its nights so far.
  charges: format.Flat<Charges>,
}

fn show_bill(viewer: Viewer, edit tx: Tx, id: Int, month: YearMonth) -> Bill {
  employer = error.found(tx.find<Employer>(access.visible_employers(viewer), id))
  finished = clock.last_finished_night(edit tx)
  stays = tx.all<Stay>("""
    select worker.id as worker_id, worker.name as worker, count(*) as nights
    from {access.visible_bookings(viewer)}
      join {access.visible_workers(viewer)} on worker.id = booking.worker_id
    where booking.employer_id = {id} and booking.room_id is not null
      and booking.night between {month.first_day()} and {month.last_day()} and booking.night <= {finished}
    group by worker.id, worker.name order by worker.id
    """)

  charges = charge(stays, employer.nightly_rate)
  Bill { employer, month, is_final: month.last_day() <= finished, charges: format.Flat(charges) }
}
