// Each employer's monthly bill. It's worked out from past bookings, which never change.
import error
import format
import json { Json }
import sql { Row }
import time { Date, YearMonth }
import server/db { Tx }
import server/http
import server/verbs { Verbs }
import ./access { Viewer }
import ./calendar { RoomId, WorkerId }
import ./clock
import ./employers { Dollars, Employer, NightlyRate }
import ./schedule { Night }

pub fn add_routes(edit router: http.Router<Text>) {
  router.query("GET /employers/:id/bills/:month", show_bill)
}

type NightsInMonth = Int where 1 <= it <= 31

// One worker's bookings. The two lists are in the same order.
data Booked is Row { worker_id: WorkerId, worker: Text, nights: List<Night>, rooms: List<RoomId?> }

// How many of the bookings had a room on a night of the month that's over.
spec fn Booked.occupied(self, month: YearMonth, finished: Date) -> Int {
  range_list(0, @nights.size).count(at => {
    date = Date.from_day_number(@nights[at])
    @rooms.get(at) is some(some(_)) and date.year_month() == month and date <= finished
  })
}

// Each worker who had such a night, and how many they had.
spec fn billable(workers: [Booked], month: YearMonth, finished: Date) -> [(WorkerId, Int)] {
  workers
    .filter(booked => booked.occupied(month, finished) > 0)
    .map(booked => (booked.worker_id, booked.occupied(month, finished)))
}

fn Booked.count_occupied(self, month: YearMonth, finished: Date) -> Size {
  claim result == @occupied(month, finished)

  (first, last) = (month.first_day().day_number(), min(month.last_day(), finished).day_number())
  var count = 0
  for at, night in @nights {
    if @rooms[at] is not none and first <= night <= last { count += 1 }
  }

  count
}

data Stay { worker_id: WorkerId, worker: Text, nights: NightsInMonth }
data Line { worker_id: WorkerId, worker: Text, nights: NightsInMonth, amount: Dollars }
data Charges { lines: List<Line>, nights: Int, total: Dollars }

fn charge(stays: [Stay], rate: NightlyRate) -> Charges {
  // There's a line for each worker, at the rate for each of their nights.
  claim result.lines.size == stays.size
  claim every i, line in result.lines {
    line.worker_id == stays[i].worker_id
      and line.nights == stays[i].nights
      and line.amount.units == rate.units * stays[i].nights
  }

  // The total is just what the nights cost, and is what the lines add up to.
  claim result.nights == stays.sum(stay => stay.nights)
  claim result.total.units == rate.units * result.nights
  claim result.total.units == result.lines.sum(line => line.amount.units)

  var charges = Charges { lines: [], nights: 0, total: 0 }
  for stay in stays {
    amount = rate * stay.nights
    charges.lines.push(Line {
      worker_id: stay.worker_id,
      worker: stay.worker,
      nights: stay.nights,
      amount,
    })

    charges.nights += stay.nights
    charges.total += amount
  }

  charges
}

data Bill is Json {
  employer: Employer,
  month: YearMonth,
  is_final: Bool,  // The month's last night is over. Until then, the bill has its nights so far.
  charges: format.Flat<Charges>,
}

// `finished` is the last night that's over.
fn make_bill(take employer: Employer, month: YearMonth, finished: Date, workers: [Booked]) -> Bill {
  // The employer that it names pays its own rate for each occupied night, and for nothing else.
  claim result.employer == employer and result.month == month
  claim result.charges.value.nights == workers.sum(booked => booked.occupied(month, finished))
  claim result.charges.value.total.units
    == employer.nightly_rate.units * result.charges.value.nights

  // Each worker who had such a night has a line for their own nights, and nobody else has one.
  claim result.charges.value.lines.map(line => (line.worker_id, Int(line.nights)))
    == billable(workers, month, finished)
  claim every line in result.charges.value.lines {
    line.amount.units == employer.nightly_rate.units * line.nights
  }

  // It's final just when no night of the month is still to end.
  claim result.is_final == every date: Date {
    if date.year_month() == month { date <= finished }
  }

  var stays = List<Stay>()
  for at, booked in workers {
    invariant stays.map(stay => (stay.worker_id, Int(stay.nights)))
      == billable(workers[..at], month, finished)

    nights = booked.count_occupied(month, finished)
    if nights > 0 {
      stays.push(Stay { worker_id: booked.worker_id, worker: booked.worker, nights })
    }
  }

  charges = charge(stays, employer.nightly_rate)
  Bill { employer, month, is_final: month.last_day() <= finished, charges: format.Flat(charges) }
}

fn show_bill(viewer: Viewer, edit tx: Tx, id: Int, month: YearMonth) -> Bill {
  employer = error.found(tx.find<Employer>(access.visible_employers(viewer), id))
  finished = clock.last_finished_night(edit tx)
  workers = tx.all<Booked>("""
    select worker.id as worker_id, worker.name as worker,
      array_agg(booking.night - date '1970-01-01') as nights, array_agg(booking.room_id) as rooms
    from {access.visible_bookings(viewer)}
      join {access.visible_workers(viewer)} on worker.id = booking.worker_id
    where booking.employer_id = {id}
      and booking.night between {month.first_day()} and {month.last_day()}
    group by worker.id, worker.name order by worker.id
    """)

  make_bill(employer, month, finished, workers)
}
