// Each employer's monthly bill. It's worked out from past bookings and their rates, which never
// change.
import error
import format
import json { Json }
import sql { Row }
import time { Date, YearMonth }
import server/db { Tx }
import server/http
import server/verbs { Verbs }
import ./access { Viewer }
import ./calendar { RoomId, WorkerId }
import ./clock { Closing }
import ./employers { Dollars, Employer, NightlyRate }
import ./rates { Rates }
import ./schedule { CheckInHour, Night }

pub fn add_routes(edit router: http.Router<Text>) {
  router.query("GET /employers/:id/bills/:month", show_bill)
}

type NightsInMonth = Int where 1 <= it <= 31

// One worker's bookings. The lists are in the same order.
data Booked is Row {
  worker_id: WorkerId,
  worker: Text,
  nights: List<Night>,
  rooms: List<RoomId?>,
  check_in_hours: List<CheckInHour>,
  late_rates: List<NightlyRate?>,  // For a night that was closed by a change, the rate just then.
}

// Whether the booking had a room, on a night of the month that's over.
spec fn Booked.is_billed(self, at: Int, month: YearMonth, finished: Date) -> Bool {
  @rooms.get(at) is some(some(_))
    and @nights.get(at) is some(night)
    and Date.from_day_number(night).year_month() == month
    and Date.from_day_number(night) <= finished
}

// How many of the bookings are billed.
spec fn Booked.occupied(self, month: YearMonth, finished: Date) -> Int {
  range_list(0, @nights.size).count(at => @is_billed(at, month, finished))
}

spec fn Booked.rate_at(self, at: Int, rates: Rates) -> NightlyRate {
  require 0 <= at < @nights.size

  if @late_rates.get(at) is some(some(rate)) { return rate }
  hour = if @check_in_hours.get(at) is some(early) and early < 18 { early } else { 18 }
  rates.at(Closing { night: @nights[at], hour })
}

spec fn Booked.has_one_rate(self, rates: Rates) -> Bool {
  rates.former.is_empty() and every rate in @late_rates { rate is none or rate == rates.current }
}

// What the billed nights cost, in cents.
spec fn Booked.cost(self, month: YearMonth, finished: Date, rates: Rates) -> Int {
  range_list(0, @nights.size).sum(at => {
    if @is_billed(at, month, finished) { @rate_at(at, rates).units } else { 0 }
  })
}

// Each worker who had such a night, how many they had, and what those cost.
spec fn billable(
  workers: [Booked],
  month: YearMonth,
  finished: Date,
  rates: Rates,
) -> [(WorkerId, Int, Int)] {
  workers.filter(booked => booked.occupied(month, finished) > 0).map(booked => {
    (booked.worker_id, booked.occupied(month, finished), booked.cost(month, finished, rates))
  })
}

// Returns how many nights are billed, and what they cost.
fn Booked.charge(self, month: YearMonth, finished: Date, rates: Rates) -> (Size, Dollars) {
  claim result.0 == @occupied(month, finished)
  claim result.1.units == @cost(month, finished, rates)
  claim if @has_one_rate(rates) { result.1.units == rates.current.units * result.0 }

  (first, last) = (month.first_day().day_number(), min(month.last_day(), finished).day_number())
  var count = 0, amount: Dollars = 0
  for at, night in @nights {
    if @rooms[at] is not none and first <= night <= last {
      count += 1
      amount += @late_rates[at] else rates.at(Closing(night, @check_in_hours[at]))
    }
  }

  (count, amount)
}

data Line { worker_id: WorkerId, worker: Text, nights: NightsInMonth, amount: Dollars }
data Charges { lines: List<Line>, nights: Int, total: Dollars }

fn charge(workers: [Booked], month: YearMonth, finished: Date, rates: Rates) -> Charges {
  var charges = Charges { lines: [], nights: 0, total: 0 }
  for at, booked in workers {
    // The nights so far are those of the workers so far. Saying so spares the prover a long search.
    invariant charges.nights == workers[..at].sum(done => done.occupied(month, finished))

    // So is the cost.
    invariant charges.total.units == workers[..at].sum(done => done.cost(month, finished, rates))
    invariant charges.total.units == charges.lines.sum(line => line.amount.units)
    invariant charges.lines.map(line => (line.worker_id, Int(line.nights), line.amount.units))
      == billable(workers[..at], month, finished, rates)
    invariant if every each in workers { each.has_one_rate(rates) } {
      every line in charges.lines { line.amount.units == rates.current.units * line.nights }
    }

    (nights, amount) = booked.charge(month, finished, rates)
    if nights > 0 {
      charges.lines.push(Line {
        worker_id: booked.worker_id,
        worker: booked.worker,
        nights,
        amount,
      })
    }

    charges.nights += nights
    charges.total += amount
  }

  charges
}

data Bill is Json {
  employer: Employer,  // With its rate at 18:00 on the month's last day.
  month: YearMonth,
  is_final: Bool,  // The month's last night is over. Until then, the bill has its nights so far.
  charges: format.Flat<Charges>,
}

// `finished` is the last night that's over.
fn make_bill(
  take employer: Employer,
  rates: Rates,
  month: YearMonth,
  finished: Date,
  workers: [Booked],
) -> Bill {
  claim result.employer.id == employer.id and result.employer.name == employer.name
  claim result.employer.nightly_rate
    == rates.at(Closing { night: month.last_day().day_number(), hour: 18 })
  claim result.month == month

  // The employer pays each occupied night's rate, and for nothing else.
  claim result.charges.value.nights == workers.sum(booked => booked.occupied(month, finished))
  claim result.charges.value.total.units
    == workers.sum(booked => booked.cost(month, finished, rates))

  // Each worker who had such a night has a line for their own nights, and nobody else has one.
  claim result.charges.value.lines.map(
    line => (line.worker_id, Int(line.nights), line.amount.units)
  ) == billable(workers, month, finished, rates)
  claim result.charges.value.total.units
    == result.charges.value.lines.sum(line => line.amount.units)

  // If the rate hasn't changed, each line is just that rate times its nights.
  claim if every booked in workers { booked.has_one_rate(rates) } {
    every line in result.charges.value.lines {
      line.amount.units == rates.current.units * line.nights
    }
  }

  // It's final just when no night of the month is still to end.
  claim result.is_final == every date: Date {
    if date.year_month() == month { date <= finished }
  }

  Bill {
    employer: Employer {
      ..employer,
      nightly_rate: rates.at(Closing(month.last_day().day_number(), 18)),
    },
    month,
    is_final: month.last_day() <= finished,
    charges: format.Flat(charge(workers, month, finished, rates)),
  }
}

fn show_bill(viewer: Viewer, edit tx: Tx, id: Int, month: YearMonth) -> Bill {
  employer = error.found(tx.find<Employer>(access.visible_employers(viewer), id))
  its_rates = rates.load(viewer, edit tx, employer, month.first_day())
  finished = clock.last_finished_night(edit tx)
  workers = tx.all<Booked>("""
    select worker.id as worker_id, worker.name as worker,
      array_agg(booking.night - date '1970-01-01') as nights, array_agg(booking.room_id) as rooms,
      array_agg(booking.check_in_hour) as check_in_hours, array_agg(booking.late_rate) as late_rates
    from {access.visible_bookings(viewer)}
      join {access.visible_workers(viewer)} on worker.id = booking.worker_id
    where booking.employer_id = {id}
      and booking.night between {month.first_day()} and {month.last_day()}
    group by worker.id, worker.name order by worker.id
    """)

  make_bill(employer, its_rates, month, finished, workers)
}
