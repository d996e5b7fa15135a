// Each employer's monthly bill. It's worked out from past bookings and their rates, which never
// change.
import error
import format
import json { Json }
import sql { Row }
import time { Date, YearMonth }
import server/db { Tx }
import server/http
import server/verbs { Verbs }
import ./access { Viewer }
import ./calendar { RoomId, WorkerId }
import ./camp
import ./clock { Closing }
import ./employers { Dollars, Employer, NightlyRate }
import ./rates { Rates }
import ./schedule { CheckInHour, Night }

pub fn add_routes(edit router: http.Router<Text>) {
  router.query("GET /employers/:id/bills/:month", show_bill)
}

type NightsInMonth = Int where 0 <= it <= 31

// The nights of a line that cost one rate.
data AtRate { nightly_rate: NightlyRate, nights: NightsInMonth, amount: Dollars }

type Line {
  worker_id: WorkerId,
  worker: Text,
  nights: NightsInMonth = 0,
  amount: Dollars = 0,
  rates: List<AtRate> = [],
}
  // The employer can check a line from what it shows.
  claim @nights == @rates.sum(item => item.nights)
  claim @amount.units == @rates.sum(item => item.amount.units)
  claim every item in @rates {
    item.nights > 0 and item.amount.units == item.nightly_rate.units * item.nights
  }

  // Each rate is listed once, and the lowest is first.
  claim every i in 1..@rates.size { @rates[i - 1].nightly_rate < @rates[i].nightly_rate }

Line is Json

spec fn Line.nights_at(self, rate: NightlyRate) -> Int {
  @rates.sum(item => if item.nightly_rate == rate { item.nights } else { 0 })
}

fn Line.add_night(edit self, rate: NightlyRate) {
  claim @worker_id == old @worker_id
  claim @nights == old @nights + 1 and @amount.units == (old @amount).units + rate.units
  claim every any_rate: NightlyRate {
    @nights_at(any_rate) == (old self).nights_at(any_rate) + if any_rate == rate { 1 } else { 0 }
  }

  at = @rates.find_where(item => item.nightly_rate >= rate) else @rates.size
  if at < @rates.size and @rates[at].nightly_rate == rate {
    @rates[at].nights += 1
    @rates[at].amount += rate
  } else {
    @rates.insert(at, AtRate { nightly_rate: rate, nights: 1, amount: rate })
  }

  @nights += 1
  @amount += rate
}

// One worker's bookings. The lists are in the same order.
data Booked is Row {
  worker_id: WorkerId,
  worker: Text,
  nights: List<Night>,
  rooms: List<RoomId?>,
  check_in_hours: List<CheckInHour>,
  late_rates: List<NightlyRate?>,  // For a night that was closed by a change, the rate just then.
}

// Whether the booking had a room, on a night of the month that's over.
spec fn Booked.is_billed(self, at: Int, month: YearMonth, finished: Date) -> Bool {
  @rooms.get(at) is some(some(_))
    and @nights.get(at) is some(night)
    and Date.from_day_number(night).year_month() == month
    and Date.from_day_number(night) <= finished
}

// How many of the bookings are billed.
spec fn Booked.occupied(self, month: YearMonth, finished: Date) -> Int {
  range_list(0, @nights.size).count(at => @is_billed(at, month, finished))
}

spec fn Booked.rate_at(self, at: Int, rates: Rates) -> NightlyRate {
  require 0 <= at < @nights.size

  if @late_rates.get(at) is some(some(rate)) { return rate }
  hour = if @check_in_hours.get(at) is some(early) and early < 18 { early } else { 18 }
  rates.at(Closing { night: @nights[at], hour })
}

spec fn Booked.has_one_rate(self, rates: Rates) -> Bool {
  rates.former.is_empty() and every rate in @late_rates { rate is none or rate == rates.current }
}

// What the billed nights cost, in cents.
spec fn Booked.cost(self, month: YearMonth, finished: Date, rates: Rates) -> Int {
  range_list(0, @nights.size).sum(at => {
    if @is_billed(at, month, finished) { @rate_at(at, rates).units } else { 0 }
  })
}

// Each worker who had such a night, how many they had, and what those cost.
spec fn billable(
  workers: [Booked],
  month: YearMonth,
  finished: Date,
  rates: Rates,
) -> [(WorkerId, Int, Int)] {
  workers.filter(booked => booked.occupied(month, finished) > 0).map(booked => {
    (booked.worker_id, booked.occupied(month, finished), booked.cost(month, finished, rates))
  })
}

// How many of the first `count` bookings are billed at this rate.
spec fn Booked.nights_at(
  self,
  rate: NightlyRate,
  count: Int,
  month: YearMonth,
  finished: Date,
  rates: Rates,
) -> Int {
  require count <= @nights.size

  range_list(0, count).count(at => @is_billed(at, month, finished) and @rate_at(at, rates) == rate)
}

// Whether this is the worker's line, and has as many nights at each rate as they're billed for.
spec fn Booked.is_listed_on(
  self,
  line: Line,
  month: YearMonth,
  finished: Date,
  rates: Rates,
) -> Bool {
  line.worker_id == @worker_id and every rate: NightlyRate {
    line.nights_at(rate) == @nights_at(rate, @nights.size, month, finished, rates)
  }
}

fn Booked.charge(self, month: YearMonth, finished: Date, rates: Rates) -> Line {
  claim result.nights == @occupied(month, finished)
  claim result.amount.units == @cost(month, finished, rates)
  claim if @has_one_rate(rates) { result.amount.units == rates.current.units * result.nights }
  claim @is_listed_on(result, month, finished, rates)

  (first, last) = (month.first_day().day_number(), min(month.last_day(), finished).day_number())
  var line = Line { worker_id: @worker_id, worker: @worker }
  for at, night in @nights {
    invariant line.nights == range_list(0, at).count(done => @is_billed(done, month, finished))
    invariant every rate: NightlyRate {
      line.nights_at(rate) == @nights_at(rate, at, month, finished, rates)
    }

    if @rooms[at] is not none and first <= night <= last {
      line.add_night(@late_rates[at] else rates.at(Closing(night, @check_in_hours[at])))
    }
  }

  line
}

data Charges { lines: List<Line>, nights: Int, total: Dollars }

fn charge(workers: [Booked], month: YearMonth, finished: Date, rates: Rates) -> Charges {
  var charges = Charges { lines: [], nights: 0, total: 0 }
  for at, booked in workers {
    // The nights so far are those of the workers so far. Saying so spares the prover a long search.
    invariant charges.nights == workers[..at].sum(done => done.occupied(month, finished))

    // So is the cost.
    invariant charges.total.units == workers[..at].sum(done => done.cost(month, finished, rates))
    invariant charges.total.units == charges.lines.sum(line => line.amount.units)
    invariant charges.lines.map(line => (line.worker_id, Int(line.nights), line.amount.units))
      == billable(workers[..at], month, finished, rates)
    invariant if every each in workers { each.has_one_rate(rates) } {
      every line in charges.lines { line.amount.units == rates.current.units * line.nights }
    }

    line = booked.charge(month, finished, rates)
    charges.nights += line.nights
    charges.total += line.amount
    if line.nights > 0 { charges.lines.push(line) }
  }

  charges
}

data Bill is Json {
  employer: Employer,  // With its rate at 18:00 on the month's last day.
  month: YearMonth,
  is_final: Bool,  // The month's last night is over. Until then, the bill has its nights so far.
  charges: format.Flat<Charges>,
}

// `finished` is the last night that's over.
fn make_bill(
  take employer: Employer,
  rates: Rates,
  month: YearMonth,
  finished: Date,
  workers: [Booked],
) -> Bill {
  claim result.employer.id == employer.id and result.employer.name == employer.name
  claim result.employer.nightly_rate
    == rates.at(Closing { night: month.last_day().day_number(), hour: 18 })
  claim result.month == month

  // The employer pays each occupied night's rate, and for nothing else.
  claim result.charges.value.nights == workers.sum(booked => booked.occupied(month, finished))
  claim result.charges.value.total.units
    == workers.sum(booked => booked.cost(month, finished, rates))

  // Each worker who had such a night has a line for their own nights, and nobody else has one.
  claim result.charges.value.lines.map(
    line => (line.worker_id, Int(line.nights), line.amount.units)
  ) == billable(workers, month, finished, rates)
  claim result.charges.value.total.units
    == result.charges.value.lines.sum(line => line.amount.units)

  // A line's rates are those that its worker's nights cost.
  claim every line in result.charges.value.lines {
    any booked in workers { booked.is_listed_on(line, month, finished, rates) }
  }

  // If the rate hasn't changed, each line is just that rate times its nights.
  claim if every booked in workers { booked.has_one_rate(rates) } {
    every line in result.charges.value.lines {
      line.amount.units == rates.current.units * line.nights
    }
  }

  // It's final just when no night of the month is still to end.
  claim result.is_final == every date: Date {
    if date.year_month() == month { date <= finished }
  }

  Bill {
    employer: Employer {
      ..employer,
      nightly_rate: rates.at(Closing(month.last_day().day_number(), 18)),
    },
    month,
    is_final: month.last_day() <= finished,
    charges: format.Flat(charge(workers, month, finished, rates)),
  }
}

fn show_bill(viewer: Viewer, edit tx: Tx, id: Int, month: YearMonth) -> Bill {
  employer = error.found(tx.find<Employer>(access.visible_employers(viewer), id))
  its_rates = rates.load(viewer, edit tx, employer, month.first_day())
  finished = clock.last_finished_night(edit tx)
  workers = tx.all<Booked>("""
    select worker.id as worker_id, worker.name as worker,
      array_agg({camp.night_number}) as nights, array_agg(booking.room_id) as rooms,
      array_agg(booking.check_in_hour) as check_in_hours, array_agg(booking.late_rate) as late_rates
    from {access.visible_bookings(viewer)}
      join {access.visible_workers(viewer)} on worker.id = booking.worker_id
    where booking.employer_id = {id}
      and booking.night between {month.first_day()} and {month.last_day()}
    group by worker.id, worker.name order by worker.id
    """)

  make_bill(employer, its_rates, month, finished, workers)
}
