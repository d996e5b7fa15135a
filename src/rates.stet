// The rates that an employer has had, and which of them goes with a night.
import sql { Row }
import time { Date }
import server/db { Tx }
import ./access { Viewer }
import ./camp
import ./clock { Closing }
import ./employers { Employer, NightlyRate }

// `until` is the last closing that had come when this rate was replaced.
pub data FormerRate is Row { until: Closing, nightly_rate: NightlyRate }

// The oldest of the former rates is first.
pub data Rates { former: List<FormerRate>, current: NightlyRate }

// The rate at that time, or the current one if that's still to come.
pub fn Rates.at(self, closing: Closing) -> NightlyRate {
  claim if every rate in @former { rate.until < closing } { result == @current }
  claim every at, rate in @former {
    if closing <= rate.until and every earlier in @former[..at] { earlier.until < closing } {
      result == rate.nightly_rate
    }
  }

  @former.first_where(rate => closing <= rate.until)?.nightly_rate else @current
}

// Once the old rate has been kept, no new one can alter the price of a night that had closed.
pub proof fn change_spares_closed_nights(was: Rates, now: Rates, until: Closing, closing: Closing) {
  require now.former == was.former + [FormerRate { until, nightly_rate: was.current }]

  claim if closing <= until { now.at(closing) == was.at(closing) }
}

// Leaves out the rates that had ended before the `first` night that's wanted.
pub fn load(viewer: Viewer, edit tx: Tx, employer: Employer, first: Date) -> Rates {
  former = tx.all<FormerRate>("""
    select {camp.night_number} as night, last_hour as hour, nightly_rate
    from {access.visible_former_rates(viewer)}, lateral (select former_rate.last_night as night) until
    where employer_id = {employer.id} and last_night >= {first}
    order by last_night, last_hour
    """)

  Rates { former, current: employer.nightly_rate }
}
