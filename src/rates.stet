// The rates that an employer has had, and which of them goes with a night.
import sql { Row }
import time { Date }
import server/db { Tx }
import ./access { Viewer }
import ./employers { Employer, NightlyRate }
import ./schedule { Night }

// `last_night` is the last date whose 18:00 had come when this rate was replaced.
pub data FormerRate is Row { last_night: Night, nightly_rate: NightlyRate }

// The oldest of the former rates is first.
pub data Rates { former: List<FormerRate>, current: NightlyRate }

// The rate at 18:00 on that date, or the current one if that's still to come.
pub fn Rates.on(self, night: Night) -> NightlyRate {
  claim if every rate in @former { rate.last_night < night } { result == @current }
  claim every at, rate in @former {
    if night <= rate.last_night and every earlier in @former[..at] { earlier.last_night < night } {
      result == rate.nightly_rate
    }
  }

  @former.first_where(rate => night <= rate.last_night)?.nightly_rate else @current
}

// Once the old rate has been kept, no new one can alter the price of a night that had begun.
pub proof fn change_spares_begun_nights(was: Rates, now: Rates, last_evening: Night, night: Night) {
  require now.former
    == was.former + [FormerRate { last_night: last_evening, nightly_rate: was.current }]

  claim if night <= last_evening { now.on(night) == was.on(night) }
}

// Leaves out the rates that had ended before the `first` night that's wanted.
pub fn load(viewer: Viewer, edit tx: Tx, employer: Employer, first: Date) -> Rates {
  former = tx.all<FormerRate>("""
    select last_night - date '1970-01-01' as last_night, nightly_rate
    from {access.visible_former_rates(viewer)}
    where employer_id = {employer.id} and last_night >= {first}
    order by last_night
    """)

  Rates { former, current: employer.nightly_rate }
}
