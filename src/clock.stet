// The date at the camp. It comes from the database, so that every copy of the server agrees on it.
import sql { Row }
import time { Date }
import server/db { Tx }
import server/row
import ./camp
import ./schedule { CheckInHour, Night }

const camp_zone: Sql = "'America/Edmonton'"
const camp_time: Sql = "(now() at time zone {camp_zone})"

// This is the first night that can still be added. It moves on at midnight.
pub fn tonight(edit tx: Tx) -> Date { row.required(tx.one<Date>("select {camp_time}::date")) }

pub type ClosingHour = Int where 12 <= it <= 18

// A time at which nights close, which is an hour on their own date.
pub data Closing is Row { night: Night, hour: ClosingHour }
pub Closing is Ordered

// A night that has a room closes at its check-in hour, or at 18:00 if that's earlier.
pub fn Closing.new(night: Night, check_in_hour: CheckInHour) -> Closing {
  Closing { night, hour: min(check_in_hour, 18) }
}

// `last_closing` is the latest that has come. Until noon, that's yesterday's 18:00.
pub data Now is Row { tonight: Date, last_closing: Closing }

// A change may have waited for its turn while a night closed, so that goes by the time of this
// call, and not by when the transaction began.
pub fn now(edit tx: Tx) -> Now {
  row.required(tx.one<Now>("""
    select {camp_time}::date as tonight, {camp.night_number} as night,
      least(12 + extract(hour from since_noon)::int, 18) as hour
    from (select clock_timestamp() at time zone {camp_zone} - interval '12 hours' as since_noon) clock,
      lateral (select clock.since_noon::date as night) closing
    """))
}

// A night is over at 06:00. That's well after the last change to it could have been committed, so a
// night that has been billed stays as it was.
pub fn last_finished_night(edit tx: Tx) -> Date {
  row.required(tx.one<Date>("select ({camp_time} - interval '6 hours')::date - 1"))
}
