// The date at the camp. It comes from the database, so that every copy of the server agrees on it.
import sql { Row }
import time { Date }
import server/db { Tx }
import server/row

const camp_zone: Sql = "'America/Edmonton'"
const camp_time: Sql = "(now() at time zone {camp_zone})"

// This is the first night that can still be added. It moves on at midnight.
pub fn tonight(edit tx: Tx) -> Date { row.required(tx.one<Date>("select {camp_time}::date")) }

// `last_evening` is the last date whose 18:00 has come. Its night is closed for whoever has a room.
pub data Now is Row { tonight: Date, last_evening: Date }

// A change may have waited for its turn while a night closed, so that goes by the time of this
// call, and not by when the transaction began.
pub fn now(edit tx: Tx) -> Now {
  row.required(tx.one<Now>("""
    select {camp_time}::date as tonight,
      (clock_timestamp() at time zone {camp_zone} - interval '18 hours')::date as last_evening
    """))
}

// A night is over at 06:00. That's well after the last change to it could have been committed, so a
// night that has been billed stays as it was.
pub fn last_finished_night(edit tx: Tx) -> Date {
  row.required(tx.one<Date>("select ({camp_time} - interval '6 hours')::date - 1"))
}
