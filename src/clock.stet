// The date at the camp. It comes from the database, so that every copy of the server agrees on it.
import sql
import time { Date }
import server/db { Tx }
import server/row

const camp_time: Sql = "(now() at time zone 'America/Edmonton')"

// This is the first night that can still be changed. It moves on at midnight.
pub fn tonight(edit tx: Tx) -> Date { row.required(tx.one<Date>("select {camp_time}::date")) }

// A night is over at 06:00. That's well after the last change to it could have been committed, so a
// night that has been billed stays as it was.
pub fn last_finished_night(edit tx: Tx) -> Date {
  row.required(tx.one<Date>("select ({camp_time} - interval '6 hours')::date - 1"))
}
