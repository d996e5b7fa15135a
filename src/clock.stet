// The date at the camp. It comes from the database, so that every copy of the server agrees on it.
import sql
import time { Date }
import server/db { Tx }
import server/row

const camp_time: Sql = "(now() at time zone 'America/Edmonton')"

// This is the first night that can still be changed. It moves on at midnight.
pub fn tonight(edit tx: Tx) -> Date { row.required(tx.one<Date>("select {camp_time}::date")) }
