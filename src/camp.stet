// The camp's own ideas, for the code that reads and writes its rows: a room and its cleaning, a
// night's number, a night that's open or settled, a collision, and two nights that are too near.
import json { Json }
import sql { Row }
import time { Date }
import server/row_ids { Id }
import ./access { Bookings, Rooms }
import ./calendar { Cleaning, CleaningHours, CleaningNights }
import ./clock { Closing, Now }
import ./schedule { CheckInHour, Night }

// ## Rooms

pub data Room is Row {
  id: Id<Rooms>,
  name: Text,
  cleaning_nights: CleaningNights?,
  cleaning_hours: CleaningHours?,
}

pub Room is Json { writes_null = true }

pub fn Room.cleaning(self) -> Cleaning {
  cleaning_from_fields(@cleaning_nights, @cleaning_hours)
    else panic("the database gives a room one or the other")
}

// Rows and requests have a cleaning as a pair of fields. Returns none if both are given.
pub fn cleaning_from_fields(
  nights: CleaningNights?,
  hours: CleaningHours?,
  if_neither: Cleaning? = none,
) -> Cleaning? {
  match (nights, hours) {
    (some(count), none) => :nights(count)
    (none, some(count)) => :hours(count)
    (none, none) => if_neither
    (some(_), some(_)) => none
  }
}

pub fn cleaning_to_fields(cleaning: Cleaning) -> (CleaningNights?, CleaningHours?) {
  match cleaning {
    :nights(count) => (count, none)
    :hours(count) => (none, count)
  }
}

// ## Nights

// A statement's date that's named `night`, as a Night.
pub const night_number: Sql = "(night - date '1970-01-01')"

// Whether a booking can still be dropped or moved, since its night is neither past nor closed.
pub fn is_open(now: Now) -> sql.Where<Bookings> {
  (night, hour) = (Date.from_day_number(now.last_closing.night), now.last_closing.hour)
  """
    night >= {now.tonight}
      and (room_id is null or (night, least(check_in_hour, 18)) > ({night}::date, {hour}))
    """
}

// Whether a night that has a room is past or closed, which is to say that it isn't open.
pub fn is_settled(now: Now, night: Night, check_in_hour: CheckInHour) -> Bool {
  Closing(night, check_in_hour) <= now.last_closing
}

// Whether a booking lacks its regular room, and so has a temporary one or none. The database's
// indexes of collisions only serve a statement that has this very condition.
pub fn is_collision() -> sql.Where<Bookings> { "room_id is distinct from regular_room_id" }

// Whether `booking` and `other` can't both have `room`, which are three of a statement's rows. It's
// calendar.stet's rule, written so that an index by night can find `other`.
pub const are_too_near: Sql = """
  (other.worker_id <> booking.worker_id
    and other.night between booking.night - coalesce(room.cleaning_nights, 1)
      and booking.night + coalesce(room.cleaning_nights, 1)
    and case
      when room.cleaning_hours is null or other.night = booking.night then true
      when other.night < booking.night
        then booking.check_in_hour - other.check_out_hour < room.cleaning_hours
      else other.check_in_hour - booking.check_out_hour < room.cleaning_hours
    end)
  """
