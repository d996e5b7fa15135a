// Every change to bookings is made here. This file has the order of a change's steps, and its parts
// load what each step needs and save what it decides. calendar.stet, lending.stet and
// returning.stet decide who has a room.
//
// Each change leaves no collision that could be mended. So the next only looks at the rooms that it
// frees, and tries the earlier collisions in the order that they were booked.
import json
import sql { Row }
import time { Date }
import server/db { Tx }
import server/http
import ./access { Bookings, Turn }
import ./calendar { Calendar, RoomId, Sleeper, WorkerId }
import ./camp { Room, night_number }
import ./lending { Loans, Vacancies }
import ./returning { Displaced }
import ./schedule { Night, Schedule }

part planner/own_nights
part planner/going_back
part planner/waiting
part planner/offer
part planner/calendars
part planner/bookings

// For the routes that call this module. A search for temporary rooms may load two years of every
// room's calendar. Changes take turns, so only one request uses this much at a time.
pub const route_limits = http.Options { cpu: 10s, memory: 1 << 30 }

// A worker, with the schedule and the regular room that their bookings come from.
pub data ScheduledWorker is Row {
  id: WorkerId,
  employer_id: Int,
  regular_room_id: RoomId?,
  schedule: json.AsText<Schedule>,
}

// All of a worker's open nights have their schedule's hours.
fn ScheduledWorker.sleeper(self) -> Sleeper {
  Sleeper {
    worker_id: @id,
    check_in_hour: @schedule.value.check_in_hour,
    check_out_hour: @schedule.value.check_out_hour,
  }
}

// Books the worker's new schedule from tonight on. Nights that were already booked keep their
// rooms, unless new hours don't fit there. A closed night stays, whether it's wanted or not.
pub fn reschedule(edit tx: Tx, turn: Turn, worker: ScheduledWorker) {
  wanted = worker.schedule.value.upcoming_nights(turn.now.tonight.day_number())
  var freed = drop_unwanted_nights(edit tx, turn, worker, wanted)
  has_new_hours = has_outdated_nights(edit tx, turn, worker)
  if has_new_hours { freed += change_hours(edit tx, turn, worker) }

  new_nights = find_new_nights(edit tx, turn, worker, wanted)
  hand_out_rooms(edit tx, turn, freed, worker, new_nights, has_new_hours)
}

// Books all of the worker's open nights again, once their regular room has changed.
pub fn rehouse(edit tx: Tx, turn: Turn, worker: ScheduledWorker) {
  nights = load_open_nights(edit tx, turn, worker)
  freed = release(edit tx, open_bookings(turn, worker))
  hand_out_rooms(edit tx, turn, freed, worker, nights, has_new_hours: false)
}

// Hands out any space that these rooms have, as a change of cleaning may make.
pub fn fill_rooms(edit tx: Tx, turn: Turn, room_ids: [RoomId]) {
  vacated = bring_back_regulars(edit tx, turn, room_ids)
  offer_to_waiting(edit tx, turn, vacated)
}

// Lends these rooms for any collisions that have no room yet.
pub fn offer_to_waiting(edit tx: Tx, turn: Turn, room_ids: [RoomId]) {
  _ = lend_to_waiting(edit tx, turn, Offer { freed: copy room_ids }, UnbookedNights {})
}

// Fills every room, if a migration has asked for that and no copy of the server has done it yet.
// One that starts meanwhile waits for the row that this deletes.
pub fn repair_after_upgrade(edit tx: Tx) {
  if tx.execute_and_count("delete from {access.pending_repairs()}") == 0 { return }

  // In a large camp, this may compute for longer between statements than a request ever does.
  tx.execute("set local idle_in_transaction_session_timeout = '5min'")
  turn = access.take_turn(edit tx)
  room_ids = tx.all<RoomId>("select id from {access.rooms()}")
  fill_rooms(edit tx, turn, room_ids)
}

// Hands out the rooms in which nights were `freed`, and books the worker's new `nights`.
//
// The order decides who gets a room that two people want. A room's regulars come before guests, and
// in each of those groups the worker whose schedule changed comes last.
fn hand_out_rooms(
  edit tx: Tx,
  turn: Turn,
  freed: [RoomId],
  worker: ScheduledWorker,
  nights: [Night],
  has_new_hours: Bool,
) {
  vacated = bring_back_regulars(edit tx, turn, freed)
  room_id = worker.regular_room_id else {
    offer_to_waiting(edit tx, turn, vacated)

    // A worker isn't housed until the manager has given them a room.
    insert_bookings(edit tx, turn, worker, nights, _ => none)
    return
  }

  unbooked = book_regular_room(edit tx, turn, worker, room_id, nights)
  offer = make_offer(edit tx, turn, vacated, worker, has_new_hours)
  loans = lend_to_waiting(edit tx, turn, offer, unbooked)
  book_temporary_rooms(edit tx, turn, worker, unbooked.nights, loans)
}
