// No route should ever send these writes, so they go straight to the database.
import keys
import sql
import server/scenarios
import ./scenes {
  let_pass, new_employer, new_regular, new_room, put_schedule, run_sql, stretch, with_server,
}

with scenarios
with Keys, keys.KeyChecks = scenes.server_keys()

// Tonight is the 3rd. Worker 1 has room 1 from the 1st to the 4th. Worker 2 has no room on the 2nd
// or the 5th. Room 2 is empty.
fn with_camp(scene: fn()) {
  with_server(() => {
    (acme, room) = (new_employer("Acme"), new_room("A"))
    _ = new_regular(acme, "Ann", room, [stretch(1, 4)])
    _ = put_schedule(acme, new_regular(acme, "Bo", room, []), [], extra: [2, 5])
    let_pass(48h)
    run_sql("insert into room (name, cleaning_nights) values ('B', 1)")
    scene()
  })
}

fn is_refused_by(rule: Str, statement: Sql) -> Bool {
  run_sql(statement) catch e { return "{e.detail()}".contains(rule) }
  false
}

fn insert(worker: Int, day: Int, room: Int) -> Sql {
  """
    insert into booking (employer_id, worker_id, night, regular_room_id, room_id)
    values (1, {worker}, {scenes.march(day)}, 1, {room})
    """
}

fn move(worker: Int, day: Int, room: Int?) -> Sql {
  "update booking set room_id = {room} where worker_id = {worker} and night = {scenes.march(day)}"
}

test "the database refuses a second worker in a room, or one too soon after another" {
  with_camp(() => {
    expect is_refused_by("one_worker_a_night", insert(2, 4, room: 1))
    expect is_refused_by("moved_booking_leaves_cleaning_gap", move(2, 5, room: 1))
    run_sql(insert(2, 7, room: 1))
    expect is_refused_by("new_booking_leaves_cleaning_gap", insert(1, 6, room: 1))
    expect is_refused_by("new_booking_leaves_cleaning_gap", insert(1, 8, room: 1))
    run_sql(insert(1, 9, room: 1))
  })
}

test "the database refuses to put a worker out of a room" {
  with_camp(() => {
    expect is_refused_by("nobody_is_put_out", move(1, 4, room: 2))
    run_sql(move(2, 5, room: 2))
    expect is_refused_by("nobody_is_put_out", move(2, 5, room: none))
  })
}

test "the database refuses to book a night twice, or to change a past one" {
  with_camp(() => {
    expect is_refused_by("one_booking_a_night", insert(1, 4, room: 2))
    expect is_refused_by("past_night_is_not_added", insert(2, 1, room: 2))
    expect is_refused_by("past_night_is_not_changed", move(2, 2, room: 2))
    expect is_refused_by(
      "past_night_is_not_removed",
      "delete from booking where night = '2027-03-02'",
    )
    run_sql("delete from booking where night = '2027-03-03'")
  })
}
