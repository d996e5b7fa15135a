// No route should ever send the writes in these tests, so they go straight to the database.
import keys
import sql
import server/scenarios
import server/test_db
import ./schedule { Rotation }
import ./scenes {
  date, is_refused_by, is_transaction_refused_by, let_pass, new_employer, new_regular, new_room,
  put_schedule, run_sql, run_transaction, stretch, with_server,
}

with scenarios
with Keys, keys.KeyChecks = scenes.server_keys()

// Tonight is the 3rd. Worker 1 has room 1 from the 1st to the 4th. Worker 2 has no room on the 2nd
// or the 5th. Room 2 is empty.
fn with_camp(scene: fn()) {
  with_server(() => {
    (acme, room) = (new_employer("Acme"), new_room("A"))
    _ = new_regular(acme, "Ann", room, [stretch(1, 4)])
    _ = put_schedule(acme, new_regular(acme, "Bo", room, []), [], extra: [2, 5])
    let_pass(48h)
    run_sql("insert into room (name, cleaning_nights) values ('B', 1)")
    scene()
  })
}

fn insert(worker: Int, day: Int, room: Int) -> Sql {
  """
    insert into booking (employer_id, worker_id, night, regular_room_id, room_id)
    values (1, {worker}, {scenes.march(day)}, 1, {room})
    """
}

fn move(worker: Int, day: Int, room: Int?) -> Sql {
  "update booking set room_id = {room} where worker_id = {worker} and night = {scenes.march(day)}"
}

fn drop(worker: Int, day: Int) -> Sql {
  "delete from booking where worker_id = {worker} and night = {scenes.march(day)}"
}

fn clear_schedule(worker: Int) -> Sql { "update worker set schedule = default where id = {worker}" }

fn give_room_2(worker: Int) -> Sql { "update worker set regular_room_id = 2 where id = {worker}" }

test "the database refuses a second worker in a room, or one too soon after another" {
  with_camp(() => {
    expect is_refused_by("one_worker_a_night", insert(2, 4, room: 1))
    expect is_refused_by("moved_booking_leaves_cleaning_gap", move(2, 5, room: 1))
    run_sql(insert(2, 7, room: 1))
    expect is_refused_by("new_booking_leaves_cleaning_gap", insert(1, 6, room: 1))
    expect is_refused_by("new_booking_leaves_cleaning_gap", insert(1, 8, room: 1))
    run_sql(insert(1, 9, room: 1))
  })
}

fn insert_in_room_3(worker: Int, day: Int, check_in: Int, check_out: Int) -> Sql {
  """
    insert into booking (employer_id, worker_id, night, room_id, check_in_hour, check_out_hour)
    values (1, {worker}, {scenes.march(day)}, 3, {check_in}, {check_out})
    """
}

test "the database gives a room its cleaning hours on each side of a night" {
  with_camp(() => {
    _ = scenes.new_same_day_room("C", 6)
    run_sql(insert_in_room_3(1, 10, 18, 8))
    expect is_refused_by("new_booking_leaves_cleaning_gap", insert_in_room_3(2, 11, 13, 4))
    expect is_refused_by("new_booking_leaves_cleaning_gap", insert_in_room_3(2, 9, 23, 13))
    run_transaction([insert_in_room_3(2, 11, 14, 17), insert_in_room_3(2, 9, 12, 12)])

    later = [schedule_check_out_at(9, worker: 1), check_out_at(9, 1, day: 10)]
    expect is_transaction_refused_by("moved_booking_leaves_cleaning_gap", later)
  })
}

test "the database refuses a room with both kinds of cleaning, or neither" {
  with_camp(() => {
    expect is_refused_by("one_kind_of_cleaning", "update room set cleaning_hours = 4")
    expect is_refused_by("one_kind_of_cleaning", "insert into room (name) values ('C')")
  })
}

test "the database refuses to put a worker out of a room" {
  with_camp(() => {
    expect is_refused_by("nobody_is_put_out", move(1, 4, room: 2))
    run_sql(move(2, 5, room: 2))
    expect is_refused_by("nobody_is_put_out", move(2, 5, room: none))
  })
}

fn check_out_at(hour: Int, worker: Int, day: Int) -> Sql {
  """
    update booking set check_out_hour = {hour}
    where worker_id = {worker} and night = {scenes.march(day)}
    """
}

fn schedule_check_out_at(hour: Int, worker: Int) -> Sql {
  """
    update worker set schedule = schedule || jsonb_build_object('check_out_hour', {hour})
    where id = {worker}
    """
}

test "the database only lets an open night's hours change, and only to its own schedule's" {
  with_camp(() => {
    (own, other) = (schedule_check_out_at(9, worker: 1), schedule_check_out_at(9, worker: 2))
    expect is_transaction_refused_by("nobody_is_put_out", [other, check_out_at(9, 1, day: 4)])
    expect is_transaction_refused_by("nobody_is_put_out", [
      own,
      "update booking set check_out_hour = 9, room_id = 2 where night = '2027-03-04'",
    ])
    expect is_refused_by("hours_are_in_range", check_out_at(18, 1, day: 4))

    scenes.wait_for_time(3, "18:00")
    expect is_transaction_refused_by("_night_is_not_changed", [own, check_out_at(9, 1, day: 2)])
    expect is_transaction_refused_by("closed_night_is_not_changed", [
      own,
      check_out_at(9, 1, day: 3),
    ])
    run_transaction([own, check_out_at(9, 1, day: 4)])
  })
}

const drop_rule: Str = "only_own_change_drops_booking"

test "the database refuses to hand a room to someone else by booking both workers again" {
  with_camp(() => {
    swap = [drop(1, 4), drop(2, 5), insert(1, 4, room: 2), insert(2, 5, room: 1)]
    expect is_transaction_refused_by(drop_rule, swap)

    // It's no different if the schedule of the one who gains the room has changed.
    expect is_transaction_refused_by(drop_rule, [clear_schedule(2)] + swap)
    expect (scenes.chart(1), scenes.chart(2)) == ("AAAA", ".?..?")
  })
}

test "only a change to a worker's own schedule or regular room lets a booking go" {
  with_camp(() => {
    expect is_transaction_refused_by(drop_rule, [give_room_2(2), drop(1, 4)])

    // Bo has no room on this night, but would lose his place in line.
    expect is_refused_by(drop_rule, drop(2, 5))

    run_transaction([drop(1, 4), give_room_2(1)])
    run_transaction([drop(2, 5), clear_schedule(2)])
  })
}

test "a worker's new hours only let their own bookings go, and only those that have a room" {
  with_camp(() => {
    for lost in [drop(1, 4), drop(2, 5)] {
      expect is_transaction_refused_by(drop_rule, [schedule_check_out_at(9, worker: 2), lost])
    }

    run_transaction([schedule_check_out_at(9, worker: 1), drop(1, 4)])
  })
}

// The rule works out a schedule's nights in SQL, so this compares it with the server's own answer.
test "the database keeps just the nights that a schedule has" {
  // Postgres has no year 0, but a rotation may begin then.
  first = each("2027-03-03", "2027-02-20", "0000-02-29", "0001-01-01")
  with_server(() => {
    (acme, room) = (new_employer("Acme"), new_room("A"))
    ann = new_regular(acme, "Ann", room, [stretch(1, 22)])
    early = scenes.rotation(1, 12, 3, 2)
    began = Rotation { ..early, first_night: date(first) }
    ended = Rotation { ..early, first_night: date("0000-01-01"), last_night: date("0000-01-02") }

    // This drops the nights that it lacks, which the rule has to allow.
    rotations = [scenes.rotation(15, 19, 2, 2), ended, began]
    expect put_schedule(acme, ann, rotations, [22]).status() == 200

    chart = scenes.chart(ann)
    for day in 1..=22 {
      if chart[day - 1] != '.' { expect is_refused_by(drop_rule, drop(ann, day)) }
    }
  })
}

test "the database refuses to book a night twice, or to change a past one" {
  with_camp(() => {
    expect is_refused_by("one_booking_a_night", insert(1, 4, room: 2))
    expect is_refused_by("past_night_is_not_added", insert(2, 1, room: 2))
    expect is_refused_by("past_night_is_not_changed", move(2, 2, room: 2))

    // Without their schedules, only the date keeps a booking from being dropped.
    run_transaction([clear_schedule(1), clear_schedule(2)])
    expect is_refused_by(
      "past_night_is_not_removed",
      "delete from booking where night = '2027-03-02'",
    )
    run_sql("delete from booking where night = '2027-03-03'")
  })
}

test "the database keeps the rate of the nights that have closed, whoever changes it" {
  with_camp(() => {
    run_transaction(["update employer set name = 'Apex'", "update room set name = name || '1'"])
    expect test_db.rows("select * from former_rate").is_empty()

    run_transaction([
      "update employer set nightly_rate = 1",
      "update employer set nightly_rate = 2",
    ])
    expect test_db.rows("select * from former_rate") == [["1", "2027-03-02", "150.50", "18"]]
    expect is_refused_by("former_rate_is_not_changed", "update former_rate set nightly_rate = 1")
    expect is_refused_by("former_rate_is_not_removed", "delete from former_rate")

    // Ann had two nights at the old rate, and two at the new one.
    let_pass(72h)
    expect scenes.read_bill().total == "305.00"
  })
}

test "the database gives a night that gets its room after its closing time the rate of that moment" {
  with_camp(() => {
    scenes.wait_for_time(5, "18:00")
    run_transaction(["update employer set nightly_rate = 1", move(2, 5, room: 2)])
    run_transaction(["update employer set nightly_rate = 20", insert(1, 5, room: 1)])
    run_sql("update employer set nightly_rate = 300")
    for (worker, rule) in [(1, "closed_night_is_not_changed"), (2, "nobody_is_put_out")] {
      expect is_refused_by(
        rule,
        "update booking set late_rate = 0 where night = '2027-03-05' and worker_id = {worker}",
      )
    }

    let_pass(24h)
    expect scenes.read_bill().amounts() == ["622.00", "1.00"]
  })
}

test "the database refuses a cleaning that doesn't fit, until the later night has closed" {
  with_camp(() => {
    _ = scenes.new_same_day_room("C")
    run_transaction([insert_in_room_3(1, 10, 18, 8), insert_in_room_3(2, 11, 14, 4)])
    rule = "new_cleaning_fits_open_nights"
    whole_night: Sql = "update room set cleaning_nights = 1, cleaning_hours = null where id = 3"

    scenes.wait_for_time(11, "13:59")
    run_sql("update room set cleaning_hours = 6 where id = 3")
    expect is_refused_by(rule, "update room set cleaning_hours = 7 where id = 3")
    expect is_refused_by(rule, whole_night)

    scenes.wait_for_time(11, "14:00")
    run_sql(whole_night)
  })
}

test "the database refuses a new room whose name is blank, or looks like another's" {
  with_camp(() => {
    for name in ["a", " B\t", "\u{a0}"] {
      add: Sql = "insert into room (name, cleaning_nights) values ({name}, 1)"
      expect is_refused_by("new_room_has_its_own_name", add)
    }
  })
}

test "the database refuses to remove a room that a worker or a night has" {
  with_camp(() => {
    remove: Sql = "delete from room where id = 2"
    wait_for_it: Sql = """
      insert into booking (employer_id, worker_id, night, regular_room_id)
      values (1, 1, '2027-03-09', 2)
      """
    expect is_transaction_refused_by("worker_regular_room_id_fkey", [give_room_2(1), remove])
    expect is_transaction_refused_by("booking_room_id_fkey", [move(2, 5, room: 2), remove])
    expect is_transaction_refused_by("booking_regular_room_id_fkey", [wait_for_it, remove])
    run_sql(remove)
  })
}

// ## The list of what's in force

const source: Str = embed "database.stet"

// What comes before the colon in each item of the file's first comment.
fn listed_as_in_force() -> List<Text> {
  (comment, _) = source.cut_text("\nimport ")
  items = comment.replace("\n//   ", " ").split_text("\n// - ")
  items[1..].map(item => copy item.split_text(":")[0])
}

test "database.stet lists just the tables, columns, rules and triggers that are in force" {
  with_server(() => {
    // The server library's names begin with st_, apart from its table of idempotency keys.
    found = test_db.rows("""
      select table_name || ' (' || string_agg(column_name, ', ' order by ordinal_position) || ')'
      from information_schema.columns
      where table_schema = 'public' and table_name !~ '^st_' and table_name <> 'acted_once'
      group by table_name
      union select substring(tgname from '^st_rule_(.*)_[0-9]+$') from pg_trigger where tgname ~ '^st_rule_'
      union select tgname::text from pg_trigger where not tgisinternal and tgname !~ '^st_'
      """)
    expect listed_as_in_force().sorted() == found.filter_map(row => copy row[0]).sorted()
  })
}
