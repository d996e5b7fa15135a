// Tests of the whole server. Most make random changes with driver.tests, which checks NOTES.md's
// rules against model.tests after each one.
import json
import keys
import random
import tasks
import server/scenarios { TestClient }
import server/test_db
import ./driver {
  Driver, Stop, check_camp, draw_old_camp, is_saved, read_nights, rows_of, worker_count,
}
import ./model { Camp, Plan, Slept, by_date }
import ./scenes { OldVersion, manager, march, new_employer, with_server }

with scenarios
with Keys, keys.KeyChecks = scenes.server_keys()

test "every rule holds after each change, and the bills match the nights" (seed: u64) {
  set_time_limit(5m)
  with_server(() => {
    var driver = Driver(seed)
    for step in 1..=40 {
      driver.make_random_change()
      if step % 10 == 0 { driver.check_occupancy() }
    }

    driver.check_bills()
  })
}

test "spare rooms are lent first, and a room is withdrawn just when it's unused" (seed: u64) {
  set_time_limit(5m)
  with_server(() => {
    var driver = Driver(seed, last_day: 8)
    for _ in 0..4 { driver.add_room(1) }
    for _ in 0..40 {
      driver.make_random_change()
      room = driver.draw_room()
      if driver.withdraw(room) {
        cleaning_nights = 1 + driver.below(2)
        driver.add_room(cleaning_nights)
        driver.check_change()
      }
    }
  })
}

// ## As nights close
// With only a few days to choose from, most changes touch tonight.

// Just before and at 18:00, when the last of a day's nights close.
const around_evening = [Stop { hour: 17, minutes: [55] }, Stop { hour: 18, minutes: [0] }]

test "a closed night keeps its room and is billed once, whatever changes afterwards" (seed: u64) {
  set_time_limit(5m)
  with_server(() => {
    var driver = Driver(seed, last_day: 4)
    driver.go_through_days(4, around_evening, now => {
      is_evening = now.camp.hour == 18
      for _ in 0..if is_evening { 10 } else { 6 } { now.make_random_change() }
      if is_evening { now.check_occupancy() }
    })

    driver.check_bills()
  })
}

test "every rule holds as hours and cleanings change, before and after 18:00" (seed: u64) {
  set_time_limit(5m)
  with_server(() => {
    var driver = Driver(seed, last_day: 6)
    driver.start_using_hours()
    driver.go_through_days(4, around_evening, now => {
      for _ in 0..3 {
        for _ in 0..2 { now.make_random_change() }
        now.change_random_cleaning()
      }

      for days_ahead in -1..=2 { now.check_housekeeping(days_ahead) }
    })

    driver.check_bills()
  })
}

test "each night is billed at the rate that it closed at, however rates change" (seed: u64) {
  set_time_limit(5m)
  with_server(() => {
    var driver = Driver(seed, last_day: 3)
    driver.go_through_days(3, around_evening, now => {
      for _ in 0..6 {
        now.make_random_change()
        if now.below(2) == 0 { now.change_random_rate() }
      }
    })

    driver.check_bills()
  })
}

test "a night keeps its room, its hours and its price from its check-in hour on" (seed: u64) {
  set_time_limit(5m)
  afternoon = [11, 12, 13, 14, 15, 16, 17, 18].map(hour => Stop { hour, minutes: [0, 55] })
  with_server(() => {
    var driver = Driver(seed, last_day: 3)
    driver.start_using_hours()
    driver.go_through_days(2, afternoon, now => {
      for _ in 0..2 { now.make_random_change() }
      if now.below(3) == 0 { now.change_random_cleaning() } else { now.change_random_rate() }
      if now.camp.hour == 18 { now.check_housekeeping(days_ahead: 1) }
    })

    driver.check_bills()
  })
}

// ## A tangled camp
// With nine workers and scattered nights, many are guests in a room whose regular is a guest too.

test "workers go back in the order that they were booked, and all do once they fit" (seed: u64) {
  set_time_limit(5m)
  uses_hours = each(false, true)
  with_server(() => {
    var driver = Driver(seed, workers: 9)
    if uses_hours { driver.start_using_hours() }
    var in_order = List<Slept>()
    for _ in 0..60 {
      var days = List<Int>()
      for _ in 0..driver.below(9) { days.push(1 + driver.below(14)) }
      worker = 1 + driver.below(9)
      driver.draw_new_hours(worker)
      driver.give_nights(edit in_order, worker, days)
    }

    // Each worker gives up the nights that clash with a roommate's, so every pairing fits.
    for worker in 1..=9 {
      room = driver.camp.regular(worker) else panic("they all have one")
      roommates = driver.camp.nights.filter(night => driver.camp.regular(night.worker) == room)
      kept = roommates.filter(night => {
        night.worker == worker
          and not roommates.any(other => driver.camp.are_too_near(room, night, other))
      })

      driver.give_nights(edit in_order, worker, kept.map(night => night.day))
    }

    expect driver.camp.collisions() == []
  })
}

test "a waiting worker is lent the room that's free the longest, however the stay was booked" (
  seed: u64,
) {
  set_time_limit(5m)
  with_server(() => {
    var driver = Driver(seed, workers: 12), in_order = List<Slept>()

    // Workers 3, 6, 9 and 12 share the first room, which the last of them never leaves.
    all_days: List<Int> = [1, 2, 3, 4, 5, 6, 7, 8]
    driver.give_nights(edit in_order, 12, all_days)
    for _ in 0..3 {
      // Worker 9 has to go from one of the other two rooms to the next, and so holds up both.
      ends = if driver.below(2) == 0 { [1, 8] } else { [8, 1] }
      for worker in [1, 2] {
        driver.give_nights(edit in_order, worker, [ends[worker - 1]])
      }

      driver.give_nights(edit in_order, 9, all_days)

      var wanted = Map<Int, List<Int>>()
      for _ in 0..10 {
        worker = if driver.below(3) == 0 { 3 } else { 6 }
        edit days = wanted.get_or_insert(worker, [])
        days.push(1 + driver.below(8))
        driver.give_nights(edit in_order, worker, days)
      }

      for worker in [9, 3, 6, 1, 2] { driver.give_nights(edit in_order, worker, []) }
    }
  })
}

// ## Upgrades

test "whatever an older version left, every rule holds by the first answer" (seed: u64) {
  set_time_limit(5m)
  (version, has_hours) = each((OldVersion.first, false), (OldVersion.before_check_in_closed, true))
  var rng = random.new(seed)
  old_camp = Camp { ..draw_old_camp(edit rng, has_hours), today: 2, hour: 10 + rng.below(10) }
  scenes.with_upgrade(version, rows_of(old_camp, has_hours), autostart: false, () => {
    var camp = copy old_camp
    camp.note_settled()
    expected = by_date(camp.lend_rooms(camp.send_all_back(camp.nights)))

    scenes.wait_for_time(camp.today, "{camp.hour}:00")
    expect scenarios.becomes_true(1m, () => manager().get("/healthz").end is :status(200))
    camp.nights = read_nights()
    expect camp.nights == expected
    camp.note_settled()
    check_camp(camp)
  })
}

// ## Races

test "every rule holds when changes race each other, fail and are sent again" {
  set_time_limit(5m)
  with_server(() => {
    var driver = Driver(seed: 1)
    var earlier = List<Plan>()
    for id in 1..=worker_count {
      plan = driver.draw_plan(id)
      driver.reschedule(plan)
      earlier.push(plan)
    }

    var plans = List<Plan>()
    for id in 1..=4 { plans.push(driver.draw_plan(id)) }

    // Rule 3 is only put to the test if these want a room that an unchanged worker has.
    driver.camp.nights = read_nights()
    var wanted = copy driver.camp
    for plan in plans { wanted.note_plan(plan) }
    expect driver.camp.nights.any(
      held => held.worker > plans.size and plans.any(plan => {
        held.room == driver.camp.regular(plan.worker) and wanted.has_night(plan.worker, held.day)
      })
    )

    replies = simulate(() => tasks.map_index(plans.size, i => driver.send(plans[i])))
    scenes.let_writes_end()

    // A change that got no answer, or an error, may have been saved, but then all of it was. So
    // whichever schedule a worker has now, the nights have to match it.
    for i, plan in plans {
      if replies[i].end is :status(200) { expect is_saved(plan) }
      if is_saved(plan) { driver.camp.note_plan(plan) } else { expect is_saved(earlier[i]) }
    }

    before = replace(edit driver.camp.nights, read_nights())
    check_camp(driver.camp)
    driver.camp.check_rooms_are_kept(before, none)

    for plan in plans {
      was_saved = is_saved(plan)
      nights = copy driver.camp.nights
      driver.reschedule(plan)
      driver.check_change()
      if was_saved { expect driver.camp.nights == nights }
    }
  })
}

// ## Limits and settings

// Sends a schedule as it's written, since the type can't hold one that's over a limit.
fn send_schedule(employer: TestClient, rotations: [Text], extra_nights: [Text] = []) -> Int {
  body = "\{\"rotations\":[{rotations.join(",")}],\"extra_nights\":[{extra_nights.join(",")}]}"
  employer.put("/workers/1/schedule", body).status()
}

fn rotation_json(first: Int, last: Int, nights_on: Int, nights_off: Int) -> Text {
  json.object()
    .text("first_night", "{march(first)}")
    .text("last_night", "{march(last)}")
    .int("nights_on", nights_on)
    .int("nights_off", nights_off)
    .finish()
}

test "each limit is accepted, and one more is refused" {
  (over, changed, added) = each((0, 200, 201), (1, 400, 400))
  with_server(() => {
    acme = new_employer("Acme", "185.00")
    _ = scenes.new_worker(acme, "Ann")

    rotations = List.filled_by(100 + over, i => rotation_json(i + 1, i + 1, 1, 0))
    expect send_schedule(acme, rotations) == changed
    extra_nights = List.filled_by(1000 + over, i => "\"{march(1 + i % 700)}\"")
    expect send_schedule(acme, [], extra_nights) == changed
    expect send_schedule(acme, [rotation_json(1, 400, 365 + over, 1)]) == changed
    expect send_schedule(acme, [rotation_json(1, 400, 1, 365 + over)]) == changed
    expect acme.get("/occupancy?from={march(1)}&through={march(1000 + over)}").status() == changed

    name = "é".repeat(100 + over)
    named = json.object().text("name", name).finish()
    expect manager().post("/rooms", named).status() == added
    expect acme.post("/workers", named).status() == added
    employer = json.object().text("name", name).int("nightly_rate", 185).finish()
    expect manager().post("/employers", employer).status() == added
  })
}

fn count_tables() -> Size {
  test_db.rows("select 1 from pg_tables where schemaname = 'public'").size
}

test "without a manager's token of 16 bytes, the server says so and makes no tables" {
  token: Str? = each(none, "fifteen-bytes-x")
  with Keys, keys.KeyChecks = scenes.server_keys(token) {
    test_db.run(main, [], autostart: false, () => {
      ended = scenarios.run_command("")
      expect ended.exit_code != 0 and ended.stderr.contains("MANAGER_TOKEN")
      expect count_tables() == 0
    })
  }
}

test "with a manager's token of 16 bytes, the server starts" {
  with Keys, keys.KeyChecks = scenes.server_keys("sixteen-bytes-xx") {
    test_db.run(main, [], () => {
      expect scenarios.anonymous().get("/healthz").status() == 200
      expect count_tables() > 0
    })
  }
}
