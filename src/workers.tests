import keys
import tasks
import server/scenarios
import server/test_db
import ./scenes {
  let_pass, manager, new_employer, new_worker, put_schedule, rotation, stretch, with_server,
}

with scenarios
with Keys, keys.KeyChecks = scenes.server_keys()

test "an employer adds and sees its own workers, and the manager sees them all" {
  with_server(() => {
    (acme, bolt) = (new_employer("Acme"), new_employer("Bolt"))
    _ = (new_worker(acme, "Ann"), new_worker(bolt, "Bo"))
    expect bolt.get("/workers").json_at("items")
      == `[{"id":2,"employer_id":2,"name":"Bo","regular_room_id":null}]`
    expect manager().get("/workers").int_at("items.size") == 2
    expect manager().post("/workers", `{"name":"Cy"}`).status() == 403
  })
}

// This runs many times, and loses a different reply each time.
test "a retry doesn't add a worker twice, even if a reply is lost" {
  with_server(() => {
    acme = new_employer("Acme").with_header("idempotency-key", "k")
    _ = simulate(only: [:lost_reply], () => acme.post("/workers", `{"name":"Ann"}`))
    expect acme.post("/workers", `{"name":"Ann"}`).status() == 201
    expect acme.get("/workers").int_at("items.size") == 1
  })
}

test "two requests at once can't pass an employer's quota" {
  with_server(() => {
    acme = new_employer("Acme")
    scenes.run_sql(
      "insert into worker (employer_id, name) select 1, n from generate_series(2, 20000) n"
    )
    statuses = tasks.map_index(2, _ => acme.post("/workers", `{"name":"Ann"}`).status())
    expect statuses.sorted() == [201, 409]
  })
}

// ## Schedules

fn booked_days() -> List<Int> {
  listed = manager().get("/nights?from=2027-01-01")
  List.filled_by(
    listed.int_at("items.size"),
    i => listed.text_at("items.{i}.night")[8..].to_int() else panic("that's a date"),
  )
}

test "a schedule books its nights, reads back, and is replaced whole" {
  with_server(() => {
    acme = new_employer("Acme")
    ann = new_worker(acme, "Ann")
    expect put_schedule(acme, ann, [rotation(2, 9, 2, 3)], [5]).status() == 200
    expect booked_days() == [2, 3, 5, 7, 8]
    expect acme.get("/workers/{ann}/schedule").text_at("extra_nights.0") == "2027-03-05"
    expect acme.get("/nights?from=2027-03-03&through=2027-03-07").int_at("items.size") == 3

    _ = put_schedule(acme, ann, [stretch(3, 4)])
    expect booked_days() == [3, 4]
  })
}

test "a schedule that's refused changes nothing" {
  with_server(() => {
    (acme, bolt) = (new_employer("Acme"), new_employer("Bolt"))
    ann = new_worker(acme, "Ann")
    _ = put_schedule(acme, ann, [stretch(1, 2)])
    expect put_schedule(acme, ann, [stretch(3, 5), stretch(5, 6)]).contains("rotations_overlap")
    expect put_schedule(acme, ann, [], [0]).status() == 400
    expect acme.put("/workers/{ann}/schedule", "\{}").status() == 400
    expect put_schedule(bolt, ann, []).status() == 404
    expect put_schedule(manager(), ann, []).status() == 403
    expect booked_days() == [1, 2]
  })
}

test "a night with no room can be changed until midnight at the camp, and never after" {
  with_server(() => {
    acme = new_employer("Acme")
    ann = new_worker(acme, "Ann")
    scenes.wait_for_time(1, "23:55")
    _ = put_schedule(acme, ann, [stretch(-5, 3)])
    expect booked_days() == [1, 2, 3]

    scenes.wait_for_time(2, "00:05")
    _ = put_schedule(acme, ann, [])
    expect booked_days() == [1]
  })
}

test "an extra night that has passed may be sent again, but no other may be added" {
  with_server(() => {
    acme = new_employer("Acme")
    ann = new_worker(acme, "Ann")
    _ = put_schedule(acme, ann, [], [1])
    let_pass(48h)
    expect put_schedule(acme, ann, [], [1, 4]).status() == 200
    expect put_schedule(acme, ann, [], [1, 2, 4]).contains("extra_night_is_past")
    expect booked_days() == [1, 4]
  })
}

// ## Hours

fn put_hours(employer: scenarios.TestClient, fields: Str) -> Int {
  employer.put("/workers/1/schedule", `{"rotations":[],"extra_nights":[]` + fields + "}").status()
}

fn saved_hours() -> (Int, Int) {
  saved = manager().get("/workers/1/schedule")
  (saved.int_at("check_in_hour"), saved.int_at("check_out_hour"))
}

test "a schedule's hours are whole and in range, and are 18 and 8 if they're left out" {
  with_server(() => {
    acme = new_employer("Acme")
    _ = new_worker(acme, "Ann")
    expect saved_hours() == (18, 8)
    expect put_hours(acme, `,"check_in_hour":12,"check_out_hour":17`) == 200
    expect saved_hours() == (12, 17)
    expect put_hours(acme, `,"check_in_hour":23,"check_out_hour":4`) == 200

    for hour in ["11", "24", "null"] { expect put_hours(acme, `,"check_in_hour":` + hour) == 400 }
    for hour in ["3", "18", "8.5"] { expect put_hours(acme, `,"check_out_hour":` + hour) == 400 }
    expect saved_hours() == (23, 4)

    expect put_hours(acme, "") == 200
    expect saved_hours() == (18, 8)
  })
}

test "changed hours apply to open nights, and a new regular room keeps them" {
  with_server(() => {
    acme = new_employer("Acme")
    ann = scenes.new_regular(acme, "Ann", scenes.new_room("A"), [stretch(1, 3)])
    bo = new_worker(acme, "Bo")
    _ = put_schedule(acme, bo, [stretch(1, 3)])

    // Bo has no room, so his night of the 2nd is still open.
    scenes.wait_for_time(2, "18:00")
    for worker in [ann, bo] {
      expect put_schedule(acme, worker, [stretch(1, 4)], check_in: 20, check_out: 5).status() == 200
    }

    expect scenes.assign(ann, scenes.new_room("B")).status() == 200
    hours = test_db.rows("""
      select string_agg(check_in_hour || '-' || check_out_hour, ' ' order by night) from booking
      group by worker_id order by worker_id
      """)
    expect hours == [["18-8 18-8 20-5 20-5"], ["18-8 20-5 20-5 20-5"]]
  })
}
