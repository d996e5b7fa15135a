// The camp's time zone is written in clock.stet and in six of the database's rules and two of its
// triggers. These tests hold them all to the same moments, which are worked out by hand, in UTC.
import keys
import tasks
import server/db
import server/scenarios { TestClient }
import server/test_db
import ./access
import ./schedule { CheckInHour }
import ./scenes {
  is_refused_by, let_pass, manager, march, new_employer, new_regular, new_room, new_worker,
  put_schedule, read_bill, run_sql, with_server,
}

with scenarios
with Keys, keys.KeyChecks = scenes.server_keys()

// In 2027, Alberta's clocks go forward on 14 March and back on 7 November, at 02:00.
table Boundary | night: Str   | evening: Str           | midnight: Str          | morning: Str {
  winter       | "2027-03-02" | "2027-03-03T01:00:00Z" | "2027-03-03T07:00:00Z" | "2027-03-03T13:00:00Z"
  short_night  | "2027-03-13" | "2027-03-14T01:00:00Z" | "2027-03-14T07:00:00Z" | "2027-03-14T12:00:00Z"
  after_short  | "2027-03-14" | "2027-03-15T00:00:00Z" | "2027-03-15T06:00:00Z" | "2027-03-15T12:00:00Z"
  end_of_june  | "2027-06-30" | "2027-07-01T00:00:00Z" | "2027-07-01T06:00:00Z" | "2027-07-01T12:00:00Z"
  long_night   | "2027-11-06" | "2027-11-07T00:00:00Z" | "2027-11-07T06:00:00Z" | "2027-11-07T13:00:00Z"
  after_long   | "2027-11-07" | "2027-11-08T01:00:00Z" | "2027-11-08T07:00:00Z" | "2027-11-08T13:00:00Z"
  end_of_year  | "2027-12-31" | "2028-01-01T01:00:00Z" | "2028-01-01T07:00:00Z" | "2028-01-01T13:00:00Z"
}

fn Boundary.date(self) -> Date { scenes.date(@night) }

// How long before 18:00 a night with this check-in hour closes.
fn lead(check_in: CheckInHour) -> Duration { 1h * max(18 - check_in, 0) }

// The night's day, as the scenes' helpers count them.
fn Boundary.day(self) -> Int { time.days_between(march(0), @date()) }

fn wait_until(utc: Str, plus: Duration) {
  scenes.wait_for_moment((time.parse(utc) else panic("that's a time")) + plus)
}

test "the scenes' helpers know the camp's clock all year" {
  boundary = each(Boundary.all)
  next_day = march(boundary.day() + 1)
  expect scenes.camp_moment(boundary.date(), "18:00") == time.parse(boundary.evening)
  expect scenes.camp_moment(next_day, "00:00") == time.parse(boundary.midnight)
  expect scenes.camp_moment(next_day, "06:00") == time.parse(boundary.morning)
}

fn count_nights(employer: TestClient, worker: Int) -> Int {
  employer.get("/nights?from=2027-01-01&worker_id={worker}").int_at("items.size")
}

test "an employer can drop a night that has a room until its check-in or 18:00, all year" {
  boundary = each(Boundary.all)
  check_in: CheckInHour = each(12, 18)
  with_server(() => {
    (acme, night) = (new_employer("Acme"), [scenes.stretch(boundary.day(), boundary.day())])
    ann = new_regular(acme, "Ann", new_room("A"), [])
    _ = put_schedule(acme, ann, night, [], check_in)

    wait_until(boundary.evening, -30s - lead(check_in))
    expect put_schedule(acme, ann, []).status() == 200
    expect count_nights(acme, ann) == 0
    expect put_schedule(acme, ann, night, [], check_in).status() == 200

    wait_until(boundary.evening, 30s - lead(check_in))
    expect put_schedule(acme, ann, []).status() == 200
    expect count_nights(acme, ann) == 1
  })
}

test "the database closes a night that has a room at the same moment" {
  boundary = each(Boundary.all)
  check_in: CheckInHour = each(12, 18, 23)
  with_server(() => {
    _ = (new_room("A"), new_room("B"), new_worker(new_employer("Acme"), "Ann"))
    add: Sql = """
      insert into booking (employer_id, worker_id, night, regular_room_id, check_in_hour)
      values (1, 1, {boundary.date()}, 1, {check_in})
      """
    lend: Sql = "update booking set room_id = 2"
    send_back: Sql = "update booking set room_id = 1"
    remove: Sql = "delete from booking"

    wait_until(boundary.evening, -30s - lead(check_in))
    for statement in [add, lend, send_back, remove] { run_sql(statement) }

    wait_until(boundary.evening, 30s - lead(check_in))
    for statement in [add, remove, add, lend] { run_sql(statement) }
    expect is_refused_by("closed_night_is_not_changed", send_back)
    expect is_refused_by("closed_night_is_not_removed", remove)
  })
}

// Keeps every other change waiting until then. Time only passes if the database is slow.
fn hold_turn_until(moment: Moment) {
  with db.Pool = db.new_pool(), db.Db = test_db.of_scene() {
    db.transaction(tx => {
      _ = access.take_turn(edit tx)
      while tx.one<Bool>("select clock_timestamp() < {moment}") == true {}
    })
  }
}

// Sends a change 3 s before a night of 2 March with this check-in hour closes, and keeps it waiting
// for its turn until 2 s after that. The change has to succeed.
fn send_across_closing(check_in: CheckInHour, send: concurrent fn() -> scenarios.Reply) {
  wait_until(Boundary.winter.evening, -5s - lead(check_in))
  scenarios.set_peer("sql", :slow(100ms))
  until = Moment.from_ms(scenarios.checkpoint().at) + 7s
  _ = tasks.all(
    () => hold_turn_until(until),
    () => {
      _ = tasks.sleep(2s)
      expect send().status() == 200
    },
  )
}

test "a change that's still waiting for its turn when tonight closes can't drop it" {
  check_in: CheckInHour = each(12, 18)
  with_server(() => {
    acme = new_employer("Acme")
    ann = new_regular(acme, "Ann", new_room("A"), [])
    _ = put_schedule(acme, ann, [scenes.stretch(2, 3)], [], check_in)
    send_across_closing(check_in, () => put_schedule(acme, ann, []))

    expect scenes.chart(ann) == ".A"
  })
}

test "a longer cleaning that's still waiting for its turn when tonight closes isn't judged against it" {
  check_in: CheckInHour = each(12, 18)
  with_server(() => {
    (acme, room) = (new_employer("Acme"), scenes.new_same_day_room("A"))
    for day in [1, 2] {
      _ = put_schedule(acme, new_regular(acme, "Worker", room, []), [], [day], check_in)
    }

    send_across_closing(check_in, () => scenes.set_cleaning(room, 1, "nights"))
  })
}

test "a night's rate can be changed until the same moment" {
  boundary = each(Boundary.all)
  check_in: CheckInHour = each(12, 18)
  with_server(() => {
    (acme, night) = (new_employer("Acme"), [scenes.stretch(boundary.day(), boundary.day())])
    (a, b) = (new_room("A"), new_room("B"))

    wait_until(boundary.evening, -30s - lead(check_in))
    _ = put_schedule(acme, new_regular(acme, "Ann", a, []), night, [], check_in)
    expect scenes.set_rate(1, "1").status() == 200

    wait_until(boundary.evening, 30s - lead(check_in))
    expect scenes.set_rate(1, "20").status() == 200
    _ = put_schedule(acme, new_regular(acme, "Bo", b, []), night, [], check_in)

    wait_until(boundary.morning, 30s)
    expect read_bill(1, "{boundary.date().year_month()}").total == "21.00"
  })
}

test "a change of rate that's still waiting for its turn when tonight closes isn't charged tonight" {
  with_server(() => {
    _ = new_regular(new_employer("Acme", "185"), "Ann", new_room("A"), [scenes.stretch(2, 2)])
    send_across_closing(18, () => scenes.set_rate(1, "200"))

    wait_until(Boundary.winter.morning, 30s)
    expect read_bill().total == "185.00"
  })
}

test "an employer can add a night, or drop one that has no room, until midnight, all year" {
  boundary = each(Boundary.all)
  with_server(() => {
    (acme, night) = (new_employer("Acme"), [scenes.stretch(boundary.day(), boundary.day())])
    room = new_room("A")
    _ = new_regular(acme, "Cy", room, night)
    (ann, bo) = (new_regular(acme, "Ann", room, []), new_worker(acme, "Bo"))
    _ = put_schedule(acme, ann, night)

    wait_until(boundary.midnight, -30s)
    expect manager().get("/occupancy").text_at("nights.0.night") == boundary.night
    expect put_schedule(acme, ann, []).status() == 200
    expect count_nights(acme, ann) == 0
    expect put_schedule(acme, ann, [], [boundary.day()]).status() == 200
    expect count_nights(acme, ann) == 1

    wait_until(boundary.midnight, 30s)
    expect manager().get("/occupancy").text_at("nights.0.night") == "{march(boundary.day() + 1)}"
    expect put_schedule(acme, ann, []).status() == 200
    expect put_schedule(acme, bo, night).status() == 200
    expect put_schedule(acme, bo, [], [boundary.day()]).contains("extra_night_is_past")
    expect (count_nights(acme, ann), count_nights(acme, bo)) == (1, 0)
  })
}

test "the database settles a night that has no room at the same midnight" {
  boundary = each(Boundary.all)
  with_server(() => {
    acme = new_employer("Acme")
    _ = (new_room("A"), new_room("B"), ["Ann", "Bo", "Cy"].map(name => new_worker(acme, name)))
    add_ann: Sql = """
      insert into booking (employer_id, worker_id, night, regular_room_id)
      values (1, 1, {boundary.date()}, 1)
      """
    add_bo: Sql =
      "insert into booking (employer_id, worker_id, night) values (1, 2, {boundary.date()})"
    house_ann: Sql = "update booking set room_id = 1 where worker_id = 1"
    remove_ann: Sql = "delete from booking where worker_id = 1"
    add_cy: Sql = """
      insert into booking (employer_id, worker_id, night, regular_room_id)
      values (1, 3, {boundary.date()}, 2)
      """
    house_cy: Sql = "update booking set room_id = 2 where worker_id = 3"

    wait_until(boundary.midnight, -30s)
    for statement in [add_ann, remove_ann, add_ann, add_cy, house_cy] { run_sql(statement) }

    wait_until(boundary.midnight, 30s)
    expect is_refused_by("past_night_is_not_added", add_bo)
    expect is_refused_by("past_night_is_not_changed", house_ann)
    expect is_refused_by("past_night_is_not_removed", remove_ann)
  })
}

test "a night is billed from 06:00 at the camp, all year, and the last one makes its bill final" {
  boundary = each(Boundary.all)
  with_server(() => {
    acme = new_employer("Acme")
    _ = new_regular(acme, "Ann", new_room("A"), [
      scenes.stretch(boundary.day(), boundary.day() + 1),
    ])
    path = "/employers/1/bills/{boundary.date().year_month()}"

    wait_until(boundary.morning, -30s)
    expect (acme.get(path).int_at("nights"), acme.get(path).json_at("is_final")) == (0, "false")

    wait_until(boundary.morning, 30s)
    expect acme.get(path).int_at("nights") == 1
    expect acme.get(path).json_at("is_final") == "{boundary is :end_of_june | :end_of_year}"
  })
}
