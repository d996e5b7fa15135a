// Helpers for tests that run the real server beside an empty database, on a simulated network and
// clock.
import json { Json }
import keys { FakeKeys }
import sql
import time { Date }
import zone
import server/db { Schema }
import server/scenarios { Reply, TestClient, as_user }
import server/test_db
import ./database
import ./main
import ./schedule { CheckInHour, CheckOutHour, NightsOff, NightsOn, Rotation, Schedule }

const manager_token: Str = "the manager's token for tests"

// The test database accepts any client, so its password is empty.
pub fn server_keys(token: Str? = manager_token) -> FakeKeys {
  var known = FakeKeys.with_keys([("DATABASE_URL", "".bytes)])
  if token is some(text) { known.put("MANAGER_TOKEN", text.bytes) }
  known
}

pub fn with_server(scene: fn()) { test_db.run(main.main, database.Migrations.steps, scene) }

// Earlier versions of the program, and how many of the migrations each had.
pub table OldVersion        | migrations: Size {
  first                     | 14
  before_names_were_checked | 19
  before_hours              | 23
  before_rates_changed      | 36
  before_check_in_closed    | 41  // Every night closed at 18:00, and no upgrade repaired a camp.
}

// Like `with_server`, on a database in which that version left these rows.
pub fn with_upgrade(from: OldVersion, rows: [Sql], autostart: Bool = true, scene: fn()) {
  steps = database.Migrations.steps[..from.migrations]
  test_db.run(main.main, steps, autostart: autostart, inserts: rows, scene)
}

fn with_token(name: Str, token: Str) -> TestClient {
  as_user(name).with_header("authorization", "Bearer {token}")
}

pub fn manager() -> TestClient { with_token("manager", manager_token) }

pub fn new_employer(name: Str, rate: Str = "150.50") -> TestClient {
  id = manager()
    .post("/employers", "\{\"name\":{json.quote(name)},\"nightly_rate\":{rate}}")
    .int_at("id")
  with_token(name, manager().post("/employers/{id}/token", "").text_at("token"))
}

pub fn set_rate(employer: Int, rate: Str) -> Reply {
  manager().put("/employers/{employer}/rate", "\{\"nightly_rate\":{rate}}")
}

pub fn new_worker(employer: TestClient, name: Str) -> Int {
  employer.post("/workers", json.object().text("name", name).finish()).int_at("id")
}

// Writes straight to the scene's database, as another program might.
pub fn run_sql(statement: Sql) { run_transaction([statement]) }

pub fn run_transaction(statements: [Sql]) {
  with db.Pool = db.new_pool(), db.Db = test_db.of_scene() {
    db.transaction(tx => {
      for statement in statements { tx.execute(db.unchecked(statement)) }
    })
  }
}

pub fn is_refused_by(rule: Str, statement: Sql) -> Bool {
  is_transaction_refused_by(rule, [statement])
}

pub fn is_transaction_refused_by(rule: Str, statements: [Sql]) -> Bool {
  run_transaction(statements) catch e { return "{e.detail()}".contains(rule) }
  false
}

pub fn date(text: Str) -> Date { Date.parse(text) else panic("that's a date") }

// A scene begins on 1 March 2027, at 02:00 at the camp. Days past 31 run on into the next months.
pub fn march(day: Int) -> Date { Date.from_day_number(20_877 + day) }

pub fn rotation(first: Int, last: Int, nights_on: NightsOn, nights_off: NightsOff) -> Rotation {
  Rotation { first_night: march(first), last_night: march(last), nights_on, nights_off }
}

// One stretch, with no nights off.
pub fn stretch(first: Int, last: Int) -> Rotation { rotation(first, last, 1, 0) }

pub fn put_schedule(
  employer: TestClient,
  worker: Int,
  rotations: [Rotation],
  extra: [Int] = [],
  check_in: CheckInHour = 18,
  check_out: CheckOutHour = 8,
) -> Reply {
  new = Schedule {
    rotations: copy rotations,
    extra_nights: extra.map(day => march(day)),
    check_in_hour: check_in,
    check_out_hour: check_out,
  }

  employer.put("/workers/{worker}/schedule", json.encode(new))
}

// Time passes quickest while the server is off.
pub fn let_pass(duration: Duration) {
  scenarios.kill()
  scenarios.wait(duration)
  scenarios.start([])
}

pub fn wait_for_moment(moment: Moment) {
  let_pass(moment - Moment.from_ms(scenarios.checkpoint().at))
}

// When the camp's clock shows this time, such as "18:00". In 2027, it goes forward on 14 March and
// back on 7 November.
pub fn camp_moment(day: Date, time_of_day: Str) -> Moment {
  alberta = zone.parse_posix("MST7MDT,M3.2.0,M11.1.0".bytes) else panic("that's a zone")
  shown = zone.LocalTime.read("{day}T{time_of_day}:00") else panic("that's a time")
  :unique(moment) = alberta.to_moment(shown) else panic("the clocks change just then")
  moment
}

// Days are counted as for `march`.
pub fn wait_for_time(day: Int, time_of_day: Str) {
  wait_for_moment(camp_moment(march(day), time_of_day))
}

pub fn wait_for_date(day: Str, time_of_day: Str) {
  wait_for_moment(camp_moment(date(day), time_of_day))
}

// The month's last night is then over, so its bills are final.
pub fn wait_for_end_of_march() { wait_for_date("2027-04-01", "06:00") }

// A write whose client was cut off still runs, for up to the 30 s that a request may take.
pub fn let_writes_end() { scenarios.wait(1m) }

pub fn new_room(name: Str, cleaning_nights: Int = 1) -> Int {
  body = json.object().text("name", name).int("cleaning_nights", cleaning_nights).finish()
  manager().post("/rooms", body).int_at("id")
}

pub fn new_same_day_room(name: Str, cleaning_hours: Int = 4) -> Int {
  body = json.object().text("name", name).int("cleaning_hours", cleaning_hours).finish()
  manager().post("/rooms", body).int_at("id")
}

// The `unit` is "nights" or "hours".
pub fn set_cleaning(room: Int, count: Int, unit: Str) -> Reply {
  manager().put("/rooms/{room}/cleaning", "\{\"cleaning_{unit}\":{count}}")
}

pub fn assign(worker: Int, room: Int, allow_collisions: Bool = false) -> Reply {
  body = json.object().int("room_id", room).put("allow_collisions", allow_collisions).finish()
  manager().put("/workers/{worker}/room", body)
}

// Adds a worker who has this schedule and regular room.
pub fn new_regular(employer: TestClient, name: Str, room: Int, rotations: [Rotation]) -> Int {
  worker = new_worker(employer, name)
  expect put_schedule(employer, worker, rotations).end is :status(200)
  expect assign(worker, room).end is :status(200)
  worker
}

// Who keeps the worker out of their regular room, for each of their collisions.
pub fn kept_by(worker: Int) -> List<List<Int>> {
  listed = json.parse(manager().get("/collisions?worker_id={worker}").body)
  listed.at("items").items().map(item => item.at("kept_by").decode<List<Int>>())
}

data ListedNight is Json { night: Date, room: Text? }
data ListedNights is Json { items: List<ListedNight> }

// Draws a worker's nights, with a character for each from 1 March. That's the room's name, `?` for
// a night with no room, or `.` if they're away.
pub fn chart(worker: Int) -> Text {
  listed =
    json.decode<ListedNights>(manager().get("/nights?from=2027-03-01&worker_id={worker}").body)
  var line = ""
  for item in listed.items {
    line = line.pad_end(time.days_between(march(1), item.night), '.') + (item.room else "?")
  }

  line
}

// Amounts are as they're written in the reply.
pub data BillLine { worker: Text, nights: Int, amount: Text }
pub data SeenBill { nights: Int, total: Text, lines: List<BillLine>, reply: Reply }

pub fn SeenBill.amounts(self) -> List<Text> { @lines.map(line => line.amount) }

// Reads an employer's bill, as the manager.
pub fn read_bill(employer: Int = 1, month: Str = "2027-03") -> SeenBill {
  reply = manager().get("/employers/{employer}/bills/{month}")
  lines = List.filled_by(reply.int_at("lines.size"), i => BillLine {
    worker: reply.text_at("lines.{i}.worker"),
    nights: reply.int_at("lines.{i}.nights"),
    amount: reply.json_at("lines.{i}.amount"),
  })

  SeenBill { nights: reply.int_at("nights"), total: reply.json_at("total"), lines, reply }
}

// The ids on the first page of one of the manager's lists.
pub fn listed_ids(path: Str) -> List<Int> {
  listed = manager().get(path)
  List.filled_by(listed.int_at("items.size"), i => listed.int_at("items.{i}.id"))
}
