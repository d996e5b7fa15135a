// Makes changes to a small, crowded camp on a real server, notes each in model.tests' model, and
// compares the two. It goes only by what the server replies.
import json { Json }
import random
import sql
import time { Date }
import server/scenarios { Reply, TestClient }
import ./calendar { Cleaning }
import ./employers { Dollars }
import ./model { Billed, Camp, Counted, Hours, ModelWorker, Plan, Slept, Turnover, by_date }
import ./schedule { Rotation, Schedule }
import ./scenes { let_pass, manager, march, new_employer, new_room, put_schedule }

pub const worker_count = 6

// Each is an employer's id, name and first rate.
const first_employers: List<(Int, Str, Dollars)> = [(1, "Acme", 150.50), (2, "Bolt", 87.13)]

pub type Driver {
  pub camp: Camp = Camp {},
  rng: random.Rng,
  last_day: Int,                          // No random schedule goes past this.
  clients: Map<Int, TestClient> = Map(),  // By employer.
  varies_hours: Bool = false,             // New schedules have random hours.
  rooms_added: Int = 0,
}

// The workers share three rooms, and alternate between the two employers.
pub fn Driver.new(seed: u64, workers: Int = worker_count, last_day: Int = 18) -> Driver {
  var driver = Driver { rng: random.new(seed), last_day }
  for (id, name, rate) in first_employers {
    driver.clients[id] = new_employer(name, "{rate}")
    driver.camp.rates[id] = rate
  }

  for cleaning_nights in [1, 1, 2] { driver.add_room(cleaning_nights) }
  for id in 1..=workers {
    (employer, room) = (1 + id % first_employers.size, 1 + id % 3)
    driver.camp.workers[id] = ModelWorker { employer, regular: room }
    expect scenes.new_regular(driver.employer_of(id), "Worker {id}", room, []) == id
  }

  driver
}

fn Driver.employer_of(self, worker: Int) -> TestClient {
  copy (@clients.get(@camp.worker(worker).employer) else panic("it was added"))
}

// ## Comparing

data ListedNight is Json { night: Date, worker_id: Int, room_id: Int?, regular_room_id: Int? }
data Listed is Json { items: List<ListedNight> }

pub fn read_nights() -> List<Slept> {
  json.decode<Listed>(manager().get("/nights?from=2027-01-01").body).items.map(item => {
    Slept {
      worker: item.worker_id,
      day: time.days_between(march(0), item.night),
      room: item.room_id,
      regular: item.regular_room_id,
    }
  })
}

// Checks the rules that hold at any moment, and who the server says is behind each collision.
pub fn check_camp(camp: Camp) {
  camp.check_state()
  listed = json.parse(manager().get("/collisions").body)
  expect listed.at("items").items().map(item => item.at("kept_by").decode<List<Int>>())
    == camp.keepers()
}

// Reads the nights after one change, and checks every rule. `moved` is the worker who was given
// another regular room, if any was.
pub fn Driver.check_change(edit self, moved: Int? = none) {
  before = replace(edit @camp.nights, read_nights())
  check_camp(@camp)
  @camp.check_rooms_are_kept(before, moved)
  @camp.check_lending(before, moved)
  @camp.check_earlier_nights_come_first(before, moved)
  @camp.note_settled()
}

pub fn Driver.check_housekeeping(self, days_ahead: Int) {
  day = @camp.today + days_ahead
  listed = manager().get("/cleanings?date={march(day)}").json_at("items")
  expect json.decode<List<Turnover>>(listed) == @camp.turnovers(day)
}

data Occupancy is Json { nights: List<Counted> }

// The manager's counts are of every worker, and an employer's are of its own.
pub fn Driver.check_occupancy(self) {
  for employer, client in @clients { @check_occupancy_for(client, employer) }
  @check_occupancy_for(manager(), none)
}

fn Driver.check_occupancy_for(self, client: TestClient, employer: Int?) {
  counted = json.decode<Occupancy>(client.get("/occupancy?through={march(@last_day)}").body)
  expect counted.nights == List.filled_by(
    @last_day - @camp.today + 1,
    ahead => @camp.count_night(@camp.today + ahead, employer),
  )
}

// Waits until every night is over, so call it last.
pub fn Driver.check_bills(self) {
  scenes.wait_for_end_of_march()
  for employer, own in @clients {
    for client in [copy own, manager()] {
      expect json.decode<Billed>(client.get("/employers/{employer}/bills/2027-03").body)
        == @camp.bill(employer)
    }
  }
}

// ## Drawing at random

pub fn Driver.below(edit self, limit: Int) -> Int { @rng.below(limit) }

fn draw_hours(edit rng: random.Rng, varies: Bool) -> Hours {
  if not varies { return Hours {} }
  Hours { check_in: 12 + rng.below(12), check_out: 4 + rng.below(14) }
}

fn draw_cleaning(edit rng: random.Rng) -> Cleaning {
  if rng.below(4) == 0 { :nights(1 + rng.below(2)) } else { :hours(1 + rng.below(12)) }
}

pub fn Driver.draw_room(edit self) -> Int { @camp.cleaning.keys()[@rng.below(@camp.cleaning.size)] }

pub fn Driver.draw_plan(edit self, worker: Int) -> Plan {
  first = 1 + @rng.below(@last_day)
  var extra = List<Int>()
  for _ in 0..@rng.below(3) {
    extra.push(@camp.today + @rng.below(@last_day - @camp.today + 1))
  }

  Plan {
    worker,
    first,
    last: first + @rng.below(@last_day - first + 1),
    on: 1 + @rng.below(5),
    off: @rng.below(6),
    extra,
    hours: draw_hours(edit @rng, @varies_hours),
  }
}

// ## Schedules

fn rotation_of(plan: Plan) -> Rotation { scenes.rotation(plan.first, plan.last, plan.on, plan.off) }

// This doesn't tell the model, since the change may fail.
pub fn Driver.send(self, plan: Plan) -> Reply {
  put_schedule(
    @employer_of(plan.worker),
    plan.worker,
    [rotation_of(plan)],
    plan.extra,
    plan.hours.check_in,
    plan.hours.check_out,
  )
}

pub fn is_saved(plan: Plan) -> Bool {
  saved = json.decode<Schedule>(manager().get("/workers/{plan.worker}/schedule").body)
  saved.rotations == [rotation_of(plan)] and saved.extra_nights == plan.extra.map(day => march(day))
}

pub fn Driver.reschedule(edit self, plan: Plan) {
  expect @send(plan).status() == 200
  @camp.note_plan(plan)
}

// The next call of `give_nights` for this worker sends these hours.
pub fn Driver.draw_new_hours(edit self, worker: Int) {
  @camp.note_hours(worker, draw_hours(edit @rng, @varies_hours))
}

// Checks every night's room afterwards. `in_order` has the nights as they were booked.
pub fn Driver.give_nights(edit self, edit in_order: List<Slept>, worker: Int, days: [Int]) {
  @camp.worker(worker).days = Set.of(days)
  in_order = @camp.rebook(in_order, worker)

  hours = @camp.worker(worker).hours
  reply = put_schedule(@employer_of(worker), worker, [], days, hours.check_in, hours.check_out)
  expect reply.status() == 200
  @check_change()
  expect @camp.nights == by_date(in_order)
}

// ## Rooms

pub fn Driver.add_room(edit self, cleaning_nights: Int) {
  @camp.cleaning[new_room("Room {@rooms_added}", cleaning_nights)] = :nights(cleaning_nights)
  @rooms_added += 1
}

fn Driver.change_cleaning(edit self, room: Int, new: Cleaning) {
  is_refused = @camp.refuses_cleaning(room, new)
  reply = match new {
    :nights(count) => scenes.set_cleaning(room, count, "nights")
    :hours(count) => scenes.set_cleaning(room, count, "hours")
  }

  expect reply.status() == if is_refused { 409 } else { 200 }
  if is_refused { expect read_nights() == @camp.nights } else { @camp.cleaning[room] = new }
  @check_change()
}

pub fn Driver.change_random_cleaning(edit self) {
  (room, new) = (@draw_room(), draw_cleaning(edit @rng))
  @change_cleaning(room, new)
}

// From now on, the rooms are cleaned in hours, and each new schedule has its own.
pub fn Driver.start_using_hours(edit self) {
  @varies_hours = true
  for room in @camp.cleaning.keys() {
    hours = 1 + @rng.below(12)
    @change_cleaning(room, :hours(hours))
  }
}

// Returns whether the room was unused, and so is gone.
pub fn Driver.withdraw(edit self, room: Int) -> Bool {
  is_used = @camp.is_used(room)
  expect manager().delete("/rooms/{room}").status() == if is_used { 409 } else { 204 }
  if not is_used { @camp.cleaning.retain((id, _) => id != room) }
  expect scenes.listed_ids("/rooms") == @camp.cleaning.keys()
  expect read_nights() == @camp.nights
  not is_used
}

// Returns whether the worker's regular room changed.
fn Driver.assign(edit self, id: Int, room: Int, allow_collisions: Bool) -> Bool {
  fitting = @camp.cleaning.keys().filter(each => @camp.fits(id, each))
  expect scenes.listed_ids("/workers/{id}/compatible-rooms").sorted() == fitting
  expect scenes.listed_ids("/rooms/{room}/compatible-workers")
    == @camp.workers.keys().filter(each => {
      @camp.regular(each) != room
        and @camp.fits(each, room)
        and @camp.nights.any(night => night.worker == each and @camp.is_open(night))
    })

  is_new = @camp.regular(id) != room
  is_refused = is_new and not allow_collisions and not fitting.has(room)
  reply = scenes.assign(id, room, allow_collisions)
  expect reply.status() == if is_refused { 409 } else { 200 }
  if is_refused or not is_new { return false }

  if fitting.has(room) {
    expect reply.int_at("collisions.size") == @camp.settled.count(
      was => (was.worker, was.day) == (id, @camp.today) and was.room != was.regular
    )
  }

  @camp.worker(id).regular = room
  true
}

// ## Rates

pub fn Driver.change_random_rate(edit self) {
  schedules = @read_schedules()
  (changed, _, first_rate) = first_employers[@rng.below(first_employers.size)]
  rate = first_rate * @rng.below(60)
  expect scenes.set_rate(changed, "{rate}").status() == 200
  @camp.rates[changed] = rate

  for employer, client in @clients {
    expected = @camp.rates.get(employer) else panic("it was added")
    expect client.get("/employers").json_at("items.0.nightly_rate") == "{expected}"
  }

  expect read_nights() == @camp.nights
  expect @read_schedules() == schedules
}

fn Driver.read_schedules(self) -> List<Text> {
  @camp.workers.keys().map(id => manager().get("/workers/{id}/schedule").body)
}

// ## Changes of any kind, and time

// One of the changes is that a day passes.
pub fn Driver.make_random_change(edit self) {
  worker = 1 + @rng.below(worker_count)
  var is_moved = false
  match @rng.below(20) {
    0 => {
      cleaning_nights = 1 + @rng.below(3)
      @add_room(cleaning_nights)
    }
    1 if @camp.today < @last_day => {
      let_pass(24h)
      @camp.today += 1
      @camp.note_settled()
    }
    2 => {
      expect manager().delete("/workers/{worker}/room").status() == 204
      @camp.worker(worker).regular = none
      is_moved = true
    }
    3..=7 => {
      (room, allow_collisions) = (@draw_room(), @rng.below(2) == 0)
      is_moved = @assign(worker, room, allow_collisions)
    }
    else => {
      plan = @draw_plan(worker)
      @reschedule(plan)
    }
  }

  @check_change(if is_moved { worker } else { none })
}

// A time of day at which to make changes. One of the `minutes` is drawn each day.
pub data Stop { hour: Int, minutes: List<Int> }

// Calls `visit` at each of the `stops`, on every day until the `last`. If a visit lets days pass,
// the next stop is on the day that it reached.
pub fn Driver.go_through_days(edit self, last: Int, stops: [Stop], visit: fn(edit Driver)) {
  var day = 1
  while day <= last {
    for stop in stops {
      minute = stop.minutes[@rng.below(stop.minutes.size)]
      (@camp.today, @camp.hour) = (max(day, @camp.today), stop.hour)
      scenes.wait_for_time(@camp.today, "{stop.hour}:{minute.zero_pad(2)}")
      @camp.note_settled()
      visit(edit self)
    }

    day = @camp.today + 1
  }
}

// ## Camps that an older version left

// Nights are in any room that's free, or in none, with no regard to the rules on who gets which.
pub fn draw_old_camp(edit rng: random.Rng, has_hours: Bool) -> Camp {
  var camp = Camp {}
  camp.rates[1] = 185
  for room in 1..=4 {
    camp.cleaning[room] = if has_hours {
      draw_cleaning(edit rng)
    } else {
      :nights(1 + rng.below(2))
    }
  }

  for id in 1..=worker_count {
    camp.workers[id] = ModelWorker {
      employer: 1,
      regular: 1 + id % 3,
      hours: draw_hours(edit rng, has_hours),
    }
  }

  for _ in 0..30 {
    (worker, day, room) = (1 + rng.below(worker_count), 1 + rng.below(8), 1 + rng.below(4))
    edit noted = camp.worker(worker)
    if not noted.days.add(day) { continue }
    var night = Slept { worker, day, room, regular: noted.regular }
    if rng.below(4) == 0 or camp.is_blocked(room, night) { night.room = none }
    camp.nights.push(night)
  }

  camp
}

// The first version had no columns for hours.
pub fn rows_of(camp: Camp, has_hours: Bool) -> List<Sql> {
  var rows: List<Sql> = ["insert into employer (name, nightly_rate) values ('Acme', 185)"]
  for id, cleaning in camp.cleaning {
    rows.push(match cleaning {
      :nights(count) => "insert into room (name, cleaning_nights) values ({id}::text, {count})"
      :hours(count) => "insert into room (name, cleaning_hours) values ({id}::text, {count})"
    })
  }

  for _, worker in camp.workers {
    rows.push(
      "insert into worker (employer_id, name, regular_room_id) values (1, 'Worker', {worker.regular})"
    )
  }

  for night in camp.nights {
    (date, hours) = (march(night.day), camp.hours(night))
    rows.push(
      if has_hours {
        """
          insert into booking (employer_id, worker_id, night, regular_room_id, room_id, check_in_hour, check_out_hour)
          values (1, {night.worker}, {date}, {night.regular}, {night.room}, {hours.check_in}, {hours.check_out})
          """
      } else {
        """
          insert into booking (employer_id, worker_id, night, regular_room_id, room_id)
          values (1, {night.worker}, {date}, {night.regular}, {night.room})
          """
      }
    )
  }

  rows
}
