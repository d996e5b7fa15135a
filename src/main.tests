// Makes random changes to a small, crowded camp, and checks NOTES.md's rules after each one. The
// checks are written from those rules, and use only what the server replies.
import json { Json }
import keys
import random
import sql
import tasks
import time { Date }
import server/scenarios { TestClient }
import server/test_db
import ./calendar { Cleaning }
import ./employers { Dollars }
import ./schedule { Rotation, Schedule }
import ./scenes {
  OldVersion, let_pass, manager, march, new_employer, new_room, new_worker, put_schedule,
  with_server,
}

with scenarios
with Keys, keys.KeyChecks = scenes.server_keys()

const worker_count = 6
const first_rates: List<Dollars> = [150.50, 87.13]

data Slept { worker: Int, day: Int, room: Int?, regular: Int? }
data Hours { check_in: Int = 18, check_out: Int = 8 }
data ModelWorker { days: Set<Int> = Set(), regular: Int? = none, hours: Hours = Hours {} }

data Camp {
  employers: List<TestClient>,
  rates: List<Dollars> = first_rates,  // In the order of `employers`.
  workers: Map<Int, ModelWorker> = Map(),
  cleaning: Map<Int, Cleaning> = Map(),  // By room.
  varies_hours: Bool = false,            // New schedules have random hours.
  rooms_added: Int = 0,
  today: Int = 1,  // Days are counted from 1 March.
  last_day: Int = 18,
  hour: Int = 2,             // On the camp's clock.
  nights: List<Slept> = [],  // As the server last listed them.
  // Those that were past or closed before the last change, as they were.
  settled: List<Slept> = [],
  settled_hours: Map<(Int, Int), Hours> = Map(),  // By worker and day.
  settled_rates: Map<(Int, Int), Dollars> = Map(),
}

data ListedNight is Json { night: Date, worker_id: Int, room_id: Int?, regular_room_id: Int? }
data Listed is Json { items: List<ListedNight> }

fn read_nights() -> List<Slept> {
  json.decode<Listed>(manager().get("/nights?from=2027-01-01").body).items.map(item => {
    Slept {
      worker: item.worker_id,
      day: time.days_between(march(0), item.night),
      room: item.room_id,
      regular: item.regular_room_id,
    }
  })
}

fn Camp.regular(self, worker: Int) -> Int? {
  (@workers.get(worker) else panic("it was added")).regular
}

fn Camp.has_night(self, worker: Int, day: Int) -> Bool {
  (@workers.get(worker) else panic("it was added")).days.has(day)
}

fn Camp.hours(self, night: Slept) -> Hours {
  @settled_hours.get((night.worker, night.day))
    else (@workers.get(night.worker) else panic("it was added")).hours
}

fn Camp.rate(self, night: Slept) -> Dollars {
  @settled_rates.get((night.worker, night.day)) else @rates[night.worker % 2]
}

// When the night begins and ends, in hours from the start of day 0.
fn Camp.span(self, night: Slept) -> (Int, Int) {
  hours = @hours(night)
  (24 * night.day + hours.check_in, 24 * (night.day + 1) + hours.check_out)
}

fn Camp.are_too_near(self, room: Int, a: Slept, b: Slept) -> Bool {
  if a.worker == b.worker { return false }
  match @cleaning.get(room) else panic("it was added") {
    :nights(count) => (a.day - b.day).abs() <= count
    :hours(count) => {
      (one, other) = (@span(a), @span(b))
      one.0 < other.1 + count and other.0 < one.1 + count
    }
  }
}

fn Camp.is_blocked(self, room: Int, night: Slept) -> Bool {
  @nights.any(other => other.room == room and @are_too_near(room, night, other))
}

fn Slept.is_same_night(self, other: Slept) -> Bool { (@worker, @day) == (other.worker, other.day) }

fn Camp.is_open(self, night: Slept) -> Bool { not @settled.any(was => was.is_same_night(night)) }

// Call this once time has passed, or a change has been checked.
fn Camp.settle(edit self) {
  @settled = @nights.filter(night => {
    has_begun = @hour >= 18 or @hour >= @hours(night).check_in
    night.day < @today or night.day == @today and has_begun and night.room is not none
  })

  for night in copy @settled {
    @settled_hours[(night.worker, night.day)] = @hours(night)
    @settled_rates[(night.worker, night.day)] = @rate(night)
  }
}

// This leaves out those on closed nights, which can't be mended.
fn Camp.collisions(self) -> List<Slept> {
  @nights.filter(night => @is_open(night) and night.room != @regular(night.worker))
}

fn Camp.fits(self, worker: Int, room: Int) -> Bool {
  @nights.filter(night => night.worker == worker and @is_open(night)).all(night => {
    not @is_blocked(room, night) and not @collisions().any(other => {
      @regular(other.worker) == room and @are_too_near(room, night, other)
    })
  })
}

// Puts `nights[first]` in its regular room, and does the same for any guest who's then in the way.
// Returns none if that would put someone out of their own room, or change a settled night.
fn Camp.send_back(self, nights: [Slept], first: Size) -> List<Slept>? {
  var after = copy nights, moved = List<Slept>(), at = first
  loop {
    regular = @regular(after[at].worker)
    if not @is_open(after[at]) or after[at].room == regular { return none }
    after[at].room = regular
    moved.push(after[at])
    at = after.find_where(other => moved.any(night => {
      night.room is some(room) and other.room == room and @are_too_near(room, night, other)
    })) else return after
  }
}

// ## The rules

fn Camp.check_state(self) {
  for id, worker in @workers {
    expect @nights.filter(night => night.worker == id).map(night => night.day)
      == worker.days.keys().sorted()
  }

  for night in @nights {
    if night.room is some(room) { expect @cleaning.has(room) }

    // Two settled nights were checked here while one was open, by the cleaning of that time.
    if not @is_open(night) { continue }
    if night.room is some(room) { expect not @is_blocked(room, night) }
    expect night.regular == @regular(night.worker)
  }

  for night in @collisions() {
    expect @regular(night.worker) is some(regular) and @is_blocked(regular, night)
    if night.room is none {
      expect @cleaning.keys().all(room => @is_blocked(room, night))
    }
  }

  // No workers are kept out of their regular rooms only by one another.
  for at in 0..@nights.size { expect @send_back(@nights, at) is none }

  listed = json.parse(manager().get("/collisions").body)
  expect listed.at("items").items().map(item => item.at("kept_by").decode<List<Int>>())
    == @nights
      .filter(night => night.day >= @today and night.room != night.regular)
      .map(night => @kept_by(night))
}

fn Camp.kept_by(self, night: Slept) -> List<Int> {
  room = night.regular else panic("a collision has a regular room")
  keepers = @nights.filter(other => other.room == room and @are_too_near(room, night, other))
  Set.of(keepers.map(other => other.worker)).keys().sorted()
}

data Turnover is Json {
  room_id: Int,
  leaving_worker_id: Int,
  check_out_hour: Int,
  arriving_worker_id: Int?,
  check_in_hour: Int?,
}

fn Camp.check_housekeeping(self, day: Int) {
  var expected = List<Turnover>()
  for left in @nights.filter(night => night.day == day - 1) {
    room_id = left.room else continue
    next = copy @nights.first_where(night => night.day == day and night.room == room_id)
    if next?.worker == left.worker { continue }
    expected.push(Turnover {
      room_id,
      leaving_worker_id: left.worker,
      check_out_hour: @hours(left).check_out,
      arriving_worker_id: next?.worker,
      check_in_hour: next.map(night => @hours(night).check_in),
    })
  }

  expect json.decode<List<Turnover>>(manager().get("/cleanings?date={march(day)}").json_at("items"))
    == expected.sorted_by(item => (item.check_in_hour else 24, item.room_id))
}

data Counted is Json {
  occupied_rooms: Int,
  in_regular_room: Int,
  in_temporary_room: Int,
  without_room: Int,
}

data Occupancy is Json { nights: List<Counted> }

// The manager's counts are of every worker, and an employer's are of its own.
fn Camp.check_occupancy(self) {
  for i, client in @employers + [manager()] {
    seen = @nights.filter(night => i == @employers.size or night.worker % 2 == i)
    expected = List.filled_by(@last_day - @today + 1, ahead => {
      present = seen.filter(night => night.day == @today + ahead)
      housed = present.filter(night => night.room is not none)
      Counted {
        occupied_rooms: Set.of(housed.map(night => night.room)).size,
        in_regular_room: housed.count(night => night.room == night.regular),
        in_temporary_room: housed.count(night => night.room != night.regular),
        without_room: present.size - housed.size,
      }
    })

    expect json.decode<Occupancy>(client.get("/occupancy?through={march(@last_day)}").body).nights
      == expected
  }
}

// This holds across any number of changes. `moved` is the worker who was given another regular
// room, if any was.
fn Camp.check_rooms_are_kept(self, before: [Slept], moved: Int?) {
  expect @nights.filter(night => night.day < @today) == before.filter(night => night.day < @today)
  for night in @settled { expect @nights.has(night) }

  for was in before {
    now = @nights.first_where(night => (night.worker, night.day) == (was.worker, was.day))
      else continue
    if was.worker != moved and was.room is not none and now.room != was.room {
      expect now.room is not none and now.room == @regular(now.worker)
    }
  }
}

fn Camp.is_regular_room(self, room: Int) -> Bool {
  @workers.any((_, worker) => worker.regular == room)
}

// Unless it continues a stay, a room isn't lent for nights that a spare or an older one could have
// had. Spare rooms come first.
fn Camp.check_lending(self, before: [Slept], moved: Int?) {
  lent = @collisions().filter(night => {
    night.room is not none and (night.worker == moved or not before.has(night))
  })

  for first in lent {
    if @nights.any(night => {
      (night.worker, night.day, night.room) == (first.worker, first.day - 1, first.room)
    }) {
      continue
    }

    var stay = List<Slept>(), night = first
    while lent.has(night) {
      stay.push(night)
      night.day += 1
    }

    room = first.room else panic("it was lent")
    for other in @cleaning.keys() {
      if (@is_regular_room(other), other) < (@is_regular_room(room), room) {
        expect stay.any(each => @is_blocked(other, each))
      }
    }
  }
}

// Reads the nights after one change, and checks every rule.
fn Camp.check_change(edit self, moved: Int? = none) {
  before = replace(edit @nights, read_nights())
  @check_state()
  @check_rooms_are_kept(before, moved)
  @check_lending(before, moved)

  // A night that was scheduled earlier isn't kept out of its regular room by new ones alone.
  earlier = @nights.filter(night => {
    night.worker != moved and before.any(was => (was.worker, was.day) == (night.worker, night.day))
      or not @is_open(night)
  })

  for night in @collisions().filter(night => earlier.has(night)) {
    room = @regular(night.worker) else panic("check_state has tested that")
    expect earlier.any(other => other.room == room and @are_too_near(room, night, other))
  }

  @settle()
}

data BilledRate is Json { nightly_rate: Dollars, nights: Int, amount: Dollars }
data BilledLine is Json { worker_id: Int, nights: Int, amount: Dollars, rates: List<BilledRate> }
data Billed is Json { lines: List<BilledLine>, nights: Int, total: Dollars }

fn Camp.cost(self, nights: [Slept]) -> Dollars {
  var cost: Dollars = 0
  for night in nights { cost += @rate(night) }
  cost
}

fn Camp.billed_rates(self, nights: [Slept]) -> List<BilledRate> {
  by_rate = nights.sorted_by(night => @rate(night))
  by_rate.chunks_by(night => @rate(night)).map(same => {
    BilledRate { nightly_rate: @rate(same[0]), nights: same.size, amount: @cost(same) }
  })
}

fn Camp.check_bills(self) {
  let_pass(24h * (@last_day + 2))
  for i, employer in @employers {
    occupied = @nights.filter(night => night.worker % 2 == i and night.room is not none)
    by_worker = occupied.sorted_by(night => night.worker)
    lines = by_worker.chunks_by(night => night.worker).map(same => {
      BilledLine {
        worker_id: same[0].worker,
        nights: same.size,
        amount: @cost(same),
        rates: @billed_rates(same),
      }
    })

    for client in [employer, manager()] {
      expect json.decode<Billed>(client.get("/employers/{i + 1}/bills/2027-03").body)
        == Billed { lines, nights: occupied.size, total: @cost(occupied) }
    }
  }
}

// ## The changes

data Plan { worker: Int, first: Int, last: Int, on: Int, off: Int, extra: List<Int>, hours: Hours }

fn Camp.draw_hours(self, edit rng: random.Rng) -> Hours {
  if not @varies_hours { return Hours {} }
  Hours { check_in: 12 + rng.below(12), check_out: 4 + rng.below(14) }
}

// An open night that then doesn't fit its room is forgotten, so the checks take it for a new one.
fn Camp.note_hours(edit self, id: Int, hours: Hours) {
  edit worker = @workers.get(id) else panic("it was added")
  worker.hours = hours
  @nights = @nights.filter(night => {
    not (night.worker == id
      and @is_open(night)
      and night.room is some(room)
      and @is_blocked(room, night))
  })
}

fn Camp.draw_plan(self, edit rng: random.Rng, worker: Int) -> Plan {
  first = 1 + rng.below(@last_day)
  var extra = List<Int>()
  for _ in 0..rng.below(3) { extra.push(@today + rng.below(@last_day - @today + 1)) }
  Plan {
    worker,
    first,
    last: first + rng.below(@last_day - first + 1),
    on: 1 + rng.below(5),
    off: rng.below(6),
    extra,
    hours: @draw_hours(edit rng),
  }
}

fn Plan.rotation(self) -> Rotation { scenes.rotation(@first, @last, @on, @off) }

fn Camp.send(self, plan: Plan) -> scenarios.Reply {
  put_schedule(
    @employers[plan.worker % 2],
    plan.worker,
    [plan.rotation()],
    plan.extra,
    plan.hours.check_in,
    plan.hours.check_out,
  )
}

fn Plan.is_saved(self) -> Bool {
  saved = json.decode<Schedule>(manager().get("/workers/{@worker}/schedule").body)
  saved.rotations == [@rotation()] and saved.extra_nights == @extra.map(day => march(day))
}

fn Camp.note(edit self, plan: Plan) {
  @note_hours(plan.worker, plan.hours)
  (today, kept) = (@today, @settled.filter(night => night.worker == plan.worker))
  edit worker = @workers.get(plan.worker) else panic("it was added")
  worker.days = Set.of(kept.map(night => night.day))
  worker.days.extend(plan.extra)
  var start = plan.first
  while start <= plan.last {
    for day in start..start + plan.on {
      if today <= day <= plan.last { worker.days.add(day) }
    }

    start += plan.on + plan.off
  }

  // If tonight is kept, and its new check-in hour has come, it closes where it is.
  @nights = @nights.filter(night => @has_night(night.worker, night.day))
  @settle()
}

fn Camp.add_room(edit self, cleaning_nights: Int) {
  @cleaning[new_room("Room {@rooms_added}", cleaning_nights)] = :nights(cleaning_nights)
  @rooms_added += 1
}

fn Camp.draw_room(self, edit rng: random.Rng) -> Int { @cleaning.keys()[rng.below(@cleaning.size)] }

fn draw_cleaning(edit rng: random.Rng) -> Cleaning {
  if rng.below(4) == 0 { :nights(1 + rng.below(2)) } else { :hours(1 + rng.below(12)) }
}

fn Camp.change_cleaning(edit self, room: Int, new: Cleaning) {
  var changed = copy self
  changed.cleaning[room] = new
  is_refused =
    @nights.any(night => night.room == room and @is_open(night) and changed.is_blocked(room, night))
  reply = match new {
    :nights(count) => scenes.set_cleaning(room, count, "nights")
    :hours(count) => scenes.set_cleaning(room, count, "hours")
  }

  expect reply.status() == if is_refused { 409 } else { 200 }
  if is_refused { expect read_nights() == @nights } else { @cleaning[room] = new }
  @check_change()
}

// From now on, the rooms are cleaned in hours, and each new schedule has its own.
fn Camp.start_using_hours(edit self, edit rng: random.Rng) {
  @varies_hours = true
  for room in @cleaning.keys() { @change_cleaning(room, :hours(1 + rng.below(12))) }
}

// Returns whether the room was unused, and so is gone.
fn Camp.withdraw(edit self, room: Int) -> Bool {
  is_used =
    @is_regular_room(room) or @nights.any(night => night.room == room or night.regular == room)
  expect manager().delete("/rooms/{room}").status() == if is_used { 409 } else { 204 }
  if not is_used { @cleaning.retain((id, _) => id != room) }
  expect scenes.listed_ids("/rooms") == @cleaning.keys()
  expect read_nights() == @nights
  not is_used
}

// Returns whether the worker's regular room changed.
fn Camp.assign(edit self, id: Int, room: Int, allow_collisions: Bool) -> Bool {
  fitting = @cleaning.keys().filter(each => @fits(id, each))
  expect scenes.listed_ids("/workers/{id}/compatible-rooms").sorted() == fitting
  expect scenes.listed_ids("/rooms/{room}/compatible-workers") == @workers.keys().filter(each => {
    @regular(each) != room
      and @fits(each, room)
      and @nights.any(night => night.worker == each and @is_open(night))
  })

  is_new = @regular(id) != room
  is_refused = is_new and not allow_collisions and not fitting.has(room)
  reply = scenes.assign(id, room, allow_collisions)
  expect reply.status() == if is_refused { 409 } else { 200 }
  if is_refused or not is_new { return false }

  if fitting.has(room) {
    expect reply.int_at("collisions.size")
      == @settled.count(was => (was.worker, was.day) == (id, @today) and was.room != was.regular)
  }

  edit worker = @workers.get(id) else panic("it was added")
  worker.regular = room
  true
}

fn Camp.make_random_change(edit self, edit rng: random.Rng) {
  worker = 1 + rng.below(worker_count)
  var is_moved = false
  match rng.below(20) {
    0 => @add_room(1 + rng.below(3))
    1 if @today < @last_day => {
      let_pass(24h)
      @today += 1
      @settle()
    }
    2 => {
      expect manager().delete("/workers/{worker}/room").status() == 204
      @workers[worker] = ModelWorker {
        ..@workers.get(worker) else panic("it was added"),
        regular: none,
      }

      is_moved = true
    }
    3..=7 => is_moved = @assign(worker, @draw_room(edit rng), rng.below(2) == 0)
    else => {
      plan = @draw_plan(edit rng, worker)
      expect @send(plan).status() == 200
      @note(plan)
    }
  }

  @check_change(if is_moved { worker } else { none })
}

// The workers share three rooms. Those with even ids work for the first employer.
fn new_camp(workers: Int = worker_count) -> Camp {
  var camp = Camp {
    employers: [new_employer("Acme", "{first_rates[0]}"), new_employer("Bolt", "{first_rates[1]}")],
  }

  for cleaning_nights in [1, 1, 2] { camp.add_room(cleaning_nights) }
  for id in 1..=workers {
    expect scenes.new_regular(camp.employers[id % 2], "Worker {id}", 1 + id % 3, []) == id
    camp.workers[id] = ModelWorker { regular: 1 + id % 3 }
  }

  camp
}

test "every rule holds after each change, and the bills match the nights" (seed: u64) {
  set_time_limit(5m)
  with_server(() => {
    var rng = random.new(seed), camp = new_camp()
    for step in 1..=40 {
      camp.make_random_change(edit rng)
      if step % 10 == 0 { camp.check_occupancy() }
    }

    camp.check_bills()
  })
}

// ## Evenings
// With only a few days to choose from, most changes touch tonight.

fn Camp.wait_for_time(edit self, day: Int, hour: Int, minute: Int) {
  scenes.wait_for_time(day, "{hour}:{minute.zero_pad(2)}")
  (@today, @hour) = (day, hour)
  @settle()
}

fn Camp.wait_for(edit self, day: Int, is_evening: Bool) {
  if is_evening { @wait_for_time(day, 18, 0) } else { @wait_for_time(day, 17, 55) }
}

test "a closed night keeps its room and is billed once, whatever changes afterwards" (seed: u64) {
  set_time_limit(5m)
  with_server(() => {
    var rng = random.new(seed), camp = Camp { ..new_camp(), last_day: 4 }
    var day = 1
    while day <= camp.last_day {
      camp.wait_for(day, is_evening: false)
      for _ in 0..6 { camp.make_random_change(edit rng) }
      camp.wait_for(camp.today, is_evening: true)
      for _ in 0..10 { camp.make_random_change(edit rng) }
      camp.check_occupancy()
      day = camp.today + 1
    }

    camp.check_bills()
  })
}

// ## Hours and cleanings that change

test "every rule holds as hours and cleanings change, before and after 18:00" (seed: u64) {
  set_time_limit(5m)
  with_server(() => {
    var rng = random.new(seed), camp = Camp { ..new_camp(), last_day: 6 }
    camp.start_using_hours(edit rng)
    var day = 1
    while day <= 4 {
      for is_evening in [false, true] {
        camp.wait_for(max(day, camp.today), is_evening)
        for _ in 0..3 {
          for _ in 0..2 { camp.make_random_change(edit rng) }
          new = draw_cleaning(edit rng)
          camp.change_cleaning(camp.draw_room(edit rng), new)
        }

        for ahead in -1..=2 { camp.check_housekeeping(camp.today + ahead) }
      }

      day = camp.today + 1
    }

    camp.check_bills()
  })
}

// ## Rates that change

fn Camp.change_rate(edit self, edit rng: random.Rng) {
  schedules = @workers.keys().map(id => manager().get("/workers/{id}/schedule").body)
  at = rng.below(@employers.size)
  @rates[at] = first_rates[at] * rng.below(60)
  expect scenes.set_rate(at + 1, "{@rates[at]}").status() == 200

  for i, employer in @employers {
    expect employer.get("/employers").json_at("items.0.nightly_rate") == "{@rates[i]}"
  }

  expect read_nights() == @nights
  expect @workers.keys().map(id => manager().get("/workers/{id}/schedule").body) == schedules
}

test "each night is billed at the rate that it closed at, however rates change" (seed: u64) {
  set_time_limit(5m)
  with_server(() => {
    var rng = random.new(seed), camp = Camp { ..new_camp(), last_day: 3 }
    var day = 1
    while day <= camp.last_day {
      for is_evening in [false, true] {
        camp.wait_for(max(day, camp.today), is_evening)
        for _ in 0..6 {
          camp.make_random_change(edit rng)
          if rng.below(2) == 0 { camp.change_rate(edit rng) }
        }
      }

      day = camp.today + 1
    }

    camp.check_bills()
  })
}

// ## Afternoons

test "a night keeps its room, its hours and its price from its check-in hour on" (seed: u64) {
  set_time_limit(5m)
  with_server(() => {
    var rng = random.new(seed), camp = Camp { ..new_camp(), last_day: 3 }
    camp.start_using_hours(edit rng)
    var day = 1
    while day <= 2 {
      for hour in 11..=18 {
        camp.wait_for_time(max(day, camp.today), hour, 55 * rng.below(2))
        for _ in 0..2 { camp.make_random_change(edit rng) }
        if rng.below(3) == 0 {
          camp.change_cleaning(camp.draw_room(edit rng), draw_cleaning(edit rng))
        } else {
          camp.change_rate(edit rng)
        }
      }

      camp.check_housekeeping(camp.today + 1)
      day = camp.today + 1
    }

    camp.check_bills()
  })
}

// ## A camp with rooms to spare

test "spare rooms are lent first, and a room is withdrawn just when it's unused" (seed: u64) {
  set_time_limit(5m)
  with_server(() => {
    var rng = random.new(seed), camp = Camp { ..new_camp(), last_day: 8 }
    for _ in 0..4 { camp.add_room(1) }
    for _ in 0..40 {
      camp.make_random_change(edit rng)
      if camp.withdraw(camp.draw_room(edit rng)) {
        camp.add_room(1 + rng.below(2))
        camp.check_change()
      }
    }
  })
}

// ## A tangled camp
// With nine workers and scattered nights, many are guests in a room whose regular is a guest too.

// How many nights in a row, around this one, the worker could have the room for, of those that they
// were `waiting` for.
fn Camp.count_stay(self, room: Int, night: Slept, waiting: [Slept]) -> Int {
  var count = 1
  for step in [-1, 1] {
    var next = Slept { ..night, day: night.day + step }
    while waiting.has(next)
        and (@nights.has(Slept { ..next, room })
          or @nights.has(next) and not @is_blocked(room, next)) {
      count += 1
      next.day += step
    }
  }

  count
}

// Lends a room for each of these nights that has none. They're in the order that they were booked.
fn Camp.lend_rooms(self, in_order: [Slept]) -> List<Slept> {
  var after = Camp { ..self, nights: copy in_order }
  waiting = in_order.filter(night => night.room is none and @is_open(night))
  for at, night in in_order {
    if not waiting.has(night) { continue }
    free = @cleaning.keys().filter(room => not after.is_blocked(room, night))
    after.nights[at].room = copy free.min_by(room => {
      is_last_nights = after.nights.any(last => {
        (last.worker, last.day, last.room) == (night.worker, night.day - 1, some(room))
      })

      (not is_last_nights, -after.count_stay(room, night, waiting), @is_regular_room(room), room)
    })
  }

  after.nights
}

fn Camp.send_all_back(self, in_order: [Slept]) -> List<Slept> {
  var after = copy in_order
  for at in 0..after.size { after = @send_back(after, at) else continue }
  after
}

fn by_date(nights: [Slept]) -> List<Slept> { nights.sorted_by(night => (night.day, night.worker)) }

// Checks every night's room afterwards. `in_order` has the nights as they were booked.
fn Camp.give_nights(edit self, edit in_order: List<Slept>, worker: Int, days: [Int]) {
  edit noted = @workers.get(worker) else panic("it was added")
  noted.days = Set.of(days)
  (hours, regular) = (noted.hours, noted.regular else panic("they all have one"))

  in_order.retain(night => @nights.has(night) and @has_night(night.worker, night.day))
  in_order = @send_all_back(in_order)
  for day in Set.of(days).keys().sorted() {
    var new = Slept { worker, day, room: regular, regular }
    if in_order.any(night => night.is_same_night(new)) { continue }
    if in_order.any(night => night.room == regular and @are_too_near(regular, night, new)) {
      new.room = none
    }

    in_order.push(new)
  }

  in_order = @lend_rooms(in_order)

  reply = put_schedule(@employers[worker % 2], worker, [], days, hours.check_in, hours.check_out)
  expect reply.status() == 200
  @check_change()
  expect @nights == by_date(in_order)
}

test "workers go back in the order that they were booked, and all do once they fit" (seed: u64) {
  set_time_limit(5m)
  uses_hours = each(false, true)
  with_server(() => {
    var rng = random.new(seed), camp = new_camp(9)
    if uses_hours { camp.start_using_hours(edit rng) }
    var in_order = List<Slept>()
    for _ in 0..60 {
      var days = List<Int>()
      for _ in 0..rng.below(9) { days.push(1 + rng.below(14)) }
      worker = 1 + rng.below(9)
      camp.note_hours(worker, camp.draw_hours(edit rng))
      camp.give_nights(edit in_order, worker, days)
    }

    // Each worker gives up the nights that clash with a roommate's, so every pairing fits.
    for worker in 1..=9 {
      room = camp.regular(worker) else panic("they all have one")
      roommates = camp.nights.filter(night => camp.regular(night.worker) == room)
      kept = roommates.filter(night => {
        night.worker == worker and not roommates.any(other => camp.are_too_near(room, night, other))
      })

      camp.give_nights(edit in_order, worker, kept.map(night => night.day))
    }

    expect camp.collisions() == []
  })
}

test "a waiting worker is lent the room that's free the longest, however the stay was booked" (
  seed: u64,
) {
  set_time_limit(5m)
  with_server(() => {
    var rng = random.new(seed), camp = new_camp(12), in_order = List<Slept>()

    // Workers 3, 6, 9 and 12 share the first room, which the last of them never leaves.
    all_days: List<Int> = [1, 2, 3, 4, 5, 6, 7, 8]
    camp.give_nights(edit in_order, 12, all_days)
    for _ in 0..3 {
      // Worker 9 has to go from one of the other two rooms to the next, and so holds up both.
      ends = if rng.below(2) == 0 { [1, 8] } else { [8, 1] }
      for worker in [1, 2] { camp.give_nights(edit in_order, worker, [ends[worker - 1]]) }
      camp.give_nights(edit in_order, 9, all_days)

      var wanted = Map<Int, List<Int>>()
      for _ in 0..10 {
        worker = if rng.below(3) == 0 { 3 } else { 6 }
        edit days = wanted.get_or_insert(worker, [])
        days.push(1 + rng.below(8))
        camp.give_nights(edit in_order, worker, days)
      }

      for worker in [9, 3, 6, 1, 2] { camp.give_nights(edit in_order, worker, []) }
    }
  })
}

// ## Upgrades

// Nights are in any room that's free, or in none, with no regard to the rules on who gets which.
fn draw_old_camp(edit rng: random.Rng, has_hours: Bool) -> Camp {
  var camp = Camp { employers: [], varies_hours: has_hours }
  for room in 1..=4 {
    camp.cleaning[room] = if has_hours {
      draw_cleaning(edit rng)
    } else {
      :nights(1 + rng.below(2))
    }
  }

  for id in 1..=worker_count {
    camp.workers[id] = ModelWorker { regular: 1 + id % 3, hours: camp.draw_hours(edit rng) }
  }

  for _ in 0..30 {
    (worker, day, room) = (1 + rng.below(worker_count), 1 + rng.below(8), 1 + rng.below(4))
    edit noted = camp.workers.get(worker) else panic("it was added")
    if not noted.days.add(day) { continue }
    var night = Slept { worker, day, room, regular: noted.regular }
    if rng.below(4) == 0 or camp.is_blocked(room, night) { night.room = none }
    camp.nights.push(night)
  }

  camp
}

// The first version had no columns for hours.
fn Camp.inserts(self) -> List<Sql> {
  var rows: List<Sql> = ["insert into employer (name, nightly_rate) values ('Acme', 185)"]
  for id, cleaning in @cleaning {
    rows.push(match cleaning {
      :nights(count) => "insert into room (name, cleaning_nights) values ({id}::text, {count})"
      :hours(count) => "insert into room (name, cleaning_hours) values ({id}::text, {count})"
    })
  }

  for _, worker in @workers {
    rows.push(
      "insert into worker (employer_id, name, regular_room_id) values (1, 'Worker', {worker.regular})"
    )
  }

  for night in @nights {
    (date, hours) = (march(night.day), @hours(night))
    rows.push(
      if @varies_hours {
        """
          insert into booking (employer_id, worker_id, night, regular_room_id, room_id, check_in_hour, check_out_hour)
          values (1, {night.worker}, {date}, {night.regular}, {night.room}, {hours.check_in}, {hours.check_out})
          """
      } else {
        """
          insert into booking (employer_id, worker_id, night, regular_room_id, room_id)
          values (1, {night.worker}, {date}, {night.regular}, {night.room})
          """
      }
    )
  }

  rows
}

test "whatever an older version left, every rule holds by the first answer" (seed: u64) {
  set_time_limit(5m)
  (version, has_hours) = each((OldVersion.first, false), (OldVersion.before_check_in_closed, true))
  var rng = random.new(seed)
  old_camp = Camp { ..draw_old_camp(edit rng, has_hours), today: 2, hour: 10 + rng.below(10) }
  scenes.with_upgrade(version, old_camp.inserts(), autostart: false, () => {
    var camp = copy old_camp
    camp.settle()
    expected = by_date(camp.lend_rooms(camp.send_all_back(camp.nights)))

    scenarios.wait(24h + 1h * (camp.hour - 2))
    scenarios.start([])
    expect scenarios.becomes_true(1m, () => manager().get("/healthz").end is :status(200))
    camp.nights = read_nights()
    expect camp.nights == expected
    camp.settle()
    camp.check_state()
  })
}

// ## Races

test "every rule holds when changes race each other, fail and are sent again" {
  set_time_limit(5m)
  with_server(() => {
    var rng = random.new(1), camp = new_camp()
    var earlier = List<Plan>()
    for id in 1..=worker_count {
      plan = camp.draw_plan(edit rng, id)
      expect camp.send(plan).status() == 200
      camp.note(plan)
      earlier.push(plan)
    }

    var plans = List<Plan>()
    for id in 1..=4 { plans.push(camp.draw_plan(edit rng, id)) }

    // Rule 3 is only put to the test if these want a room that an unchanged worker has.
    camp.nights = read_nights()
    var wanted = copy camp
    for plan in plans { wanted.note(plan) }
    expect camp.nights.any(
      held => held.worker > plans.size and plans.any(plan => {
        held.room == camp.regular(plan.worker) and wanted.has_night(plan.worker, held.day)
      })
    )

    replies = simulate(() => tasks.map_index(plans.size, i => camp.send(plans[i])))
    scenes.let_writes_end()

    // A change that got no answer, or an error, may have been saved, but then all of it was. So
    // whichever schedule a worker has now, the nights have to match it.
    for i, plan in plans {
      if replies[i].end is :status(200) { expect plan.is_saved() }
      if plan.is_saved() { camp.note(plan) } else { expect earlier[i].is_saved() }
    }

    before = replace(edit camp.nights, read_nights())
    camp.check_state()
    camp.check_rooms_are_kept(before, none)

    for plan in plans {
      was_saved = plan.is_saved()
      nights = copy camp.nights
      expect camp.send(plan).status() == 200
      camp.note(plan)
      camp.check_change()
      if was_saved { expect camp.nights == nights }
    }
  })
}

// ## Limits and settings

// Sends a schedule as it's written, since the type can't hold one that's over a limit.
fn send_schedule(employer: TestClient, rotations: [Text], extra_nights: [Text] = []) -> Int {
  body = "\{\"rotations\":[{rotations.join(",")}],\"extra_nights\":[{extra_nights.join(",")}]}"
  employer.put("/workers/1/schedule", body).status()
}

fn rotation_json(first: Int, last: Int, nights_on: Int, nights_off: Int) -> Text {
  json.object()
    .text("first_night", "{march(first)}")
    .text("last_night", "{march(last)}")
    .int("nights_on", nights_on)
    .int("nights_off", nights_off)
    .finish()
}

test "each limit is accepted, and one more is refused" {
  (over, changed, added) = each((0, 200, 201), (1, 400, 400))
  with_server(() => {
    acme = new_employer("Acme", "185.00")
    _ = scenes.new_worker(acme, "Ann")

    rotations = List.filled_by(100 + over, i => rotation_json(i + 1, i + 1, 1, 0))
    expect send_schedule(acme, rotations) == changed
    extra_nights = List.filled_by(1000 + over, i => "\"{march(1 + i % 700)}\"")
    expect send_schedule(acme, [], extra_nights) == changed
    expect send_schedule(acme, [rotation_json(1, 400, 365 + over, 1)]) == changed
    expect send_schedule(acme, [rotation_json(1, 400, 1, 365 + over)]) == changed
    expect acme.get("/occupancy?from={march(1)}&through={march(1000 + over)}").status() == changed

    name = "é".repeat(100 + over)
    named = json.object().text("name", name).finish()
    expect manager().post("/rooms", named).status() == added
    expect acme.post("/workers", named).status() == added
    employer = json.object().text("name", name).int("nightly_rate", 185).finish()
    expect manager().post("/employers", employer).status() == added
  })
}

fn count_tables() -> Size {
  test_db.rows("select 1 from pg_tables where schemaname = 'public'").size
}

test "without a manager's token of 16 bytes, the server says so and makes no tables" {
  token: Str? = each(none, "fifteen-bytes-x")
  with Keys, keys.KeyChecks = scenes.server_keys(token) {
    test_db.run(main, [], autostart: false, () => {
      ended = scenarios.run_command("")
      expect ended.exit_code != 0 and ended.stderr.contains("MANAGER_TOKEN")
      expect count_tables() == 0
    })
  }
}

test "with a manager's token of 16 bytes, the server starts" {
  with Keys, keys.KeyChecks = scenes.server_keys("sixteen-bytes-xx") {
    test_db.run(main, [], () => {
      expect scenarios.anonymous().get("/healthz").status() == 200
      expect count_tables() > 0
    })
  }
}
