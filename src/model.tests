// A slow model of the camp, written from NOTES.md's rules. It never calls the server, and shares no
// logic with it. driver.tests keeps one in step with a server, and compares the two.
import json { Json }
import ./calendar { Cleaning }
import ./employers { Dollars }

// Days are counted from 1 March.
pub data Slept { worker: Int, day: Int, room: Int?, regular: Int? }
pub data Hours { check_in: Int = 18, check_out: Int = 8 }

pub data ModelWorker {
  employer: Int,
  days: Set<Int> = Set(),
  regular: Int? = none,
  hours: Hours = Hours {},
}

pub data Camp {
  rates: Map<Int, Dollars> = Map(),  // By employer.
  workers: Map<Int, ModelWorker> = Map(),
  cleaning: Map<Int, Cleaning> = Map(),  // By room.
  today: Int = 1,
  hour: Int = 2,             // On the camp's clock.
  nights: List<Slept> = [],  // As the server last listed them.
  // Those that were past or closed before the last change, as they were.
  settled: List<Slept> = [],
  settled_hours: Map<(Int, Int), Hours> = Map(),  // By worker and day.
  settled_rates: Map<(Int, Int), Dollars> = Map(),
}

// ## Workers, rooms and nights

pub fn Camp.worker(self, id: Int) -> edit ModelWorker {
  @workers.get(id) else panic("it was added")
}

pub fn Camp.regular(self, worker: Int) -> Int? { @worker(worker).regular }

pub fn Camp.has_night(self, worker: Int, day: Int) -> Bool { @worker(worker).days.has(day) }

pub fn Camp.hours(self, night: Slept) -> Hours {
  @settled_hours.get((night.worker, night.day)) else @worker(night.worker).hours
}

fn Camp.rate(self, night: Slept) -> Dollars {
  @settled_rates.get((night.worker, night.day))
    else @rates.get(@worker(night.worker).employer)
    else panic("it was added")
}

// When the night begins and ends, in hours from the start of day 0.
fn Camp.span(self, night: Slept) -> (Int, Int) {
  hours = @hours(night)
  (24 * night.day + hours.check_in, 24 * (night.day + 1) + hours.check_out)
}

pub fn Camp.are_too_near(self, room: Int, a: Slept, b: Slept) -> Bool {
  if a.worker == b.worker { return false }
  match @cleaning.get(room) else panic("it was added") {
    :nights(count) => (a.day - b.day).abs() <= count
    :hours(count) => {
      (one, other) = (@span(a), @span(b))
      one.0 < other.1 + count and other.0 < one.1 + count
    }
  }
}

pub fn Camp.is_blocked(self, room: Int, night: Slept) -> Bool {
  @nights.any(other => other.room == room and @are_too_near(room, night, other))
}

fn Slept.is_same_night(self, other: Slept) -> Bool { (@worker, @day) == (other.worker, other.day) }

pub fn Camp.is_open(self, night: Slept) -> Bool {
  not @settled.any(was => was.is_same_night(night))
}

// This leaves out those on closed nights, which can't be mended.
pub fn Camp.collisions(self) -> List<Slept> {
  @nights.filter(night => @is_open(night) and night.room != @regular(night.worker))
}

fn Camp.is_regular_room(self, room: Int) -> Bool {
  @workers.any((_, worker) => worker.regular == room)
}

pub fn by_date(nights: [Slept]) -> List<Slept> {
  nights.sorted_by(night => (night.day, night.worker))
}

// ## Changes

// Call this once time has passed, or a change has been checked.
pub fn Camp.note_settled(edit self) {
  @settled = @nights.filter(night => {
    has_begun = @hour >= 18 or @hour >= @hours(night).check_in
    night.day < @today or night.day == @today and has_begun and night.room is not none
  })

  for night in copy @settled {
    @settled_hours[(night.worker, night.day)] = @hours(night)
    @settled_rates[(night.worker, night.day)] = @rate(night)
  }
}

// An open night that then doesn't fit its room is forgotten, so the checks take it for a new one.
pub fn Camp.note_hours(edit self, id: Int, hours: Hours) {
  @worker(id).hours = hours
  @nights = @nights.filter(night => {
    not (night.worker == id
      and @is_open(night)
      and night.room is some(room)
      and @is_blocked(room, night))
  })
}

// A schedule of one rotation and some extra nights.
pub data Plan {
  worker: Int,
  first: Int,
  last: Int,
  on: Int,
  off: Int,
  extra: List<Int>,
  hours: Hours,
}

pub fn Camp.note_plan(edit self, plan: Plan) {
  @note_hours(plan.worker, plan.hours)
  (today, kept) = (@today, @settled.filter(night => night.worker == plan.worker))
  edit worker = @worker(plan.worker)
  worker.days = Set.of(kept.map(night => night.day))
  worker.days.extend(plan.extra)
  var start = plan.first
  while start <= plan.last {
    for day in start..start + plan.on {
      if today <= day <= plan.last { worker.days.add(day) }
    }

    start += plan.on + plan.off
  }

  // If tonight is kept, and its new check-in hour has come, it closes where it is.
  @nights = @nights.filter(night => @has_night(night.worker, night.day))
  @note_settled()
}

// ## What's refused

pub fn Camp.fits(self, worker: Int, room: Int) -> Bool {
  @nights.filter(night => night.worker == worker and @is_open(night)).all(night => {
    not @is_blocked(room, night) and not @collisions().any(other => {
      @regular(other.worker) == room and @are_too_near(room, night, other)
    })
  })
}

pub fn Camp.refuses_cleaning(self, room: Int, new: Cleaning) -> Bool {
  var changed = copy self
  changed.cleaning[room] = new
  @nights.any(night => night.room == room and @is_open(night) and changed.is_blocked(room, night))
}

pub fn Camp.is_used(self, room: Int) -> Bool {
  @is_regular_room(room) or @nights.any(night => night.room == room or night.regular == room)
}

// ## Who gets a room
// `in_order` has the nights in the order that they were booked.

// Puts `nights[first]` in its regular room, and does the same for any guest who's then in the way.
// Returns none if that would put someone out of their own room, or change a settled night.
fn Camp.send_back(self, nights: [Slept], first: Size) -> List<Slept>? {
  var after = copy nights, moved = List<Slept>(), at = first
  loop {
    regular = @regular(after[at].worker)
    if not @is_open(after[at]) or after[at].room == regular { return none }
    after[at].room = regular
    moved.push(after[at])
    at = after.find_where(other => moved.any(night => {
      night.room is some(room) and other.room == room and @are_too_near(room, night, other)
    })) else return after
  }
}

pub fn Camp.send_all_back(self, in_order: [Slept]) -> List<Slept> {
  var after = copy in_order
  for at in 0..after.size { after = @send_back(after, at) else continue }
  after
}

// How many nights in a row, around this one, the worker could have the room for, of those that they
// were `waiting` for.
fn Camp.count_stay(self, room: Int, night: Slept, waiting: [Slept]) -> Int {
  var count = 1
  for step in [-1, 1] {
    var next = Slept { ..night, day: night.day + step }
    while waiting.has(next)
        and (@nights.has(Slept { ..next, room })
          or @nights.has(next) and not @is_blocked(room, next)) {
      count += 1
      next.day += step
    }
  }

  count
}

// Lends a room for each of these nights that has none.
pub fn Camp.lend_rooms(self, in_order: [Slept]) -> List<Slept> {
  var after = Camp { ..self, nights: copy in_order }
  waiting = in_order.filter(night => night.room is none and @is_open(night))
  for at, night in in_order {
    if not waiting.has(night) { continue }
    free = @cleaning.keys().filter(room => not after.is_blocked(room, night))
    after.nights[at].room = copy free.min_by(room => {
      is_last_nights = after.nights.any(last => {
        (last.worker, last.day, last.room) == (night.worker, night.day - 1, some(room))
      })

      (not is_last_nights, -after.count_stay(room, night, waiting), @is_regular_room(room), room)
    })
  }

  after.nights
}

// Every night with its room, once the worker's new days have been noted.
pub fn Camp.rebook(self, in_order: [Slept], worker: Int) -> List<Slept> {
  regular = @regular(worker) else panic("they all have one")
  kept = in_order.filter(night => @nights.has(night) and @has_night(night.worker, night.day))
  var after = @send_all_back(kept)
  for day in @worker(worker).days.keys().sorted() {
    var new = Slept { worker, day, room: regular, regular }
    if after.any(night => night.is_same_night(new)) { continue }
    if after.any(night => night.room == regular and @are_too_near(regular, night, new)) {
      new.room = none
    }

    after.push(new)
  }

  @lend_rooms(after)
}

// ## The rules that must always hold

pub fn Camp.check_state(self) {
  for id, worker in @workers {
    expect @nights.filter(night => night.worker == id).map(night => night.day)
      == worker.days.keys().sorted()
  }

  for night in @nights {
    if night.room is some(room) { expect @cleaning.has(room) }

    // Two settled nights were checked here while one was open, by the cleaning of that time.
    if not @is_open(night) { continue }
    if night.room is some(room) { expect not @is_blocked(room, night) }
    expect night.regular == @regular(night.worker)
  }

  for night in @collisions() {
    expect @regular(night.worker) is some(regular) and @is_blocked(regular, night)
    if night.room is none {
      expect @cleaning.keys().all(room => @is_blocked(room, night))
    }
  }

  // No workers are kept out of their regular rooms only by one another.
  for at in 0..@nights.size { expect @send_back(@nights, at) is none }
}

// This holds across any number of changes. `moved` is the worker who was given another regular
// room, if any was.
pub fn Camp.check_rooms_are_kept(self, before: [Slept], moved: Int?) {
  expect @nights.filter(night => night.day < @today) == before.filter(night => night.day < @today)
  for night in @settled { expect @nights.has(night) }

  for was in before {
    now = @nights.first_where(night => (night.worker, night.day) == (was.worker, was.day))
      else continue
    if was.worker != moved and was.room is not none and now.room != was.room {
      expect now.room is not none and now.room == @regular(now.worker)
    }
  }
}

// Unless it continues a stay, a room isn't lent for nights that a spare or an older one could have
// had. Spare rooms come first.
pub fn Camp.check_lending(self, before: [Slept], moved: Int?) {
  lent = @collisions().filter(night => {
    night.room is not none and (night.worker == moved or not before.has(night))
  })

  for first in lent {
    if @nights.any(night => {
      (night.worker, night.day, night.room) == (first.worker, first.day - 1, first.room)
    }) {
      continue
    }

    var stay = List<Slept>(), night = first
    while lent.has(night) {
      stay.push(night)
      night.day += 1
    }

    room = first.room else panic("it was lent")
    for other in @cleaning.keys() {
      if (@is_regular_room(other), other) < (@is_regular_room(room), room) {
        expect stay.any(each => @is_blocked(other, each))
      }
    }
  }
}

// A night that was scheduled earlier isn't kept out of its regular room by new ones alone.
pub fn Camp.check_earlier_nights_come_first(self, before: [Slept], moved: Int?) {
  earlier = @nights.filter(night => {
    night.worker != moved and before.any(was => was.is_same_night(night)) or not @is_open(night)
  })

  for night in @collisions().filter(night => earlier.has(night)) {
    room = @regular(night.worker) else panic("check_state has tested that")
    expect earlier.any(other => other.room == room and @are_too_near(room, night, other))
  }
}

// ## What the reports should say

// The `kept_by` of each collision that's listed.
pub fn Camp.keepers(self) -> List<List<Int>> {
  listed = @nights.filter(night => night.day >= @today and night.room != night.regular)
  listed.map(night => @kept_by(night))
}

fn Camp.kept_by(self, night: Slept) -> List<Int> {
  room = night.regular else panic("a collision has a regular room")
  keepers = @nights.filter(other => other.room == room and @are_too_near(room, night, other))
  Set.of(keepers.map(other => other.worker)).keys().sorted()
}

pub data Turnover is Json {
  room_id: Int,
  leaving_worker_id: Int,
  check_out_hour: Int,
  arriving_worker_id: Int?,
  check_in_hour: Int?,
}

pub fn Camp.turnovers(self, day: Int) -> List<Turnover> {
  var expected = List<Turnover>()
  for left in @nights.filter(night => night.day == day - 1) {
    room_id = left.room else continue
    next = copy @nights.first_where(night => night.day == day and night.room == room_id)
    if next?.worker == left.worker { continue }
    expected.push(Turnover {
      room_id,
      leaving_worker_id: left.worker,
      check_out_hour: @hours(left).check_out,
      arriving_worker_id: next?.worker,
      check_in_hour: next.map(night => @hours(night).check_in),
    })
  }

  expected.sorted_by(item => (item.check_in_hour else 24, item.room_id))
}

pub data Counted is Json {
  occupied_rooms: Int,
  in_regular_room: Int,
  in_temporary_room: Int,
  without_room: Int,
}

// Counts this employer's workers, or with none, everyone.
pub fn Camp.count_night(self, day: Int, employer: Int?) -> Counted {
  present = @nights.filter(night => {
    night.day == day and (employer is none or @worker(night.worker).employer == employer)
  })

  housed = present.filter(night => night.room is not none)
  Counted {
    occupied_rooms: Set.of(housed.map(night => night.room)).size,
    in_regular_room: housed.count(night => night.room == night.regular),
    in_temporary_room: housed.count(night => night.room != night.regular),
    without_room: present.size - housed.size,
  }
}

pub data BilledRate is Json { nightly_rate: Dollars, nights: Int, amount: Dollars }

pub data BilledLine is Json {
  worker_id: Int,
  nights: Int,
  amount: Dollars,
  rates: List<BilledRate>,
}

pub data Billed is Json { lines: List<BilledLine>, nights: Int, total: Dollars }

fn Camp.cost(self, nights: [Slept]) -> Dollars {
  var cost: Dollars = 0
  for night in nights { cost += @rate(night) }
  cost
}

fn Camp.billed_rates(self, nights: [Slept]) -> List<BilledRate> {
  by_rate = nights.sorted_by(night => @rate(night))
  by_rate.chunks_by(night => @rate(night)).map(same => {
    BilledRate { nightly_rate: @rate(same[0]), nights: same.size, amount: @cost(same) }
  })
}

// The employer's bill, once all of the nights are over.
pub fn Camp.bill(self, employer: Int) -> Billed {
  occupied = @nights.filter(night => {
    @worker(night.worker).employer == employer and night.room is not none
  })

  by_worker = occupied.sorted_by(night => night.worker)
  lines = by_worker.chunks_by(night => night.worker).map(same => {
    BilledLine {
      worker_id: same[0].worker,
      nights: same.size,
      amount: @cost(same),
      rates: @billed_rates(same),
    }
  })

  Billed { lines, nights: occupied.size, total: @cost(occupied) }
}
