// Who sleeps in one room, night by night. Every decision to give out a room is made from one of
// these.
import sql { Row }
import ./roster { Roster }
import ./schedule { CheckInHour, CheckOutHour, Night }

pub type RoomId = Int
pub type WorkerId = Int

// A worker, with the hours that they keep on a night.
pub data Sleeper is Row {
  worker_id: WorkerId,
  check_in_hour: CheckInHour,
  check_out_hour: CheckOutHour,
}

pub type CleaningNights = Int where 1 <= it <= 7
pub type CleaningHours = Int where 1 <= it <= 12

// How long a room stands empty between two different workers.
pub type Cleaning = nights(CleaningNights) | hours(CleaningHours)

// Nights that are further apart than this always leave time for it.
pub fn Cleaning.reach(self) -> CleaningNights {
  match self {
    :nights(count) => count
    :hours(_) => 1
  }
}

// Whether it fits between the end of one worker's night and the start of another's.
spec fn Cleaning.fits_between(
  self,
  leaver: Sleeper,
  earlier: Int,
  arriver: Sleeper,
  later: Int,
) -> Bool {
  match self {
    :nights(count) => later - earlier - 1 >= count
    :hours(count) =>
      (later * 24 + arriver.check_in_hour) - ((earlier + 1) * 24 + leaver.check_out_hour) >= count
  }
}

// Whether `other`, who has the room on the night `taken`, keeps the worker out of it on `night`.
spec fn Cleaning.keeps_out(self, worker: Sleeper, night: Int, other: Sleeper, taken: Int) -> Bool {
  if taken == night { return other != worker }
  other.worker_id != worker.worker_id
    and not @fits_between(other, taken, worker, night)
    and not @fits_between(worker, night, other, taken)
}

fn Cleaning.is_too_near(self, worker: Sleeper, night: Night, other: Sleeper, taken: Night) -> Bool {
  claim result == @keeps_out(worker, night, other, taken)

  if taken == night { return other != worker }
  if other.worker_id == worker.worker_id or (taken - night).abs() > @reach() { return false }
  match self {
    :nights(_) => true
    :hours(count) if taken < night => worker.check_in_hour - other.check_out_hour < count
    :hours(count) => other.check_in_hour - worker.check_out_hour < count
  }
}

// A night has one sleeper at most, since a Roster can't hold more.
pub type Calendar {
  pub readonly room_id: RoomId,
  pub readonly cleaning: Cleaning,
  pub readonly sleepers: Roster,

  // The past and closed nights that it began with. The room may have had a shorter cleaning then.
  pub readonly settled: Set<Night>,
}
  claim every night in @settled { @sleepers.get(night) is not none }

  // There's time to clean between any two different workers, unless both nights are settled.
  claim every earlier: Night {
    every later: Night {
      if earlier < later
          and @sleepers.get(earlier) is some(leaver)
          and @sleepers.get(later) is some(arriver)
          and leaver.worker_id != arriver.worker_id {
        @cleaning.fits_between(leaver, earlier, arriver, later)
          or @settled.has(earlier) and @settled.has(later)
      }
    }
  }

pub fn Calendar.new(
  room_id: RoomId,
  cleaning: Cleaning,
  settled: Map<Night, Sleeper> = Map(),
) -> Calendar {
  var sleepers = Roster()
  for night, sleeper in settled {
    invariant every done: Night {
      (sleepers.get(done) is not none) == (settled.has(done) and not _rest.has(done))
    }

    sleepers.put(night, sleeper)
  }

  Calendar { room_id, cleaning, sleepers, settled: Set.of(settled.keys()) }
}

// Whether someone else has the room on this night, or too near it for the room to be cleaned. Nor
// can a worker book a night that they have again, with other hours.
pub spec fn Calendar.blocks(self, worker: Sleeper, night: Int) -> Bool {
  any taken: Night {
    @sleepers.get(taken) is some(other) and @cleaning.keeps_out(worker, night, other, taken)
  }
}

// Whether everyone who had a night in `earlier` still has it, with the same room and hours.
pub spec fn Calendar.keeps_everyone_in(self, earlier: Calendar) -> Bool {
  @room_id == earlier.room_id
    and @cleaning == earlier.cleaning
    and @settled == earlier.settled
    and every night: Night {
      if earlier.sleepers.get(night) is some(sleeper) { @sleepers.get(night) == some(sleeper) }
    }
}

pub fn Calendar.is_free_for(self, worker: Sleeper, night: Night) -> Bool {
  claim result == not @blocks(worker, night)

  reach = @cleaning.reach()
  for day in night - reach..night + reach + 1 {
    if Night.of(day) is some(near)
        and @sleepers.get(near) is some(other)
        and @cleaning.is_too_near(worker, night, other, near) {
      return false
    }
  }

  true
}

// Those who keep the worker from having the room on this night, with each night that does so.
pub fn Calendar.in_the_way(self, worker: Sleeper, night: Night) -> List<(WorkerId, Night)> {
  claim every id: WorkerId {
    every taken: Night {
      result.has((id, taken))
        == (@sleepers.get(taken) is some(other)
          and other.worker_id == id
          and @cleaning.keeps_out(worker, night, other, taken))
    }
  }

  reach = @cleaning.reach()
  var found = List<(WorkerId, Night)>()
  for day in night - reach..night + reach + 1 {
    // It has just those who are in the way before this day. Without this, the proof is a long
    // search.
    invariant every id: WorkerId {
      every taken: Night {
        found.has((id, taken))
          == (taken < day
            and @sleepers.get(taken) is some(other)
            and other.worker_id == id
            and @cleaning.keeps_out(worker, night, other, taken))
      }
    }

    if Night.of(day) is some(near)
        and @sleepers.get(near) is some(other)
        and @cleaning.is_too_near(worker, night, other, near) {
      found.push((other.worker_id, near))
    }
  }

  found
}

// Whether the worker has the room the night before, and could have it on this one too.
pub fn Calendar.can_stay_on(self, worker: Sleeper, night: Night) -> Bool {
  Night.of(night - 1) is some(before)
    and @sleepers.get(before) is some(last)
    and last.worker_id == worker.worker_id
    and @is_free_for(worker, night)
}

// Returns false if the room isn't free.
pub fn Calendar.book(edit self, worker: Sleeper, night: Night) -> Bool {
  claim result == not (old self).blocks(worker, night)
  claim every other: Night {
    @sleepers.get(other)
      == if result and other == night { some(worker) } else { (old self).sleepers.get(other) }
  }

  // Whoever had the room first keeps it.
  claim @keeps_everyone_in(old self)

  if not @is_free_for(worker, night) { return false }
  @sleepers.put(night, worker)
  true
}
