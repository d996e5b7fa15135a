// Who sleeps in one room, night by night. Every decision to give out a room is made from one of
// these.
import ./schedule { Night }

pub type RoomId = Int
pub type WorkerId = Int

// How many nights a room stands empty between two different workers.
pub type CleaningNights = Int where 1 <= it <= 7

// A night has one sleeper at most, since it's the Map's key.
pub type Calendar {
  pub readonly room_id: RoomId,
  pub readonly cleaning_nights: CleaningNights,
  pub readonly sleepers: Map<Night, WorkerId>,
}
  // There are enough empty nights between any two different workers.
  claim every earlier, leaver in @sleepers {
    every later, arriver in @sleepers {
      if earlier < later and leaver != arriver { later - earlier - 1 >= @cleaning_nights }
    }
  }

pub fn Calendar.new(room_id: RoomId, cleaning_nights: CleaningNights) -> Calendar {
  Calendar { room_id, cleaning_nights, sleepers: Map() }
}

// Whether someone else has the room on this night, or too near it for the room to be cleaned.
pub spec fn Calendar.blocks(self, worker: WorkerId, night: Int) -> Bool {
  any taken, sleeper in @sleepers {
    sleeper != worker and night - @cleaning_nights <= taken <= night + @cleaning_nights
  }
}

// Whether everyone who had a night in `earlier` still has it, in the same room.
pub spec fn Calendar.keeps_everyone_in(self, earlier: Calendar) -> Bool {
  @room_id == earlier.room_id
    and @cleaning_nights == earlier.cleaning_nights
    and every night, sleeper in earlier.sleepers { @sleepers.get(night) == some(sleeper) }
}

pub fn Calendar.is_free_for(self, worker: WorkerId, night: Night) -> Bool {
  claim result == not @blocks(worker, night)

  for day in night - @cleaning_nights..night + @cleaning_nights + 1 {
    if Night.of(day) is some(near) and @sleepers.get(near) is some(sleeper) and sleeper != worker {
      return false
    }
  }

  true
}

// Those who keep the worker from having the room on this night, with each night that does so.
pub fn Calendar.in_the_way(self, worker: WorkerId, night: Night) -> List<(WorkerId, Night)> {
  claim every other: WorkerId {
    every taken: Night {
      result.has((other, taken))
        == (other != worker
          and @sleepers.get(taken) == some(other)
          and night - @cleaning_nights <= taken <= night + @cleaning_nights)
    }
  }

  var found = List<(WorkerId, Night)>()
  for day in night - @cleaning_nights..night + @cleaning_nights + 1 {
    if Night.of(day) is some(near) and @sleepers.get(near) is some(sleeper) and sleeper != worker {
      found.push((sleeper, near))
    }
  }

  found
}

// Whether the worker has the room the night before, and could have it on this one too.
pub fn Calendar.can_stay_on(self, worker: WorkerId, night: Night) -> Bool {
  Night.of(night - 1) is some(before)
    and @sleepers.get(before) == some(worker)
    and @is_free_for(worker, night)
}

// Returns false if the room isn't free.
pub fn Calendar.book(edit self, worker: WorkerId, night: Night) -> Bool {
  claim result == not (old self).blocks(worker, night)
  claim every other: Night {
    @sleepers.get(other)
      == if result and other == night { some(worker) } else { (old @sleepers).get(other) }
  }

  // Whoever had the room first keeps it.
  claim @keeps_everyone_in(old self)

  if not @is_free_for(worker, night) { return false }
  @sleepers[night] = worker
  true
}
