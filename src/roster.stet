// Who has a room on each night. A search may hold two years of these for every room in the camp, so
// a night takes two bytes.
import ./calendar { Sleeper }
import ./schedule { Night }

pub type Roster {
  pub readonly everyone: List<Sleeper> = [],  // A sleeper may be listed more than once.
  first_night: Night = 0,

  // For each night from the first, its sleeper's position counting from 1, or 0 if it has none.
  slots: List<u16> = [],
}
  claim every slot in @slots { slot <= @everyone.size }

pub fn Roster.new() -> Roster {
  claim every night: Night { result.get(night) is none }

  Roster {}
}

pub fn Roster.get(self, night: Night) -> Sleeper? {
  slot = try @slots.get(night - @first_night)
  if slot == 0 { none } else { @everyone[slot - 1] }
}

pub fn Roster.put(edit self, night: Night, sleeper: Sleeper) {
  claim every other: Night {
    @get(other) == if other == night { some(sleeper) } else { (old self).get(other) }
  }

  if @slots.is_empty() { @first_night = night }
  if night < @first_night {
    @slots = List.filled(@first_night - night, u16(0)) + @slots
    @first_night = night
  }

  at = night - @first_night
  if at >= @slots.size { @slots.grow_to(at + 1, 0) }
  if @everyone.last() != sleeper { @everyone.push(sleeper) }
  @slots[at] = u16(@everyone.size)
}
