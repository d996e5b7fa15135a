// Moves displaced workers back to their regular rooms. returning.stet chooses who goes.
part of planner

// Moves workers back to their regular rooms, wherever those are now free or would be once the
// guests there went back too. Returns every room in which a night was freed.
fn bring_back_regulars(edit tx: Tx, turn: Turn, freed: [RoomId]) -> List<RoomId> {
  if freed.is_empty() { return [] }
  blockers = load_blockers(edit tx, turn, freed)
  is_blocker = Set.of(blockers.map(booking => booking.id))
  room_ids = Set.of(freed + blockers.filter_map(booking => booking.room_id)).keys()
  displaced = open_collisions(turn).where("regular_room_id = any({room_ids})")

  // Nobody waits for any of the others, so once one has been passed over, it can be left out.
  var chosen = List<Displaced>(), pages = Pages {}
  while not pages.is_done {
    page = pages.load_next(edit tx, displaced)
    hopeful = blockers + (chosen + page).filter(booking => not is_blocker.has(booking.id))
    chosen = choose_returning(edit tx, turn, hopeful.sorted_by(booking => booking.id))
  }

  if chosen.is_empty() { return copy freed }
  tx.execute("""
    update {access.bookings_for_planner(turn)} set room_id = regular_room_id
    where id = any({chosen.map(booking => booking.id)})
    """)
  Set.of(freed + chosen.filter_map(booking => booking.room_id)).keys()
}

fn choose_returning(edit tx: Tx, turn: Turn, displaced: [Displaced]) -> List<Displaced> {
  if displaced.is_empty() { return [] }
  rooms = load_rooms(edit tx, Set.of(displaced.map(booking => booking.regular_room_id)).keys())
  nights = Set.of(displaced.map(booking => booking.night)).keys()
  returning.choose(load_calendars(edit tx, turn, rooms, nights), displaced)
}

// The guests who are in another displaced worker's way, and might go back now that these rooms have
// a night free. They're the rooms' regulars, then those that their temporary rooms hold up, and so
// on. Only a guest can make way, so it leaves out any who's blocked by another of the room's
// regulars. It leaves out closed nights too, so those guests stay where they are.
fn load_blockers(edit tx: Tx, turn: Turn, freed: [RoomId]) -> List<Displaced> {
  (bookings, displaced) = (access.bookings_for_planner(turn), open_collisions(turn))

  // Postgres misjudges this statement. Left alone, it spends a second compiling it, and then joins
  // whole tables. Each `count` and the `offset` make it look up each booking's neighbors instead.
  tx.execute("set local jit = off")
  tx.all<Displaced>("""
    with recursive hopeful as not materialized (
      select booking.* from {displaced} join {access.rooms()} on room.id = booking.regular_room_id
      where booking.room_id is not null
        and 0 = (
          select count(*) filter (where other.room_id = other.regular_room_id) from {bookings} other
          where other.room_id = room.id and {camp.are_too_near})
        and 0 < (
          select count(*) from {access.rooms()} join {displaced} other on other.regular_room_id = room.id
          where room.id = booking.room_id and {camp.are_too_near})),
    candidate as (
      select * from hopeful where regular_room_id = any({freed})
      union
      select held_up.* from candidate booking join {access.rooms()} on room.id = booking.room_id,
        lateral (
          select * from hopeful other
          where other.regular_room_id = room.id and {camp.are_too_near}
          offset 0) held_up)
    select id, {sleeper_columns}, {night_number} as night, regular_room_id, room_id
    from candidate where regular_room_id is not null order by id
    """)
}
