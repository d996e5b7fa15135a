// The manager adds the camp's rooms.
import error
import json { Json }
import server/db { Tx }
import server/http { Created }
import server/verbs { Verbs }
import ./access { Manager, Room }
import ./calendar { CleaningNights }
import ./planner

pub fn add_routes(edit router: http.Router<Text>) { router.change("POST /rooms", add_room) }

type RoomName = Text where 1 <= it.char_count() <= 100

data NewRoom is Json { name: RoomName, cleaning_nights: CleaningNights = 1 }

fn add_room(manager: Manager, edit tx: Tx, new: NewRoom) -> Created<Room> {
  turn = access.take_turn(edit tx)
  room = tx.execute_one<Room>("""
    insert into {access.rooms_for_manager(manager)} (name, cleaning_nights)
    values ({new.name}, {new.cleaning_nights})
    on conflict (name) do nothing returning *
    """)
    else fail error.conflict("Another room has that name.", code: "name_taken")

  planner.offer_to_waiting(edit tx, turn, [room.id.value])
  Created(room)
}
