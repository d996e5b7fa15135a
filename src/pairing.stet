// The manager gives each worker a regular room.
import error
import json { Json }
import server/db { Tx }
import server/http
import server/verbs { Verbs }
import ./access { Manager, Room }
import ./calendar { RoomId }
import ./collisions { Outcome }
import ./planner { Subject }

pub fn add_routes(edit router: http.Router<Text>) {
  router.change("PUT /workers/:id/room", assign_room, key: :ignored)
  router.change("DELETE /workers/:id/room", unassign_room, key: :ignored)
}

data Assignment is Json { room_id: RoomId }

fn assign_room(manager: Manager, edit tx: Tx, id: Int, wanted: Assignment) -> Outcome {
  turn = access.take_turn(edit tx)
  worker = error.found(tx.find<Subject>(access.workers_for_manager(manager), id))
  if tx.find<Room>(access.rooms(), wanted.room_id) is none {
    fail error.bad_request("There's no such room.", code: "unknown_room")
  }

  // Booking the same room again would put the worker behind everyone who's waiting for it.
  if worker.regular_room_id != wanted.room_id {
    set_regular_room(manager, edit tx, turn, worker, wanted.room_id)
  }

  workers = access.workers_for_manager(manager).read_only()
  collisions.outcome(edit tx, access.bookings_for_manager(manager), workers, id, turn.tonight)
}

fn unassign_room(manager: Manager, edit tx: Tx, id: Int) {
  turn = access.take_turn(edit tx)
  worker = error.found(tx.find<Subject>(access.workers_for_manager(manager), id))
  set_regular_room(manager, edit tx, turn, worker, none)
}

fn set_regular_room(
  manager: Manager,
  edit tx: Tx,
  turn: access.Turn,
  worker: Subject,
  room_id: RoomId?,
) {
  moved = Subject { ..worker, regular_room_id: room_id }
  tx.save(access.workers_for_manager(manager), worker, moved)
  planner.rehouse(edit tx, turn, moved)
}
