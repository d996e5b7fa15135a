import server/access_test { Customer }
import server/request_search
import server/scenarios
import ./scenes { manager, new_employer, new_worker, with_server }

with scenarios
with Keys, keys.KeyChecks = scenes.server_keys()

fn set_up_employer(name: Str) -> Customer {
  employer = new_employer(name)

  // Without a spare, a worker would be waiting, and would rightly be lent the next employer's room.
  (room, _) = (scenes.new_room("Room {name[0]}"), scenes.new_room("Spare {name[0]}"))
  for i in 1..=2 {
    worker = scenes.new_regular(employer, "{name}'s worker {i}", room, [])
    _ = scenes.put_schedule(employer, worker, [scenes.stretch(1, 3)], [5])
  }

  _ = employer.get("/employers/{employer.get("/employers").int_at("items.0.id")}/bills/2027-03")

  Customer {
    people: [employer],
    staff: [manager()],
    staff_only: [
      "POST /employers",
      "POST /employers/:id/token",
      "/rooms/*",
      "/workers/:id/room",
      "/workers/:id/compatible-rooms",
    ],
  }
}

// This finds each route by itself, and fails if one employer can see or change another's data. If
// it can't make a request work, send that route one in the set-up.
test "each route keeps employers apart" {
  set_time_limit(5m)
  access_test.run(with_server, set_up_employer)
}

test "no generated request gets a 500" (seed: request_search.Seed) {
  set_time_limit(5m)
  request_search.run(with_server, seed, set_up_employer)
}
