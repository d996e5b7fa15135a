import server/access_test { Customer }
import server/request_search
import server/scenarios
import server/two_worlds
import ./scenes { manager, new_employer, new_worker, with_server }

with scenarios
with Keys, keys.KeyChecks = scenes.server_keys()

fn set_up_employer(name: Str) -> Customer {
  employer = new_employer(name)

  // Without a spare, a worker would be waiting, and would rightly be lent the next employer's room.
  (room, _) = (scenes.new_room("Room {name[0]}"), scenes.new_room("Spare {name[0]}"))
  _ = scenes.set_cleaning(room, 1, "nights")
  _ = scenes.new_room("Unused {name[0]}")  // The test needs one that can be withdrawn.
  for i in 1..=2 {
    worker = scenes.new_regular(employer, "{name}'s worker {i}", room, [])
    _ = scenes.put_schedule(employer, worker, [scenes.stretch(1, 3)], [5])
  }

  id = employer.get("/employers").int_at("items.0.id")
  _ = scenes.set_rate(id, "199.50")
  _ = employer.get("/employers/{id}/bills/2027-03")

  Customer {
    people: [employer],
    staff: [manager()],
    staff_only: [
      "POST /employers",
      "POST /employers/:id/token",
      "PUT /employers/:id/rate",
      "/rooms/*",
      "/cleanings",
      "/workers/:id/room",
      "/workers/:id/compatible-rooms",
    ],
  }
}

// This finds each route by itself, and fails if one employer can see or change another's data. If
// it can't make a request work, send that route one in the set-up.
test "each route keeps employers apart" {
  set_time_limit(5m)
  access_test.run(with_server, set_up_employer)
}

test "no generated request gets a 500" (seed: request_search.Seed) {
  set_time_limit(5m)
  request_search.run(with_server, seed, set_up_employer)
}

// The access test knows a leak by a name, so it can't judge a reply that has only numbers, such as
// GET /occupancy. This compares every byte that Acme is sent, with and without Bolt's schedule.
test "an employer can't tell another's schedule from any count, list, bill or refusal" {
  set_time_limit(5m)
  two_worlds.run(with_server, worlds => {
    (acme, bolt) = (new_employer("Acme"), new_employer("Bolt"))
    (a, b, _) = (scenes.new_room("A"), scenes.new_room("B"), scenes.new_room("C"))
    _ = scenes.new_regular(acme, "Ann", a, [scenes.stretch(1, 6)])

    // Who gets a room is meant to show, so Bolt's workers never want the one that Ann has.
    _ = scenes.new_regular(bolt, "Bo", b, [scenes.stretch(2, 2), scenes.stretch(5, 5)])
    cy = scenes.new_regular(bolt, "Cy", b, [])
    di = new_worker(bolt, "Di")

    // Bolt then has past and upcoming nights in a regular room, in a temporary one and in none.
    _ = worlds.secretly(owner: bolt, outsiders: [acme, scenarios.anonymous()], () => {
      _ = scenes.put_schedule(bolt, di, [scenes.stretch(1, 7)])
      scenes.put_schedule(bolt, cy, [scenes.stretch(1, 7)])
    })

    scenes.wait_for_time(4, "02:00")
    worlds.also_get([
      "/occupancy?from=2027-03-01&through=2027-03-08",
      "/nights?from=2027-03-01&limit=2",
      "/nights?from=2027-03-01&room_id={b}",
      "/collisions?worker_id={cy}",
      "/employers/1/bills/2027-03",
      "/employers/2/bills/2027-03",
    ])
  })
}
