import keys
import server/scenarios { TestClient }
import ./scenes { manager, new_employer, new_regular, new_room, put_schedule, stretch, with_server }

with scenarios
with Keys, keys.KeyChecks = scenes.server_keys()

// Acme's Ann has room A on the 1st and 2nd. On the 2nd, Bolt's Bo is lent B, and its Cy has no
// room.
fn set_up_full_camp() -> TestClient {
  (acme, bolt, room, _) = (new_employer("Acme"), new_employer("Bolt"), new_room("A"), new_room("B"))
  _ = new_regular(acme, "Ann", room, [stretch(1, 2)])
  for name in ["Bo", "Cy"] {
    _ = put_schedule(bolt, new_regular(bolt, name, room, []), [stretch(2, 2)])
  }

  bolt
}

fn counts(client: TestClient, query: Str) -> List<(Int, Int, Int, Int)> {
  json.decode<Occupancy>(client.get("/occupancy{query}").body).nights.map(night => {
    (night.occupied_rooms, night.in_regular_room, night.in_temporary_room, night.without_room)
  })
}

test "occupancy is counted for each night, even an empty one" {
  with_server(() => {
    bolt = set_up_full_camp()
    expect counts(manager(), "") == [(1, 1, 0, 0)]
    expect counts(manager(), "?from=2027-03-02&through=2027-03-03") == [(2, 1, 1, 1), (0, 0, 0, 0)]
    expect counts(bolt, "?through=2027-03-02") == [(0, 0, 0, 0), (1, 0, 1, 1)]
    expect bolt.get("/occupancy?through=2027-02-28").status() == 400
    expect bolt.get("/occupancy?through=2037-02-28").status() == 400
  })
}

test "the list of nights says who is in a room, a page at a time" {
  with_server(() => {
    bolt = set_up_full_camp()
    expect manager().get("/nights?room_id=2").json_at("items")
      == `[{"night":"2027-03-02","worker_id":2,"worker":"Bo","regular_room_id":1,"room_id":2,"room":"B"}]`
    expect bolt.get("/nights?room_id=1").int_at("items.size") == 0

    next = manager().get("/nights?limit=3").text_at("next")
    expect manager().get("/nights?after={next}").text_at("items.0.worker") == "Cy"
  })
}

test "dates at the ends of the calendar are answered or refused" {
  with_server(() => {
    bolt = set_up_full_camp()
    expect counts(bolt, "?from=9999-12-31") == [(0, 0, 0, 0)]
    expect bolt.get("/employers/2/bills/9999-12").int_at("nights") == 0

    // Postgres has no year 0.
    expect bolt.get("/nights?from=0000-01-01").status() == 400
    expect bolt.get("/employers/2/bills/0000-01").status() == 400
  })
}
