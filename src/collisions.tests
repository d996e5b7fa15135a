import keys
import server/scenarios
import ./scenes {
  let_pass, manager, new_employer, new_regular, new_room, put_schedule, stretch, with_server,
}

with scenarios
with Keys, keys.KeyChecks = scenes.server_keys()

test "a collision is in the reply to the change, and is listed until its night has passed" {
  with_server(() => {
    (acme, bolt, room, _) =
      (new_employer("Acme"), new_employer("Bolt"), new_room("A"), new_room("B"))
    _ = new_regular(acme, "Ann", room, [stretch(3, 4)])
    bo = new_regular(bolt, "Bo", room, [stretch(1, 1)])

    changed = put_schedule(bolt, bo, [stretch(1, 3)])
    expect changed.int_at("collisions.size") == 2
    expect changed.json_at("collisions.0")
      == `{"night":"2027-03-02","worker_id":2,"worker":"Bo",`
        + `"regular_room_id":1,"regular_room":"A","temporary_room_id":2,"temporary_room":"B","kept_by":[]}`
    expect bolt.get("/collisions").json_at("items") == changed.json_at("collisions")
    expect acme.get("/collisions").int_at("items.size") == 0

    // Only the manager is told that it's another employer's worker who has the room.
    expect manager().get("/collisions").json_at("items.0.kept_by") == "[1]"
    expect manager().get("/collisions?through=2027-03-02").int_at("items.size") == 1
    expect manager().get("/collisions?worker_id=1").int_at("items.size") == 0

    let_pass(48h)
    expect manager().get("/collisions").text_at("items.0.night") == "2027-03-03"
  })
}

test "a collision names whoever is within the room's cleaning nights, on either side" {
  with_server(() => {
    (acme, room) = (new_employer("Acme"), new_room("A", cleaning_nights: 2))
    for day in [1, 6] { _ = new_regular(acme, "Keeper", room, [stretch(day, day)]) }

    changed = put_schedule(acme, new_regular(acme, "Cy", room, []), [stretch(3, 4)])
    expect [0, 1].map(i => changed.json_at("collisions.{i}.kept_by")) == ["[1]", "[2]"]
  })
}
