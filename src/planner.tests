import keys
import server/scenarios
import ./scenes {
  assign, chart, let_pass, manager, new_employer, new_regular, new_room, put_schedule, rotation,
  stretch, with_server,
}

with scenarios
with Keys, keys.KeyChecks = scenes.server_keys()

test "when a changed rotation collides, the worker whose schedule stayed the same keeps the room" {
  with_server(() => {
    (acme, room) = (new_employer("Acme"), new_room("A"))
    ann = new_regular(acme, "Ann", room, [rotation(1, 16, 3, 5)])
    bo = new_regular(acme, "Bo", room, [rotation(5, 16, 3, 5)])
    expect chart(ann) == "AAA.....AAA"
    expect chart(bo) == "....AAA.....AAA"

    // It makes no difference that Ann had the room first.
    _ = put_schedule(acme, ann, [rotation(3, 16, 3, 5)])
    expect chart(ann) == "..A??.....A??"
    expect chart(bo) == "....AAA.....AAA"
  })
}

test "a room is still cleaned after a night that has passed" {
  with_server(() => {
    (acme, room) = (new_employer("Acme"), new_room("A", cleaning_nights: 2))
    _ = new_regular(acme, "Ann", room, [stretch(1, 1)])
    bo = new_regular(acme, "Bo", room, [])
    let_pass(24h)
    _ = put_schedule(acme, bo, [stretch(2, 5)])
    expect chart(bo) == ".??AA"
  })
}

test "a new regular room applies from tonight" {
  with_server(() => {
    ann = new_regular(new_employer("Acme"), "Ann", new_room("A"), [stretch(1, 5)])
    let_pass(48h)
    expect assign(ann, new_room("B")).status() == 204
    expect assign(ann, 99).status() == 400
    expect chart(ann) == "AABBB"

    let_pass(24h)
    expect manager().delete("/workers/{ann}/room").status() == 204
    expect chart(ann) == "AAB??"
  })
}
