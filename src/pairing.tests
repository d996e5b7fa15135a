import keys
import tasks
import server/scenarios { TestClient }
import ./schedule { Rotation }
import ./scenes {
  assign, chart, listed_ids, manager, new_employer, new_regular, new_room, new_worker, put_schedule,
  rotation, stretch, with_server,
}

with scenarios
with Keys, keys.KeyChecks = scenes.server_keys()

fn newcomer(employer: TestClient, nights: Rotation) -> Int {
  worker = new_worker(employer, "Newcomer")
  _ = put_schedule(employer, worker, [nights])
  worker
}

test "opposite rotations are paired, if they leave time for cleaning" {
  with_server(() => {
    (acme, empty, shared) = (new_employer("Acme"), new_room("A"), new_room("B"))

    // Fourteen days on and seven off is 13 nights in camp, and 8 away.
    ann = new_regular(acme, "Ann", shared, [rotation(1, 365, 13, 8)])
    opposite = newcomer(acme, rotation(15, 365, 6, 15))
    back_to_back = newcomer(acme, rotation(14, 365, 7, 14))
    _ = new_worker(acme, "Unscheduled")

    expect listed_ids("/rooms/{shared}/compatible-workers") == [opposite]
    expect listed_ids("/rooms/{empty}/compatible-workers") == [ann, opposite, back_to_back]
    expect listed_ids("/rooms/{empty}/compatible-workers?without_room=true")
      == [opposite, back_to_back]
    expect listed_ids("/workers/{opposite}/compatible-rooms") == [shared, empty]
    expect listed_ids("/workers/{back_to_back}/compatible-rooms") == [empty]
    expect manager().get("/workers/99/compatible-rooms").status() == 404

    expect assign(back_to_back, shared).status() == 409
    expect assign(opposite, shared).int_at("collisions.size") == 0
    expect manager().get("/rooms").json_at("items.1.regulars") == "[{ann},{opposite}]"
  })
}

test "two crews on 14 on and 14 off share a room that's cleaned in hours, but not one that takes a night" {
  with_server(() => {
    (acme, a, b) = (new_employer("Acme", "185.00"), scenes.new_same_day_room("A"), new_room("B"))
    _ = new_regular(acme, "Ann", a, [rotation(1, 306, 14, 14)])
    _ = new_regular(new_employer("Bolt"), "Cy", b, [rotation(1, 306, 14, 14)])
    bo = newcomer(acme, rotation(15, 306, 14, 14))

    expect listed_ids("/workers/{bo}/compatible-rooms") == [a]
    expect listed_ids("/rooms/{a}/compatible-workers") == [bo]
    expect listed_ids("/rooms/{b}/compatible-workers") == []
    refused = assign(bo, b)
    expect refused.status() == 409 and refused.contains("incompatible")
    expect assign(bo, a).int_at("collisions.size") == 0

    scenes.wait_for_end_of_march()
    bill = acme.get("/employers/1/bills/2027-03")
    expect (bill.int_at("lines.0.nights"), bill.int_at("lines.1.nights")) == (17, 14)
    expect bill.json_at("total") == "5735.00"
  })
}

test "compatibility goes by the hours at both ends of a stay" {
  with_server(() => {
    (acme, room) = (new_employer("Acme"), scenes.new_same_day_room("A", 6))
    _ = new_regular(acme, "Ann", room, [stretch(1, 1), stretch(3, 3)])
    (exact, early, late) = (new_worker(acme, "Bo"), new_worker(acme, "Cy"), new_worker(acme, "Di"))
    _ = put_schedule(acme, exact, [], [2], check_in: 14, check_out: 12)
    _ = put_schedule(acme, early, [], [2], check_in: 13, check_out: 12)
    _ = put_schedule(acme, late, [], [2], check_in: 14, check_out: 13)

    expect listed_ids("/rooms/{room}/compatible-workers") == [exact]
    expect [exact, early, late].map(id => listed_ids("/workers/{id}/compatible-rooms").size)
      == [1, 0, 0]
  })
}

test "rotations of different lengths aren't paired if they drift into each other months later" {
  with_server(() => {
    (acme, room) = (new_employer("Acme"), new_room("A"))
    _ = new_regular(acme, "Ann", room, [rotation(1, 365, 6, 22)])
    expect assign(newcomer(acme, rotation(8, 365, 6, 24)), room).status() == 409
    expect assign(newcomer(acme, rotation(8, 200, 6, 24)), room).status() == 200
  })
}

test "a room isn't compatible near the nights that one of its regulars is waiting for" {
  with_server(() => {
    (acme, room) = (new_employer("Acme"), new_room("A"))
    _ = new_regular(acme, "Ann", room, [stretch(1, 1)])
    _ = put_schedule(acme, new_regular(acme, "Bo", room, []), [stretch(2, 2)])
    expect assign(newcomer(acme, stretch(3, 3)), room).status() == 409
  })
}

test "compatibility treats a closed night as a past one" {
  with_server(() => {
    (acme, a, b) = (new_employer("Acme"), new_room("A"), new_room("B"))
    ann = new_regular(acme, "Ann", a, [stretch(2, 2)])
    bo = new_regular(acme, "Bo", a, [])
    _ = put_schedule(acme, bo, [stretch(1, 1)])
    (late, next) = (newcomer(acme, stretch(1, 1)), newcomer(acme, stretch(2, 2)))
    c = new_room("C")
    expect listed_ids("/rooms/{c}/compatible-workers") == [ann, bo, late, next]

    // Bo has B tonight, and no other night. Once Ann is gone, he no longer has a claim on A.
    scenes.wait_for_time(1, "18:00")
    _ = put_schedule(acme, ann, [])
    expect listed_ids("/rooms/{c}/compatible-workers") == [late, next]
    expect listed_ids("/rooms/{a}/compatible-workers") == [late, next]
    expect listed_ids("/rooms/{b}/compatible-workers") == []
  })
}

test "the manager may allow collisions, and so swap two workers' rooms" {
  with_server(() => {
    (acme, a, b) = (new_employer("Acme"), new_room("A"), new_room("B"))
    ann = new_regular(acme, "Ann", a, [stretch(1, 3)])
    bo = new_regular(acme, "Bo", b, [stretch(1, 3)])
    expect assign(ann, b, allow_collisions: true).int_at("collisions.size") == 3
    expect (chart(ann), chart(bo)) == ("AAA", "BBB")
    expect assign(bo, a, allow_collisions: true).int_at("collisions.size") == 0
    expect (chart(ann), chart(bo)) == ("BBB", "AAA")
  })
}

test "a guest counts against a room, even if the move would send them back to their own" {
  with_server(() => {
    (acme, a, b) = (new_employer("Acme", "185.00"), new_room("A"), new_room("B"))
    (ann, bo) = (new_regular(acme, "Ann", a, []), new_regular(acme, "Bo", a, []))
    for worker in [ann, bo] { _ = put_schedule(acme, worker, [], [5, 6]) }
    expect chart(bo) == "....BB"

    expect listed_ids("/workers/{ann}/compatible-rooms") == []
    refused = assign(ann, b)
    expect refused.status() == 409 and refused.contains("incompatible")

    allowed = assign(ann, b, allow_collisions: true)
    expect allowed.status() == 200 and allowed.json_at("collisions") == "[]"
    expect (chart(ann), chart(bo)) == ("....BB", "....AA")
  })
}

test "a worker who's given the same room again keeps their place in line, unless it was taken away" {
  is_taken_away = each(false, true)
  with_server(() => {
    (acme, a) = (new_employer("Acme", "185.00"), new_room("A"))
    [ann, bo, cy] =
      ["Ann", "Bo", "Cy"].map(name => new_regular(acme, name, a, [])) else panic("there are three")
    for worker in [ann, bo, cy] { _ = put_schedule(acme, worker, [], [5]) }

    if is_taken_away {
      expect manager().delete("/workers/{bo}/room").status() == 204
    }

    again = assign(bo, a, allow_collisions: is_taken_away)
    expect again.status() == 200 and again.int_at("collisions.size") == 1

    _ = put_schedule(acme, ann, [])
    expect (chart(bo), chart(cy))
      == if is_taken_away { ("....?", "....A") } else { ("....A", "....?") }
  })
}

test "when two workers with the same nights are given a room at once, only one gets it" {
  with_server(() => {
    (acme, room) = (new_employer("Acme"), new_room("A"))
    rivals = [newcomer(acme, stretch(1, 3)), newcomer(acme, stretch(1, 3))]
    expect tasks.map_index(2, i => assign(rivals[i], room).status()).sorted() == [200, 409]
  })
}
