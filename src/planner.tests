import keys
import tasks
import server/scenarios { Reply, TestClient }
import server/test_db
import ./scenes {
  OldVersion, assign, chart, kept_by, let_pass, manager, new_employer, new_regular, new_room,
  new_same_day_room, put_schedule, read_bill, rotation, stretch, wait_for_time, with_server,
}

with scenarios
with Keys, keys.KeyChecks = scenes.server_keys()

test "when a changed rotation collides, the worker whose schedule stayed the same keeps the room" {
  with_server(() => {
    (acme, room) = (new_employer("Acme"), new_room("A"))
    ann = new_regular(acme, "Ann", room, [rotation(1, 16, 3, 5)])
    bo = new_regular(acme, "Bo", room, [rotation(5, 16, 3, 5)])
    expect chart(ann) == "AAA.....AAA"
    expect chart(bo) == "....AAA.....AAA"

    // It makes no difference that Ann had the room first.
    _ = put_schedule(acme, ann, [rotation(3, 16, 3, 5)])
    expect chart(ann) == "..A??.....A??"
    expect chart(bo) == "....AAA.....AAA"
  })
}

test "a room is still cleaned after a night that has passed" {
  with_server(() => {
    (acme, room) = (new_employer("Acme"), new_room("A", cleaning_nights: 2))
    _ = new_regular(acme, "Ann", room, [stretch(1, 1)])
    bo = new_regular(acme, "Bo", room, [])
    let_pass(24h)
    _ = put_schedule(acme, bo, [stretch(2, 5)])
    expect chart(bo) == ".??AA"
  })
}

test "a new regular room applies from tonight" {
  with_server(() => {
    ann = new_regular(new_employer("Acme"), "Ann", new_room("A"), [stretch(1, 5)])
    let_pass(48h)
    expect assign(ann, new_room("B")).status() == 200
    expect assign(ann, 99).status() == 400
    expect chart(ann) == "AABBB"

    let_pass(24h)
    expect manager().delete("/workers/{ann}/room").status() == 204
    expect chart(ann) == "AAB??"
  })
}

test "the worker whose schedule changed gets a temporary room, which they then keep" {
  with_server(() => {
    (acme, a, b) = (new_employer("Acme"), new_room("A"), new_room("B"))
    _ = new_regular(acme, "Ann", a, [stretch(5, 7)])
    (bo, cy) = (new_regular(acme, "Bo", a, [stretch(1, 3)]), new_regular(acme, "Cy", b, []))
    _ = put_schedule(acme, bo, [stretch(1, 3)], extra: [4, 5])
    expect chart(bo) == "AAABB"

    // B is Cy's regular room, but now it's Cy's schedule that has changed.
    _ = put_schedule(acme, cy, [stretch(5, 8)])
    expect chart(bo) == "AAABB"
    expect chart(cy) == "....??BB"
  })
}

test "a spare room is lent before a regular's, so a rotation that has run out can be extended" {
  with_server(() => {
    (acme, a, b, _) = (new_employer("Acme"), new_room("A"), new_room("B"), new_room("C"))
    ann = new_regular(acme, "Ann", a, [rotation(1, 2, 2, 5)])
    (bo, cy) = (new_regular(acme, "Bo", b, []), new_regular(acme, "Cy", b, []))
    for worker in [bo, cy] { _ = put_schedule(acme, worker, [stretch(8, 9)]) }
    expect chart(cy) == ".......CC"

    _ = put_schedule(acme, ann, [rotation(1, 9, 2, 5)])
    expect chart(ann) == "AA.....AA"
    expect manager().get("/collisions?worker_id={ann}").int_at("items.size") == 0
  })
}

test "of two rooms that come free together, a waiting worker is lent the spare one" {
  with_server(() => {
    (acme, a, b, _) = (new_employer("Acme"), new_room("A"), new_room("B"), new_room("C"))
    _ = (new_regular(acme, "Ann", a, [stretch(4, 4)]), new_regular(acme, "Bo", b, [stretch(1, 4)]))
    (cy, di) = (new_regular(acme, "Cy", a, []), new_regular(acme, "Di", b, []))
    _ = put_schedule(acme, cy, [], [1, 3])
    _ = put_schedule(acme, di, [], [2])
    expect (chart(cy), chart(di)) == ("A.C", ".?")

    _ = put_schedule(acme, cy, [])
    expect chart(di) == ".C"
  })
}

test "a regular's room is still lent if it's free for longer, or was last night's" {
  with_server(() => {
    (acme, a, b, _) = (new_employer("Acme"), new_room("A"), new_room("B"), new_room("C"))
    _ = (new_regular(acme, "Ann", a, []), new_regular(acme, "Bo", b, [stretch(1, 9)]))
    (cy, di) = (new_regular(acme, "Cy", b, []), new_regular(acme, "Di", b, []))
    _ = put_schedule(acme, cy, [stretch(4, 4)])
    _ = put_schedule(acme, di, [stretch(1, 3)])
    expect (chart(cy), chart(di)) == ("...C", "AAA")

    _ = put_schedule(acme, cy, [])
    _ = put_schedule(acme, di, [stretch(1, 4)])
    expect chart(di) == "AAAA"
  })
}

test "workers go back to their regular rooms as those come free, one after another" {
  with_server(() => {
    (acme, a, b, c) = (new_employer("Acme"), new_room("A"), new_room("B"), new_room("C"))
    (ann, _) = (new_regular(acme, "Ann", a, [stretch(1, 4)]), new_regular(acme, "Di", c, []))
    (bo, cy) = (new_regular(acme, "Bo", a, []), new_regular(acme, "Cy", b, []))
    for worker in [bo, cy] { _ = put_schedule(acme, worker, [stretch(1, 4)]) }
    expect (chart(bo), chart(cy)) == ("BBBB", "CCCC")

    _ = put_schedule(acme, ann, [])
    expect (chart(bo), chart(cy)) == ("AAAA", "BBBB")
  })
}

test "workers who have been lent each other's rooms go back together" {
  with_server(() => {
    (acme, a, b) = (new_employer("Acme"), new_room("A"), new_room("B"))
    ann = new_regular(acme, "Ann", a, [stretch(1, 1)])
    workers =
      [("Bo", a), ("Cy", b), ("Di", a)].map(((name, room)) => { new_regular(acme, name, room, []) })

    for i, nights in [stretch(2, 2), stretch(3, 4), stretch(4, 4)] {
      _ = put_schedule(acme, workers[i], [nights])
    }

    expect workers.map(worker => chart(worker)) == [".B", "..AB", "...?"]

    // Without Ann, everyone fits their regular room.
    _ = put_schedule(acme, ann, [])
    expect workers.map(worker => chart(worker)) == [".A", "..BB", "...A"]
  })
}

test "two workers can trade rooms on the same night" {
  with_server(() => {
    (acme, a, b) = (new_employer("Acme"), new_room("A"), new_room("B"))
    ann = new_regular(acme, "Ann", a, [stretch(1, 1)])
    (bo, cy) = (new_regular(acme, "Bo", a, []), new_regular(acme, "Cy", b, []))
    _ = put_schedule(acme, bo, [stretch(2, 2)])
    _ = put_schedule(acme, cy, [stretch(3, 3)])
    _ = put_schedule(acme, bo, [stretch(2, 3)])
    expect (chart(bo), chart(cy)) == (".BB", "..A")

    _ = put_schedule(acme, ann, [])
    expect (chart(bo), chart(cy)) == (".AA", "..B")
  })
}

test "a regular room goes to the night that was booked first, even if a guest has to leave for it" {
  names = each(["A", "B"], ["B", "A"])
  with_server(() => {
    (acme, ids) = (new_employer("Acme"), Map.of_pairs(names.map(name => (name, new_room(name)))))
    wanted: List<(Str, List<Int>)> = [("A", [5]), ("A", [2, 5]), ("A", [2]), ("B", [3]), ("B", [4])]
    workers = wanted.map(((room, days)) => {
      worker = new_regular(acme, "Worker", ids.get(room) else panic("it was added"), [])
      _ = put_schedule(acme, worker, [], days)
      worker
    })

    expect workers.map(worker => chart(worker)) == ["....A", ".A..B", ".B", "..?", "...?"]

    // This frees both rooms, and only one of the last two workers can have B.
    _ = put_schedule(acme, workers[1], [])
    expect workers.map(worker => chart(worker)) == ["....A", "", ".A", "..B", "...?"]
  })
}

test "a displaced worker gets the room back before the changed worker's new nights are booked" {
  with_server(() => {
    (acme, room) = (new_employer("Acme"), new_room("A"))
    (ann, bo) = (new_regular(acme, "Ann", room, [stretch(1, 1)]), new_regular(acme, "Bo", room, []))
    _ = put_schedule(acme, bo, [stretch(2, 2)])
    _ = put_schedule(acme, ann, [stretch(3, 3)])
    expect (chart(ann), chart(bo)) == ("..?", ".A")
  })
}

test "in a full camp, a new or a freed room goes to whoever has waited longest" {
  with_server(() => {
    (acme, room) = (new_employer("Acme"), new_room("A"))
    _ = new_regular(acme, "Ann", room, [stretch(1, 2)])
    (bo, cy) = (new_regular(acme, "Bo", room, []), new_regular(acme, "Cy", room, []))
    for worker in [cy, bo] { _ = put_schedule(acme, worker, [stretch(1, 2)]) }

    _ = new_room("B")
    expect (chart(bo), chart(cy)) == ("??", "BB")
    _ = put_schedule(acme, cy, [])
    expect chart(bo) == "BB"
  })
}

test "a worker who is waiting gets a freed room before the changed worker is lent it again" {
  with_server(() => {
    (acme, room, _) = (new_employer("Acme"), new_room("A"), new_room("B"))
    _ = new_regular(acme, "Ann", room, [stretch(1, 3)])
    (bo, cy) = (new_regular(acme, "Bo", room, []), new_regular(acme, "Cy", room, []))
    _ = put_schedule(acme, bo, [stretch(1, 1)])
    _ = put_schedule(acme, cy, [stretch(2, 2)])
    expect (chart(bo), chart(cy)) == ("B", ".?")

    _ = put_schedule(acme, bo, [stretch(3, 3)])
    expect (chart(bo), chart(cy)) == ("..?", ".B")
  })
}

test "a waiting night reserves nothing, so a later one may keep it out until that's dropped" {
  with_server(() => {
    (acme, a) = (new_employer("Acme", "185.00"), new_room("A"))
    [ann, bo, cy] =
      ["Ann", "Bo", "Cy"].map(name => new_regular(acme, name, a, [])) else panic("there are three")
    for (worker, day) in [(ann, 5), (bo, 6), (cy, 7)] { _ = put_schedule(acme, worker, [], [day]) }
    expect (chart(bo), chart(cy)) == (".....?", "......A")

    _ = put_schedule(acme, ann, [])
    expect chart(bo) == ".....?" and kept_by(bo) == [[cy]]

    b = new_room("B")
    expect chart(bo) == ".....B"
    refused = manager().delete("/rooms/{b}")
    expect refused.status() == 409 and refused.contains("room_in_use")

    _ = put_schedule(acme, cy, [])
    expect chart(bo) == ".....A"
    expect manager().delete("/rooms/{b}").status() == 204
  })
}

// Ann has A on the 5th to the 7th. Di has B on the one of those that's furthest from Cy's night,
// and C on the others. They all have the 20th too, so Bo and Ed, who are workers 4 and 5, will
// wait.
fn camp_with_di_in_two_rooms(cy_night: Int) -> TestClient {
  (acme, a, b, c) = (new_employer("Acme"), new_room("A"), new_room("B"), new_room("C"))
  _ = put_schedule(acme, new_regular(acme, "Ann", a, []), [], [5, 6, 7, 20])
  _ = put_schedule(acme, new_regular(acme, "Cy", b, []), [], [cy_night, 20])
  di = new_regular(acme, "Di", b, [])
  for (name, room) in [("Bo", a), ("Ed", a), ("Fay", c)] { _ = new_regular(acme, name, room, []) }
  _ = put_schedule(acme, di, [], [5, 6, 7, 20])
  acme
}

test "a waiting worker gets the room that's free for the whole stay, however it was booked" {
  (cy_night, first_booked, di_chart) = each((7, 5, "....BCC"), (5, 7, "....CCB"))
  does_ed_book = each(true, false)
  with_server(() => {
    (acme, di, bo, ed) = (camp_with_di_in_two_rooms(cy_night), 3, 4, 5)
    expect chart(di).starts_with(di_chart)
    _ = put_schedule(acme, bo, [], [first_booked])
    if does_ed_book { _ = put_schedule(acme, ed, [], [20]) }
    _ = put_schedule(acme, bo, [], [5, 6, 7])
    expect chart(bo) == "....???"

    _ = put_schedule(acme, di, [], [20])
    expect chart(bo) == "....CCC"
    if does_ed_book { expect chart(ed).ends_with("?") }
  })
}

test "the rest of a waiting worker's stay doesn't go ahead of a night that was booked before it" {
  with_server(() => {
    (acme, di, bo, ed) = (camp_with_di_in_two_rooms(7), 3, 4, 5)
    _ = (put_schedule(acme, bo, [], [5]), put_schedule(acme, ed, [], [7]))
    _ = put_schedule(acme, bo, [], [5, 6, 7])
    _ = put_schedule(acme, di, [], [20])
    expect (chart(bo), chart(ed)) == ("....C??", "......C")
  })
}

test "the stay of a waiting worker whose new hours fit a room includes the nights that they add" {
  (waiting, blocked) = each((2, 4), (4, 2))
  with_server(() => {
    acme = new_employer("Acme")
    (a, b, c) = (new_room("A"), new_same_day_room("B"), new_same_day_room("C"))
    _ = new_regular(acme, "Ann", a, [stretch(2, 4)])
    _ = put_schedule(acme, new_regular(acme, "Cy", b, []), [], [1, blocked, 5], 12, 17)
    _ = put_schedule(acme, new_regular(acme, "Di", c, []), [], [1, 5], 12, 17)
    bo = new_regular(acme, "Bo", a, [])
    _ = put_schedule(acme, bo, [], [waiting], check_out: 9)
    expect chart(bo).ends_with("?")

    _ = put_schedule(acme, bo, [], [2, 3, 4], check_in: 21)
    expect chart(bo) == ".CCC"
  })
}

test "when several schedules change at once, each room goes to one worker" {
  with_server(() => {
    (acme, room, _) = (new_employer("Acme"), new_room("A"), new_room("B"))
    workers = ["Ann", "Bo", "Cy"].map(name => new_regular(acme, name, room, []))
    statuses = tasks.map_index(3, i => put_schedule(acme, workers[i], [stretch(1, 3)]).status())
    expect statuses == [200, 200, 200]
    expect workers.map(worker => chart(worker)).sorted() == ["???", "AAA", "BBB"]
  })
}

// ## Closed nights

test "tonight can be dropped for nothing until it closes" {
  with_server(() => {
    acme = new_employer("Acme", "185.00")
    ann = new_regular(acme, "Ann", new_room("A"), [stretch(1, 3)])
    wait_for_time(1, "17:59")
    expect put_schedule(acme, ann, []).status() == 200
    expect chart(ann) == ""

    wait_for_time(2, "06:00")
    expect (read_bill().nights, read_bill().total) == (0, "0.00")
  })
}

test "once it has closed, tonight is kept and billed once, however often it's dropped" {
  with_server(() => {
    acme = new_employer("Acme", "185.00")
    ann = new_regular(acme, "Ann", new_room("A"), [stretch(1, 3)])
    wait_for_time(1, "18:00")
    expect put_schedule(acme, ann, []).status() == 200
    expect acme.get("/workers/{ann}/schedule").body
      == `{"rotations":[],"extra_nights":[],"check_in_hour":18,"check_out_hour":8}`
    expect chart(ann) == "A"

    wait_for_time(1, "19:00")
    expect put_schedule(acme, ann, [], [1]).status() == 200
    wait_for_time(1, "20:00")
    expect put_schedule(acme, ann, []).status() == 200
    expect chart(ann) == "A"

    wait_for_time(2, "06:00")
    expect (read_bill().nights, read_bill().total) == (1, "185.00")
  })
}

test "a closed night keeps its room and its cleaning gap, but a night with no room can be dropped" {
  with_server(() => {
    (acme, room) = (new_employer("Acme", "185.00"), new_room("A"))
    (ann, bo) = (new_regular(acme, "Ann", room, [stretch(1, 1)]), new_regular(acme, "Bo", room, []))
    _ = put_schedule(acme, bo, [stretch(1, 3)])
    expect chart(bo) == "??A"

    wait_for_time(1, "23:59")
    expect put_schedule(acme, ann, []).status() == 200
    expect (chart(ann), chart(bo)) == ("A", "??A")
    expect put_schedule(acme, bo, []).status() == 200
    expect (chart(ann), chart(bo)) == ("A", "")

    wait_for_time(2, "06:00")
    expect (read_bill().nights, read_bill().total) == (1, "185.00")
  })
}

test "a guest isn't moved on a closed night, which is a collision until midnight" {
  with_server(() => {
    (acme, a, _) = (new_employer("Acme"), new_room("A"), new_room("B"))
    (ann, bo) = (new_regular(acme, "Ann", a, [stretch(2, 2)]), new_regular(acme, "Bo", a, []))
    _ = put_schedule(acme, bo, [stretch(1, 2)])
    expect chart(bo) == "BB"

    wait_for_time(1, "23:00")
    expect put_schedule(acme, ann, []).status() == 200
    expect chart(bo) == "BA"
    expect manager().get("/collisions").json_at("items")
      == `[{"night":"2027-03-01","worker_id":2,"worker":"Bo",`
        + `"regular_room_id":1,"regular_room":"A","temporary_room_id":2,"temporary_room":"B","kept_by":[]}]`

    wait_for_time(2, "00:00")
    expect manager().get("/collisions").int_at("items.size") == 0
  })
}

test "changing a regular room, or taking it away, leaves a closed night as it is" {
  with_server(() => {
    (acme, a, b) = (new_employer("Acme"), new_room("A"), new_room("B"))
    ann = new_regular(acme, "Ann", a, [stretch(1, 1), stretch(3, 3)])
    _ = new_regular(acme, "Bo", b, [stretch(1, 1)])
    wait_for_time(1, "17:00")
    expect assign(ann, b).status() == 409

    wait_for_time(1, "20:00")
    expect assign(ann, b).status() == 200
    expect chart(ann) == "A.B"
    expect manager().get("/collisions").int_at("items.size") == 0

    expect manager().delete("/workers/{ann}/room").status() == 204
    expect chart(ann) == "A.?"
    expect acme.get("/nights?worker_id={ann}").int_at("items.0.regular_room_id") == a
    expect acme.get("/occupancy").int_at("nights.0.in_regular_room") == 2
  })
}

test "a late arrival's night closes as soon as it has a room" {
  with_server(() => {
    (acme, room) = (new_employer("Acme", "185.00"), new_room("A"))
    (ann, bo) = (new_regular(acme, "Ann", room, []), new_regular(acme, "Bo", room, []))
    wait_for_time(1, "21:00")
    for worker in [ann, bo] { _ = put_schedule(acme, worker, [], [1]) }
    expect (chart(ann), chart(bo)) == ("A", "?")

    wait_for_time(1, "21:30")
    _ = new_room("B")
    expect chart(bo) == "B"

    wait_for_time(1, "22:00")
    for worker in [ann, bo] { expect put_schedule(acme, worker, []).status() == 200 }
    expect (chart(ann), chart(bo)) == ("A", "B")

    wait_for_time(2, "06:00")
    expect (read_bill().nights, read_bill().total) == (2, "370.00")
  })
}

test "a night closes at its own check-in hour, or at 18:00 if that's earlier" {
  (check_in, time_of_day, is_closed) =
    each((12, "11:59", false), (12, "12:00", true), (20, "17:59", false), (20, "18:00", true))
  with_server(() => {
    (acme, a) = (new_employer("Acme", "185.00"), new_same_day_room("A"))
    (ann, bo) = (new_regular(acme, "Ann", a, []), new_regular(acme, "Bo", a, []))
    _ = (put_schedule(acme, ann, [], [1, 2], check_in), put_schedule(acme, bo, [], [1]))
    expect chart(bo) == "?"

    wait_for_time(1, time_of_day)
    expect put_schedule(acme, ann, []).status() == 200
    expect acme.get("/workers/{ann}/schedule").json_at("extra_nights") == "[]"
    expect (chart(ann), chart(bo)) == if is_closed { ("A", "?") } else { ("", "A") }

    cleanings = manager().get("/cleanings?date=2027-03-02")
    expect cleanings.int_at("items.0.leaving_worker_id") == if is_closed { ann } else { bo }
    expect (cleanings.text_at("items.0.room"), cleanings.int_at("items.0.check_out_hour"))
      == ("A", 8)

    scenes.wait_for_end_of_march()
    bill = read_bill()
    expect bill.lines.map(line => (line.worker, line.nights))
      == [(if is_closed { "Ann" } else { "Bo" }, 1)]
    expect bill.total == "185.00"
  })
}

test "a guest who has checked in stays, and their regular room goes to whoever is waiting" {
  with_server(() => {
    (acme, a, _) = (new_employer("Acme"), new_same_day_room("A"), new_same_day_room("B"))
    [ann, bo, cy] =
      ["Ann", "Bo", "Cy"].map(name => new_regular(acme, name, a, [])) else panic("there are three")
    _ = put_schedule(acme, ann, [], [1])
    _ = put_schedule(acme, bo, [], [1], check_in: 12)
    _ = put_schedule(acme, cy, [], [1])
    expect (chart(bo), chart(cy)) == ("B", "?")

    wait_for_time(1, "17:30")
    expect put_schedule(acme, ann, []).status() == 200
    expect (chart(bo), chart(cy)) == ("B", "A")
    listed = manager().get("/collisions")
    expect (listed.int_at("items.size"), listed.int_at("items.0.worker_id")) == (1, bo)
    expect listed.text_at("items.0.temporary_room") == "B"
  })
}

test "a night that's given a check-in hour that has come closes at once, in the room that it has" {
  with_server(() => {
    (acme, a, _) = (new_employer("Acme"), new_same_day_room("A"), new_same_day_room("B"))
    _ = new_regular(acme, "Ann", a, [stretch(2, 2)])
    bo = new_regular(acme, "Bo", a, [])
    _ = put_schedule(acme, bo, [], [1], check_out: 17)
    expect chart(bo) == "B"

    // The earlier check-out would have let Bo go back to A.
    wait_for_time(1, "15:00")
    expect put_schedule(acme, bo, [], [1], check_in: 15).status() == 200
    expect chart(bo) == "B"
    expect put_schedule(acme, bo, [], check_in: 23, check_out: 4).status() == 200
    expect chart(bo) == "B"
    expect manager().get("/cleanings?date=2027-03-02").int_at("items.0.check_out_hour") == 8
  })
}

// ## Changed hours

test "a night whose new hours don't fit loses its room, until the other worker's make space" {
  with_server(() => {
    (acme, a) = (new_employer("Acme"), new_same_day_room("A"))
    (ann, bo) = (new_regular(acme, "Ann", a, []), new_regular(acme, "Bo", a, []))
    _ = put_schedule(acme, ann, [], [1, 2], check_out: 14)
    _ = put_schedule(acme, bo, [], [3, 4])
    expect chart(bo) == "..AA"

    _ = put_schedule(acme, bo, [], [3, 4], check_in: 17)
    expect chart(bo) == "..?A" and kept_by(bo) == [[ann]]
    _ = put_schedule(acme, ann, [], [1, 2], check_out: 13)
    expect (chart(ann), chart(bo)) == ("AA", "..AA")
  })
}

test "the worker whose hours changed is the one who moves, even if they were there first" {
  is_mended_by_ann = each(false, true)
  with_server(() => {
    (acme, a, _) = (new_employer("Acme"), new_same_day_room("A"), new_same_day_room("B"))
    ann = new_regular(acme, "Ann", a, [stretch(1, 3)])
    bo = new_regular(acme, "Bo", a, [stretch(4, 5)])
    changed = put_schedule(acme, ann, [stretch(1, 3)], check_out: 15)
    expect changed.int_at("collisions.size") == 1
    expect changed.text_at("collisions.0.night") == "2027-03-03"
    expect changed.text_at("collisions.0.temporary_room") == "B"
    expect (chart(ann), chart(bo)) == ("AAB", "...AA")

    if is_mended_by_ann {
      _ = put_schedule(acme, ann, [stretch(1, 3)], check_out: 14)
    } else {
      _ = put_schedule(acme, bo, [stretch(4, 5)], check_in: 19)
    }

    expect (chart(ann), chart(bo)) == ("AAA", "...AA")
  })
}

test "a night that keeps its room with new hours keeps its place in line, and hands that room on" {
  with_server(() => {
    (acme, a, _) = (new_employer("Acme"), new_same_day_room("A"), new_same_day_room("B"))
    [ann, bo, cy] =
      ["Ann", "Bo", "Cy"].map(name => new_regular(acme, name, a, [])) else panic("there are three")
    _ = put_schedule(acme, ann, [], [1], check_out: 17)
    for worker in [bo, cy] { _ = put_schedule(acme, worker, [], [2]) }
    _ = put_schedule(acme, bo, [], [2], check_in: 19)
    expect (chart(bo), chart(cy)) == (".B", ".?")

    _ = put_schedule(acme, ann, [], [1])
    expect (chart(bo), chart(cy)) == (".A", ".B")
  })
}

test "a guest whose own new hours take them back leaves their room to whoever is waiting" {
  with_server(() => {
    (acme, a, _) = (new_employer("Acme"), new_same_day_room("A"), new_same_day_room("B"))
    _ = put_schedule(acme, new_regular(acme, "Ann", a, []), [], [1], check_out: 17)
    (bo, cy) = (new_regular(acme, "Bo", a, []), new_regular(acme, "Cy", a, []))
    for worker in [bo, cy] { _ = put_schedule(acme, worker, [], [2]) }
    expect put_schedule(acme, bo, [], [2], check_in: 21).status() == 200
    expect (chart(bo), chart(cy)) == (".A", ".B")
  })
}

test "a waiting worker's new hours may fit a room in which nothing has changed" {
  with_server(() => {
    (acme, a, b) = (new_employer("Acme"), new_same_day_room("A"), new_same_day_room("B", 12))
    _ = (new_regular(acme, "Ann", a, [stretch(2, 2)]), new_regular(acme, "Bo", b, [stretch(1, 1)]))
    cy = new_regular(acme, "Cy", a, [])
    _ = put_schedule(acme, cy, [], [2], check_in: 19)
    expect chart(cy) == ".?"
    _ = put_schedule(acme, cy, [], [2], check_in: 20)
    expect chart(cy) == ".B"
  })
}

test "one change of hours may house both its own worker and another who's waiting" {
  with_server(() => {
    (acme, a, b) = (new_employer("Acme"), new_same_day_room("A"), new_same_day_room("B", 12))
    _ = new_regular(acme, "Ann", a, [stretch(5, 5)])
    _ = new_regular(acme, "Bo", b, [stretch(2, 4)])
    (cy, di) = (new_regular(acme, "Cy", a, []), new_regular(acme, "Di", b, []))
    _ = put_schedule(acme, cy, [], [1, 5], check_out: 17)
    _ = put_schedule(acme, di, [], [2, 5])
    expect (chart(cy), chart(di)) == ("A...?", ".?..?")

    _ = put_schedule(acme, cy, [], [1, 5], check_in: 20)
    expect (chart(cy), chart(di)) == ("A...B", ".A..?")
  })
}

test "the cleaning after a closed night goes by the hours that it had" {
  with_server(() => {
    (acme, a) = (new_employer("Acme"), new_same_day_room("A"))
    (ann, bo) = (new_regular(acme, "Ann", a, []), new_regular(acme, "Bo", a, []))
    _ = put_schedule(acme, ann, [], [1, 4], check_out: 17)
    _ = put_schedule(acme, bo, [], [2, 5])
    wait_for_time(1, "18:00")
    _ = put_schedule(acme, ann, [], [1, 4])
    expect chart(bo) == ".?..A" and kept_by(bo) == [[ann]]
  })
}

test "when two workers' hours change at once and only one fits, just the later change loses the room" {
  with_server(() => {
    (acme, a) = (new_employer("Acme"), new_same_day_room("A"))
    ann = new_regular(acme, "Ann", a, [stretch(1, 1)])
    bo = new_regular(acme, "Bo", a, [stretch(2, 2)])
    statuses = tasks.all(
      () => put_schedule(acme, ann, [], [1], check_out: 12).status(),
      () => put_schedule(acme, bo, [], [2], check_in: 14).status(),
    )

    expect statuses == (200, 200)
    expect "{chart(ann)} {chart(bo)}" is "A .?" | "? .A"
  })
}

// ## Upgrades

// The first version left this when Ann cancelled the 2nd. Bo and Cy are in each other's way.
const stuck_camp: List<Sql> = [
  "insert into room (name, cleaning_nights) values ('A', 1), ('B', 1)",
  "insert into employer (name, nightly_rate) values ('Acme', 185)",
  """
    insert into worker (employer_id, name, regular_room_id, schedule) values
      (1, 'Ann', 1, '\{"rotations": [], "extra_nights": []}'),
      (1, 'Bo', 1, '\{"rotations": [], "extra_nights": ["2027-03-03"]}'),
      (1, 'Cy', 2, '\{"rotations": [], "extra_nights": ["2027-03-04", "2027-03-05"]}'),
      (1, 'Di', 1, '\{"rotations": [], "extra_nights": ["2027-03-05"]}')
    """,
  """
    insert into booking (employer_id, worker_id, night, regular_room_id, room_id) values
      (1, 2, '2027-03-03', 1, 2), (1, 3, '2027-03-04', 2, 1), (1, 3, '2027-03-05', 2, 2),
      (1, 4, '2027-03-05', 1, null)
    """,
]

test "a camp where everyone fits is put right by an upgrade" {
  version: OldVersion = each(:first, :before_check_in_closed)
  scenes.with_upgrade(version, stuck_camp, () => {
    expect [2, 3, 4].map(worker => chart(worker)) == ["..A", "...BB", "....A"]
    expect manager().get("/collisions").int_at("items.size") == 0
  })
}

test "copies that start together and fail put a camp right all at once, or leave it for the next" {
  set_time_limit(5m)
  with_server(() => {
    scenes.run_transaction(stuck_camp + ["insert into pending_repair default values"])
    before = stored_rows()
    are_done = simulate(() => tasks.map_index(2, _ => {
      with db.Pool = db.new_pool(), db.Db = test_db.of_scene() {
        db.transaction(tx => repair_after_upgrade(edit tx)) catch _ { return false }
      }

      true
    }))

    scenes.let_writes_end()
    if are_done.has(true) or stored_rows() != before { expect all_charts() == " ..A ...BB ....A" }
    let_pass(1m)
    expect all_charts() == " ..A ...BB ....A"
    expect test_db.rows("select * from pending_repair").is_empty()
  })
}

// ## Failures

// Each of these changes moves other workers too. The charts are Ann's, Bo's, Cy's and Di's after
// it.
table Change | charts: Str {
  reschedule | ".....A AAAABB BBBCCC CC????"
  reassign   | "CCCCCC AAAAAA BBBBBB ??????"
  unassign   | "?????? AAAAAA BBBBBB CCCCCC"
  add_room   | "AAAAAA BBBBBB CCCCCC DDDDDD"
}

fn Change.send(self, acme: TestClient) -> Reply {
  match self {
    :reschedule => put_schedule(acme, 1, [stretch(6, 6)])
    :reassign => assign(1, 3, allow_collisions: true)
    :unassign => manager().delete("/workers/1/room")
    :add_room => manager().post("/rooms", `{"name":"D"}`)
  }
}

fn all_charts() -> Text { [1, 2, 3, 4].map(worker => chart(worker)).join(" ") }

fn stored_rows() -> List<List<List<Text?>>> {
  [
    test_db.rows("select * from room order by id"),
    test_db.rows("select * from worker order by id"),
    test_db.rows("select * from booking order by id"),
  ]
}

test "a change that meets a failure is saved whole, or leaves nothing behind" {
  set_time_limit(5m)
  change = each(Change.all)
  with_server(() => {
    (acme, a, b, _) = (new_employer("Acme"), new_room("A"), new_room("B"), new_room("C"))
    for (name, room) in [("Ann", a), ("Bo", a), ("Cy", b), ("Di", a)] {
      _ = put_schedule(acme, new_regular(acme, name, room, []), [stretch(1, 6)])
    }

    expect all_charts() == "AAAAAA BBBBBB CCCCCC ??????"
    before = stored_rows()

    reply = simulate(() => change.send(acme))
    scenes.let_writes_end()
    is_confirmed = reply.end is :status(200..=299)
    if is_confirmed or stored_rows() != before { expect all_charts() == change.charts }
  })
}

test "changed hours or a changed cleaning are saved whole too, or leave nothing behind" {
  set_time_limit(5m)
  changes_hours = each(false, true)
  with_server(() => {
    (acme, a, _) = (new_employer("Acme"), new_same_day_room("A", 11), new_room("B"))
    for day in [1, 2, 2] {
      _ = put_schedule(acme, new_regular(acme, "Worker", a, []), [], [day])
    }

    expect (chart(1), chart(2), chart(3)) == ("A", ".B", ".?")
    before = stored_rows()

    reply = simulate(() => {
      if changes_hours {
        put_schedule(acme, 1, [], [1], check_out: 7)
      } else {
        scenes.set_cleaning(a, 10, "hours")
      }
    })

    scenes.let_writes_end()
    if reply.end is :status(200) or stored_rows() != before {
      expect (chart(1), chart(2), chart(3)) == ("A", ".A", ".B")
    }
  })
}
