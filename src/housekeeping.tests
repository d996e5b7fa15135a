import keys
import server/scenarios
import ./scenes {
  chart, manager, new_employer, new_regular, new_room, new_same_day_room, put_schedule, stretch,
  wait_for_time, with_server,
}

with scenarios
with Keys, keys.KeyChecks = scenes.server_keys()

data Listed is Json { items: List<Turnover>, next: Text? }

// Reads every page. "A 1@8 2@18" has worker 1 out of A at 8, and worker 2 in at 18.
fn cleanings(query: Str) -> List<Text> {
  var lines = List<Text>(), after = ""
  loop {
    page = json.decode<Listed>(manager().get("/cleanings?after={after}&{query}").body)
    for item in page.items {
      var line = "{item.room} {item.leaving_worker_id}@{item.check_out_hour}"
      if item.arriving_worker_id is some(id) { line += " {id}" }
      if item.check_in_hour is some(hour) { line += "@{hour}" }
      lines.push(line)
    }

    after = page.next else return lines
  }
}

test "the earliest check-in is cleaned first, and rooms with no arrival last" {
  with_server(() => {
    acme = new_employer("Acme")
    rooms = ["A", "B", "C", "D"].map(name => new_same_day_room(name))
    _ = new_regular(acme, "Ann", rooms[0], [stretch(1, 1)])
    _ = new_regular(acme, "Bo", rooms[1], [stretch(1, 1)])
    _ = new_regular(acme, "Cy", rooms[1], [stretch(2, 2)])
    _ = put_schedule(acme, new_regular(acme, "Di", rooms[2], []), [], [1], check_out: 6)
    _ = put_schedule(acme, new_regular(acme, "Ed", rooms[2], []), [], [2], check_in: 14)
    _ = new_regular(acme, "Flo", rooms[3], [stretch(1, 2)])

    expected: List<Text> = ["C 4@6 5@14", "B 2@8 3@18", "A 1@8"]
    expect cleanings("date=2027-03-02") == expected
    expect cleanings("date=2027-03-02&limit=1") == expected
    expect cleanings("date=2027-03-03&limit=1") == ["B 3@8", "C 5@8", "D 6@8"]
    expect cleanings("") == []

    wait_for_time(2, "00:00")
    expect cleanings("") == expected
    wait_for_time(9, "09:00")
    expect cleanings("date=2027-03-02") == expected
  })
}

test "the list has lent rooms too, and the hours that each night had" {
  with_server(() => {
    (acme, a, _) = (new_employer("Acme"), new_same_day_room("A"), new_same_day_room("B"))
    (ann, bo) = (new_regular(acme, "Ann", a, []), new_regular(acme, "Bo", a, []))
    _ = (put_schedule(acme, ann, [], [1, 5]), put_schedule(acme, bo, [], [2, 6]))

    wait_for_time(1, "19:00")
    expect put_schedule(acme, ann, [], [1, 5], check_out: 16).status() == 200
    expect (chart(ann), chart(bo)) == ("A...B", ".A...A")
    expect cleanings("date=2027-03-02") == ["A 1@8 2@18"]
    expect manager().get("/cleanings?date=2027-03-06").json_at("items")
      == `[{"room_id":2,"room":"B","leaving_worker_id":1,"check_out_hour":16,`
        + `"arriving_worker_id":null,"check_in_hour":null}]`
  })
}

test "a room is listed just on the date that it's left, even for another room" {
  with_server(() => {
    (acme, a, _) = (new_employer("Acme", "185.00"), new_room("A", 3), new_room("B", 3))
    (ann, bo) = (new_regular(acme, "Ann", a, []), new_regular(acme, "Bo", a, []))
    _ = (put_schedule(acme, ann, [], [8]), put_schedule(acme, bo, [], [3, 4, 5, 6]))
    expect chart(bo) == "..AABB"

    var listed = List<(Int, Text)>()
    for day in 1..=12 {
      for line in cleanings("date={scenes.march(day)}") { listed.push((day, line)) }
    }

    expect listed == [(5, "A 2@8"), (7, "B 2@8"), (9, "A 1@8")]
  })
}

test "only the manager gets the list, for any date that the database has" {
  with_server(() => {
    expect new_employer("Acme").get("/cleanings").status() == 403
    for date in ["0001-01-01", "9999-12-31"] { expect cleanings("date={date}") == [] }
    for date in ["0000-01-01", "2027-02-30"] {
      expect manager().get("/cleanings?date={date}").status() == 400
    }
  })
}
