import keys
import random
import tasks
import server/scenarios { Reply, anonymous }
import server/test_db
import ./scenes {
  chart, manager, new_employer, new_regular, new_room, put_schedule, set_cleaning, with_server,
}

with scenarios
with Keys, keys.KeyChecks = scenes.server_keys()

test "the manager adds rooms, each with its own name and at least one cleaning night" {
  with_server(() => {
    expect anonymous().post("/rooms", `{"name":"A1"}`).status() == 401
    expect manager().post("/rooms", `{"name":"A1"}`).int_at("cleaning_nights") == 1
    expect manager().post("/rooms", `{"name":"A1"}`).status() == 409
    expect manager().post("/rooms", `{"name":"A2","cleaning_nights":0}`).status() == 400
    expect manager().post("/rooms", `{"name":"A2","cleaning_nights":7}`).status() == 201
  })
}

test "a retry with the same key gets the same room, and one with no key finds its name taken" {
  with_server(() => {
    keyed = manager().with_header("idempotency-key", "room")
    (first, retry) = (keyed.post("/rooms", `{"name":"A"}`), keyed.post("/rooms", `{"name":"A"}`))
    expect (first.status(), retry.status()) == (201, 201) and retry.body == first.body
    expect is_taken(add("A"))
    expect listed_names() == ["A"]
  })
}

const bad_cleanings: List<Text> = [
  `"cleaning_hours":0`,
  `"cleaning_hours":13`,
  `"cleaning_hours":4.5`,
  `"cleaning_nights":8`,
  `"cleaning_hours":4,"cleaning_nights":1`,
]

test "a room has cleaning nights or cleaning hours, and shows both" {
  with_server(() => {
    for bad in bad_cleanings {
      expect manager().post("/rooms", `{"name":"A",` + bad + "}").status() == 400
    }

    both = manager().post("/rooms", `{"name":"A","cleaning_hours":4,"cleaning_nights":1}`)
    expect both.contains("Give cleaning_nights or cleaning_hours, but not both.")

    expect manager().post("/rooms", `{"name":"A","cleaning_hours":12}`).body
      == `{"id":1,"name":"A","cleaning_nights":null,"cleaning_hours":12}`
    expect manager().post("/rooms", `{"name":"B"}`).body
      == `{"id":2,"name":"B","cleaning_nights":1,"cleaning_hours":null}`

    ann = scenes.new_worker(new_employer("Acme"), "Ann")
    for path in ["/rooms", "/workers/{ann}/compatible-rooms"] {
      expect manager().get(path).json_at("items")
        == `[{"id":1,"name":"A","cleaning_nights":null,"cleaning_hours":12,"regulars":[],"is_empty":true},`
          + `{"id":2,"name":"B","cleaning_nights":1,"cleaning_hours":null,"regulars":[],"is_empty":true}]`
    }
  })
}

// ## Names

fn add(name: Str) -> Reply {
  manager().post("/rooms", json.object().text("name", name).finish())
}

fn is_taken(reply: Reply) -> Bool { reply.status() == 409 and reply.contains("name_taken") }

fn listed_names() -> List<Text> {
  json.parse(manager().get("/rooms").body).at("items").items().map(room => room.at("name").text())
}

test "a name that differs from another only by white space or case is taken" {
  with_server(() => {
    _ = new_room("A101")
    for name in ["A101 ", "a101", "A 101", "A\t101", "A\u{a0}101"] { expect is_taken(add(name)) }
    for name in ["A-101", "A102", " b 7 "] { expect add(name).status() == 201 }
    expect add(" ").status() == 400
    expect listed_names() == ["A101", "A-101", "A102", " b 7 "]
  })
}

test "a camp that already has names that look alike starts, and keeps those rooms" {
  rooms: Sql = "insert into room (name, cleaning_nights) values ('A101', 1), ('A101 ', 1), (' ', 1)"
  scenes.with_upgrade(:before_names_were_checked, [rooms], () => {
    expect listed_names() == ["A101", "A101 ", " "]
    expect is_taken(add("a101"))
    expect add("A102").status() == 201
  })
}

fn look_of(name: Str) -> List<Char> {
  name.char_list().filter(char => not char.is_space()).map(char => char.lower_ascii())
}

// After the white space come characters that only resemble it, or a letter in the other case.
const name_parts: Str = "aAzZ1 \t\u{a0}\u{3000}-\u{200b}éÉ\u{212a}k"

test "a new room is refused just when its name is blank or looks like another's" (seed: u64) {
  set_time_limit(5m)
  with_server(() => {
    var rng = random.new(seed), kept = List<Text>()
    parts = name_parts.char_list()
    for _ in 0..40 {
      var name = ""
      for _ in 0..=rng.below(3) { name.push_char(parts[rng.below(parts.size)]) }

      reply = add(name)
      if look_of(name).is_empty() {
        expect reply.status() == 400
      } else if kept.any(other => look_of(other) == look_of(name)) {
        expect is_taken(reply)
      } else {
        expect reply.status() == 201
        kept.push(name)
      }
    }

    expect listed_names() == kept
  })
}

test "of all characters, a name's key drops just the white space, and changes just A to Z" {
  with_server(() => {
    // Each name has 100 characters in a row. No text has a zero or a surrogate.
    scenes.run_sql("""
      insert into room (name, cleaning_nights)
      select string_agg(chr(code), '' order by code), 1 from generate_series(1, 1114111) code
      where code not between 55296 and 57343 group by code / 100
      """)
    rows = test_db.rows("select name, name_key from room")
    expect rows.size > 11_000
    for row in rows {
      [some(name), some(key)] = row else panic("neither can be null")
      expect key.char_list() == look_of(name)
    }
  })
}

test "when names that look alike are sent at once, just one room is added" {
  with_server(() => {
    names = ["A101", "a101", "A 101", "A101 "]
    statuses = tasks.map_index(names.size, i => add(names[i]).status())
    expect statuses.sorted() == [201, 409, 409, 409]
    expect listed_names().size == 1
  })
}

// ## Changing the cleaning

fn is_conflict(reply: Reply) -> Bool {
  reply.status() == 409 and reply.contains("cleaning_conflict")
}

// The nights and the hours of the room at this position in the list.
fn listed_cleaning(at: Int) -> (Text, Text) {
  rooms = manager().get("/rooms")
  (rooms.json_at("items.{at}.cleaning_nights"), rooms.json_at("items.{at}.cleaning_hours"))
}

test "only the manager changes a room's cleaning, with exactly one good field" {
  with_server(() => {
    a = scenes.new_same_day_room("A")
    for bad in bad_cleanings + ["", `"cleaning_hours":null`] {
      expect manager().put("/rooms/{a}/cleaning", "\{{bad}}").status() == 400
    }

    neither = manager().put("/rooms/{a}/cleaning", `{}`)
    expect neither.contains("Give exactly one of cleaning_nights and cleaning_hours.")

    expect set_cleaning(99, 4, "hours").status() == 404
    expect new_employer("Acme").put("/rooms/{a}/cleaning", `{"cleaning_hours":5}`).status() == 403
    expect listed_cleaning(0) == ("null", "4")

    expect manager().put("/rooms/{a}/cleaning", `{"cleaning_nights":2,"cleaning_hours":null}`).body
      == `{"id":1,"name":"A","cleaning_nights":2,"cleaning_hours":null}`
  })
}

test "a camp from before there were hours opens unchanged, and a shorter cleaning houses everyone" {
  camp: List<Sql> = [
    "insert into room (name, cleaning_nights) values ('A', 1), ('B', 1)",
    "insert into employer (name, nightly_rate) values ('Acme', 185)",
    """
      insert into worker (employer_id, name, regular_room_id, schedule) values
        (1, 'Ann', 1, '\{"rotations": [], "extra_nights": ["2027-03-02"]}'),
        (1, 'Bo', 1, '\{"rotations": [], "extra_nights": ["2027-03-03"]}'),
        (1, 'Cy', 1, '\{"rotations": [], "extra_nights": ["2027-03-02"]}')
      """,
    """
      insert into booking (employer_id, worker_id, night, regular_room_id, room_id)
      values (1, 1, '2027-03-02', 1, 1), (1, 2, '2027-03-03', 1, 2), (1, 3, '2027-03-02', 1, null)
      """,
  ]
  scenes.with_upgrade(:before_hours, camp, () => {
    expect (chart(1), chart(2), chart(3)) == (".A", "..B", ".?")
    for at in 0..2 { expect listed_cleaning(at) == ("1", "null") }
    expect manager().get("/workers/1/schedule").body
      == `{"rotations":[],"extra_nights":["2027-03-02"],"check_in_hour":18,"check_out_hour":8}`

    changed = set_cleaning(1, 4, "hours")
    expect changed.status() == 200 and changed.json_at("cleaning_nights") == "null"
    expect (chart(1), chart(2), chart(3)) == (".A", "..A", ".B")
    listed = manager().get("/cleanings?date=2027-03-03")
    expect (listed.int_at("items.0.check_out_hour"), listed.int_at("items.0.check_in_hour"))
      == (8, 18)
  })
}

test "a longer cleaning is refused while it crowds an open night, and then only applies to new ones" {
  with_server(() => {
    (acme, a) = (new_employer("Acme", "185.00"), scenes.new_same_day_room("A"))
    ann = new_regular(acme, "Ann", a, [scenes.stretch(1, 1)])
    bo = new_regular(acme, "Bo", a, [scenes.stretch(2, 2)])
    cy = new_regular(acme, "Cy", a, [])
    expect set_cleaning(a, 10, "hours").status() == 200
    expect is_conflict(set_cleaning(a, 11, "hours")) and is_conflict(set_cleaning(a, 1, "nights"))
    expect listed_cleaning(0) == ("null", "10")

    scenes.wait_for_time(2, "17:00")
    expect is_conflict(set_cleaning(a, 2, "nights"))
    scenes.wait_for_time(2, "19:00")
    expect set_cleaning(a, 2, "nights").status() == 200

    expect put_schedule(acme, cy, [], [3, 4, 5]).status() == 200
    expect (chart(ann), chart(bo), chart(cy)) == ("A", ".A", "..??A")
    expect scenes.kept_by(cy) == [[ann, bo], [bo]]

    // Even Bo's own next night is too near Ann's.
    _ = put_schedule(acme, bo, [scenes.stretch(2, 3)])
    expect chart(bo) == ".A?" and scenes.kept_by(bo) == [[ann, cy]]

    scenes.wait_for_time(3, "06:00")
    expect acme.get("/employers/1/bills/2027-03").json_at("total") == "370.00"
  })
}

test "a longer cleaning that races a booking is either refused, or keeps that booking out" {
  set_time_limit(5m)
  with_server(() => {
    (acme, a) = (new_employer("Acme"), scenes.new_same_day_room("A"))
    _ = new_regular(acme, "Ann", a, [scenes.stretch(1, 1)])
    bo = new_regular(acme, "Bo", a, [])
    (changed, booked) = simulate(
      only: [],
      () => tasks.all(() => set_cleaning(a, 1, "nights"), () => put_schedule(acme, bo, [], [2])),
    )

    expect booked.status() == 200 and (changed.status() == 200 or is_conflict(changed))
    expect chart(bo) == if is_conflict(changed) { ".A" } else { ".?" }
  })
}

// ## Withdrawing

fn withdraw(room: Int) -> Reply { manager().delete("/rooms/{room}") }

fn is_in_use(reply: Reply) -> Bool { reply.status() == 409 and reply.contains("room_in_use") }

test "the manager can withdraw an unused room, which is then never listed or lent" {
  with_server(() => {
    (acme, a, b, c) = (new_employer("Acme"), new_room("A"), new_room("B"), new_room("C"))
    (ann, bo) = (new_regular(acme, "Ann", a, []), new_regular(acme, "Bo", a, []))
    for worker in [ann, bo] { _ = put_schedule(acme, worker, [], [1]) }
    expect chart(bo) == "B"

    expect acme.delete("/rooms/{c}").status() == 403
    expect is_in_use(withdraw(a)) and is_in_use(withdraw(b))
    expect withdraw(c).status() == 204
    expect withdraw(c).status() == 404
    expect listed_names() == ["A", "B"]

    cy = new_regular(acme, "Cy", a, [])
    _ = put_schedule(acme, cy, [], [1])
    expect chart(cy) == "?"
    expect scenes.assign(cy, c).contains("unknown_room")

    scenes.wait_for_time(5, "09:00")
    expect is_in_use(withdraw(b))
    expect add("C").status() == 201
  })
}

test "a room is in use if it's only a regular room, be it a worker's or a past night's" {
  with_server(() => {
    (acme, a, b) = (new_employer("Acme"), new_room("A"), new_room("B"))
    ann = new_regular(acme, "Ann", a, [])
    expect is_in_use(withdraw(a))

    // Ann is kept out of A on the 1st by a night of Bo's, which he drops once hers is closed.
    bo = new_regular(acme, "Bo", a, [scenes.stretch(2, 2)])
    _ = put_schedule(acme, ann, [], [1])
    scenes.wait_for_time(1, "18:00")
    _ = put_schedule(acme, bo, [])
    for worker in [ann, bo] { _ = scenes.assign(worker, b) }
    scenes.wait_for_time(5, "09:00")
    expect manager().get("/nights?from=2027-03-01&room_id={a}").int_at("items.size") == 0
    expect is_in_use(withdraw(a))
  })
}

test "a room that's withdrawn just as it's lent or assigned is either gone or in use" {
  set_time_limit(5m)
  is_assigned = each(false, true)
  with_server(() => {
    (acme, a, b) = (new_employer("Acme"), new_room("A"), new_room("B"))
    _ = new_regular(acme, "Ann", a, [scenes.stretch(1, 1)])
    bo = new_regular(acme, "Bo", a, [])
    (withdrawn, changed) = simulate(
      only: [],
      () => tasks.all(
        () => withdraw(b),
        () => if is_assigned { scenes.assign(bo, b) } else { put_schedule(acme, bo, [], [1]) },
      ),
    )

    is_gone = withdrawn.status() == 204
    expect is_gone or is_in_use(withdrawn)
    expect changed.status() == if is_gone and is_assigned { 400 } else { 200 }
    expect listed_names() == if is_gone { ["A"] } else { ["A", "B"] }
    if not is_assigned {
      expect chart(bo) == if is_gone { "?" } else { "B" }
    }
  })
}
