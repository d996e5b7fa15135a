import keys
import server/scenarios { Reply, anonymous }
import server/test_db
import ./database
import ./main
import ./scenes { manager, new_room, with_server }

with scenarios
with Keys, keys.KeyChecks = scenes.server_keys()

test "the manager adds rooms, each with its own name and at least one cleaning night" {
  with_server(() => {
    expect anonymous().post("/rooms", `{"name":"A1"}`).status() == 401
    expect manager().post("/rooms", `{"name":"A1"}`).int_at("cleaning_nights") == 1
    expect manager().post("/rooms", `{"name":"A1"}`).status() == 409
    expect manager().post("/rooms", `{"name":"A2","cleaning_nights":0}`).status() == 400
    expect manager().post("/rooms", `{"name":"A2","cleaning_nights":7}`).status() == 201
  })
}

// ## Names

fn add(name: Str) -> Reply {
  manager().post("/rooms", json.object().text("name", name).finish())
}

fn is_taken(reply: Reply) -> Bool { reply.status() == 409 and reply.contains("name_taken") }

fn listed_names() -> List<Text> {
  json.parse(manager().get("/rooms").body).at("items").items().map(room => room.at("name").text())
}

test "a name that differs from another only by white space or case is taken" {
  with_server(() => {
    _ = new_room("A101")
    for name in ["A101 ", "a101", "A 101", "A\t101", "A\u{a0}101"] { expect is_taken(add(name)) }
    for name in ["A-101", "A102", " b 7 "] { expect add(name).status() == 201 }
    expect add(" ").status() == 400
    expect listed_names() == ["A101", "A-101", "A102", " b 7 "]
  })
}

test "a camp that already has names that look alike starts, and keeps those rooms" {
  // These are the migrations from before such names were refused.
  steps = database.Migrations.steps[..19]
  rooms: Sql = "insert into room (name, cleaning_nights) values ('A101', 1), ('A101 ', 1), (' ', 1)"
  test_db.run(main.main, steps, inserts: [rooms], () => {
    expect listed_names() == ["A101", "A101 ", " "]
    expect is_taken(add("a101"))
    expect add("A102").status() == 201
  })
}
