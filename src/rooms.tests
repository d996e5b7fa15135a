import keys
import server/scenarios { anonymous }
import ./scenes { manager, with_server }

with scenarios
with Keys, keys.KeyChecks = scenes.server_keys()

test "the manager adds rooms, each with its own name and at least one cleaning night" {
  with_server(() => {
    expect anonymous().post("/rooms", `{"name":"A1"}`).status() == 401
    expect manager().post("/rooms", `{"name":"A1"}`).int_at("cleaning_nights") == 1
    expect manager().post("/rooms", `{"name":"A1"}`).status() == 409
    expect manager().post("/rooms", `{"name":"A2","cleaning_nights":0}`).status() == 400
    expect manager().post("/rooms", `{"name":"A2","cleaning_nights":7}`).status() == 201
  })
}
