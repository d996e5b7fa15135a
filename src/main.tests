// These tests run the real server beside an empty database, on a simulated network and clock.
import keys { FakeKeys }
import server/db { Schema }
import server/scenarios { TestClient, anonymous, as_user }
import server/test_db

with scenarios

const manager_token: Str = "the manager's token for tests"

// The test database accepts any client, so its password is empty.
with Keys, KeyChecks =
  FakeKeys.with_keys([("DATABASE_URL", "".bytes), ("MANAGER_TOKEN", manager_token.bytes)])

fn with_server(scene: fn()) { test_db.run(main, database.Migrations.steps, scene) }

fn with_token(name: Str, token: Str) -> TestClient {
  as_user(name).with_header("authorization", "Bearer {token}")
}

fn manager() -> TestClient { with_token("manager", manager_token) }

// ## Rooms

test "the manager adds rooms, each with its own name and at least one cleaning night" {
  with_server(() => {
    expect anonymous().post("/rooms", `{"name":"A1"}`).status() == 401
    expect manager().post("/rooms", `{"name":"A1"}`).int_at("cleaning_nights") == 1
    expect manager().post("/rooms", `{"name":"A1"}`).status() == 409
    expect manager().post("/rooms", `{"name":"A2","cleaning_nights":0}`).status() == 400
    expect manager().post("/rooms", `{"name":"A2","cleaning_nights":7}`).status() == 201
  })
}
