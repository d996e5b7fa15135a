// Helpers for tests that run the real server beside an empty database, on a simulated network and
// clock.
import json
import keys { FakeKeys }
import sql
import server/db { Schema }
import server/scenarios { TestClient, as_user }
import server/test_db
import ./database
import ./main

const manager_token: Str = "the manager's token for tests"

// The test database accepts any client, so its password is empty.
pub fn server_keys() -> FakeKeys {
  FakeKeys.with_keys([("DATABASE_URL", "".bytes), ("MANAGER_TOKEN", manager_token.bytes)])
}

pub fn with_server(scene: fn()) { test_db.run(main.main, database.Migrations.steps, scene) }

fn with_token(name: Str, token: Str) -> TestClient {
  as_user(name).with_header("authorization", "Bearer {token}")
}

pub fn manager() -> TestClient { with_token("manager", manager_token) }

// Its rate is $150.50 a night.
pub fn new_employer(name: Str) -> TestClient {
  id = manager()
    .post("/employers", "\{\"name\":{json.quote(name)},\"nightly_rate\":150.50}")
    .int_at("id")
  with_token(name, manager().post("/employers/{id}/token", "").text_at("token"))
}

pub fn new_worker(employer: TestClient, name: Str) -> Int {
  employer.post("/workers", json.object().text("name", name).finish()).int_at("id")
}

// Writes straight to the scene's database, as another program might.
pub fn run_sql(statement: Sql) {
  with db.Pool = db.new_pool(), db.Db = test_db.of_scene() {
    db.transaction(tx => tx.execute(db.unchecked(statement)))
  }
}
