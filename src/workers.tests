import keys
import tasks
import server/scenarios
import ./scenes { manager, new_employer, new_worker, with_server }

with scenarios
with Keys, keys.KeyChecks = scenes.server_keys()

test "an employer adds and sees its own workers, and the manager sees them all" {
  with_server(() => {
    (acme, bolt) = (new_employer("Acme"), new_employer("Bolt"))
    _ = (new_worker(acme, "Ann"), new_worker(bolt, "Bo"))
    expect bolt.get("/workers").json_at("items") == `[{"id":2,"employer_id":2,"name":"Bo"}]`
    expect manager().get("/workers").int_at("items.size") == 2
    expect manager().post("/workers", `{"name":"Cy"}`).status() == 403
  })
}

// This runs many times, and loses a different reply each time.
test "a retry doesn't add a worker twice, even if a reply is lost" {
  with_server(() => {
    acme = new_employer("Acme").with_header("idempotency-key", "k")
    _ = simulate(only: [:lost_reply], () => acme.post("/workers", `{"name":"Ann"}`))
    expect acme.post("/workers", `{"name":"Ann"}`).status() == 201
    expect acme.get("/workers").int_at("items.size") == 1
  })
}

test "two requests at once can't pass an employer's quota" {
  with_server(() => {
    acme = new_employer("Acme")
    scenes.run_sql(
      "insert into worker (employer_id, name) select 1, n from generate_series(2, 20000) n"
    )
    statuses = tasks.map_index(2, _ => acme.post("/workers", `{"name":"Ann"}`).status())
    expect statuses.sorted() == [201, 409]
  })
}
