import keys
import server/scenarios { anonymous }
import ./scenes { new_employer, manager, with_server }

with scenarios
with Keys, keys.KeyChecks = scenes.server_keys()

test "only the manager hands out tokens, and a new token ends the last one" {
  with_server(() => {
    acme = new_employer("Acme")
    expect acme.get("/employers").status() == 200
    expect anonymous().get("/employers").status() == 401
    expect acme.post("/employers/1/token", "").status() == 403
    expect manager().post("/employers/2/token", "").status() == 404
    expect manager().post("/employers/1/token", "").status() == 201
    expect acme.get("/employers").status() == 401
  })
}

test "the manager sees every employer, and an employer only itself" {
  with_server(() => {
    (_, bolt) = (new_employer("Acme"), new_employer("Bolt"))
    expect manager().get("/employers").int_at("items.size") == 2
    expect bolt.get("/employers").json_at("items")
      == `[{"id":2,"name":"Bolt","nightly_rate":150.50}]`
  })
}

test "an employer needs a name of its own, and a rate in whole cents" {
  with_server(() => {
    _ = new_employer("Acme")
    expect manager().post("/employers", `{"name":"Acme","nightly_rate":1}`).status() == 409
    expect manager().post("/employers", `{"name":"Bolt","nightly_rate":-1}`).status() == 400
    expect manager().post("/employers", `{"name":"Bolt","nightly_rate":1.005}`).status() == 400
  })
}

test "a retry with the same key gets the same employer, and one with no key finds its name taken" {
  with_server(() => {
    _ = new_employer("Acme", "185.00")
    keyed = manager().with_header("idempotency-key", "employer")
    bolt = `{"name":"Bolt","nightly_rate":185.00}`
    (first, retry) = (keyed.post("/employers", bolt), keyed.post("/employers", bolt))
    expect (first.status(), retry.status()) == (201, 201) and retry.body == first.body

    unkeyed = manager().post("/employers", bolt)
    expect unkeyed.status() == 409 and unkeyed.contains("name_taken")
    expect manager().get("/employers").int_at("items.size") == 2
  })
}
