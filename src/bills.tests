import keys
import server/scenarios { TestClient }
import ./scenes {
  let_pass, manager, new_employer, new_regular, new_room, new_worker, put_schedule, stretch,
  with_server,
}

with scenarios
with Keys, keys.KeyChecks = scenes.server_keys()

fn billed_nights(employer: Int, month: Str = "2027-03") -> Int {
  manager().get("/employers/{employer}/bills/{month}").int_at("nights")
}

test "an employer pays for its workers' regular and temporary rooms, but not for a night with none" {
  with_server(() => {
    (acme, bolt, room, _) =
      (new_employer("Acme"), new_employer("Bolt"), new_room("A"), new_room("B"))
    _ = new_regular(acme, "Ann", room, [stretch(1, 3)])
    _ = put_schedule(bolt, new_regular(bolt, "Bo", room, []), [stretch(3, 6)])
    _ = put_schedule(bolt, new_regular(bolt, "Cy", room, []), [stretch(1, 4)])
    _ = put_schedule(bolt, new_worker(bolt, "Unassigned"), [stretch(1, 4)])
    let_pass(24h * 10)

    // Bo has BBAA, and Cy has B???.
    bill = bolt.get("/employers/2/bills/2027-03")
    expect bill.json_at("lines")
      == `[{"worker_id":2,"worker":"Bo","nights":4,"amount":602.00},`
        + `{"worker_id":3,"worker":"Cy","nights":1,"amount":150.50}]`
    expect bill.json_at("total") == "752.50"
    expect (billed_nights(1), billed_nights(2)) == (3, 5)
    expect acme.get("/employers/2/bills/2027-03").status() == 404
  })
}

test "a night is billed once it's over, and a later change can't take it back" {
  with_server(() => {
    acme = new_employer("Acme")
    ann = new_regular(acme, "Ann", new_room("A"), [stretch(1, 9)])
    let_pass(27h + 55m)
    expect billed_nights(1) == 0
    let_pass(10m)
    expect billed_nights(1) == 1

    _ = put_schedule(acme, ann, [])
    let_pass(24h * 10)
    expect billed_nights(1) == 1
  })
}

test "a stretch across the end of a month is split between two bills" {
  with_server(() => {
    acme = new_employer("Acme")
    _ = new_regular(acme, "Ann", new_room("A"), [stretch(30, 34)])
    let_pass(24h * 40)
    expect (billed_nights(1), billed_nights(1, "2027-04"), billed_nights(1, "2027-05")) == (2, 3, 0)
    expect acme.get("/employers/1/bills/2027-03").json_at("is_final") == "true"
    expect acme.get("/employers/1/bills/2027-04").json_at("is_final") == "false"
  })
}
