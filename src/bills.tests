import keys
import server/scenarios { TestClient }
import ./scenes {
  let_pass, manager, new_employer, new_regular, new_room, new_worker, put_schedule, read_bill,
  stretch, wait_for_date, wait_for_end_of_march, wait_for_time, with_server,
}

with scenarios
with Keys, keys.KeyChecks = scenes.server_keys()

test "an employer pays for its workers' regular and temporary rooms, but not for a night with none" {
  with_server(() => {
    (acme, bolt, room, _) =
      (new_employer("Acme"), new_employer("Bolt"), new_room("A"), new_room("B"))
    _ = new_regular(acme, "Ann", room, [stretch(1, 3)])
    _ = put_schedule(bolt, new_regular(bolt, "Bo", room, []), [stretch(3, 6)])
    _ = put_schedule(bolt, new_regular(bolt, "Cy", room, []), [stretch(1, 4)])
    _ = put_schedule(bolt, new_worker(bolt, "Unassigned"), [stretch(1, 4)])
    wait_for_time(11, "02:00")

    // Bo has BBAA, and Cy has B???.
    bill = bolt.get("/employers/2/bills/2027-03")
    expect bill.json_at("lines")
      == `[{"worker_id":2,"worker":"Bo","nights":4,"amount":602.00,`
        + `"rates":[{"nightly_rate":150.50,"nights":4,"amount":602.00}]},`
        + `{"worker_id":3,"worker":"Cy","nights":1,"amount":150.50,`
        + `"rates":[{"nightly_rate":150.50,"nights":1,"amount":150.50}]}]`
    expect bill.json_at("total") == "752.50"
    expect (read_bill(1).nights, read_bill(2).nights) == (3, 5)
    expect acme.get("/employers/2/bills/2027-03").status() == 404
  })
}

test "a night is billed once it's over, and a later change can't take it back" {
  with_server(() => {
    acme = new_employer("Acme")
    ann = new_regular(acme, "Ann", new_room("A"), [stretch(1, 9)])
    wait_for_time(2, "05:55")
    expect read_bill().nights == 0
    wait_for_time(2, "06:05")
    expect read_bill().nights == 1

    _ = put_schedule(acme, ann, [])
    wait_for_time(12, "06:05")
    expect read_bill().nights == 1
  })
}

test "a stretch across the end of a month is split between two bills" {
  with_server(() => {
    acme = new_employer("Acme")
    _ = new_regular(acme, "Ann", new_room("A"), [stretch(30, 34)])
    wait_for_date("2027-04-10", "03:00")
    expect ["2027-03", "2027-04", "2027-05"].map(month => read_bill(1, month).nights) == [2, 3, 0]
    expect acme.get("/employers/1/bills/2027-03").json_at("is_final") == "true"
    expect acme.get("/employers/1/bills/2027-04").json_at("is_final") == "false"
  })
}

test "each employer is billed at its own rate, even in a room that it shares" {
  with_server(() => {
    room = new_room("A")
    employers = [
      new_employer("Acme", "99.99"),
      new_employer("Bolt", "10000"),
      new_employer("Core", "0"),
    ]
    for i, employer in employers {
      _ = new_regular(employer, "Ann", room, [stretch(1 + 4 * i, 3 + 4 * i)])
    }

    wait_for_time(13, "02:00")
    for i, total in ["299.97", "30000.00", "0.00"] {
      path = "/employers/{i + 1}/bills/2027-03"
      bill = employers[i].get(path)
      expect (bill.int_at("employer.id"), bill.int_at("nights")) == (i + 1, 3)
      expect (bill.json_at("total"), bill.json_at("lines.0.amount")) == (total, total)

      // The manager can reach every employer's rate and bookings, and still gets the same bill.
      expect manager().get(path).body == bill.body
    }
  })
}

test "a night is billed in the month and the year of its evening" {
  with_server(() => {
    // These are the 31st of March, and then the 29th of February to the 2nd of March in 2028.
    _ = new_regular(new_employer("Acme"), "Ann", new_room("A"), [
      stretch(31, 31),
      stretch(366, 368),
    ])
    wait_for_date("2028-04-04", "03:00")
    months = ["2027-02", "2027-03", "2027-04", "2028-02", "2028-03"]
    expect months.map(month => read_bill(1, month).nights) == [0, 1, 0, 1, 2]
  })
}

// ## The rates on a line

test "a line lists each rate that its nights cost, lowest first" {
  with_server(() => {
    _ = new_regular(new_employer("Acme", "185.00"), "Ann", new_room("A"), [stretch(1, 3)])
    for (day, rate) in [(2, "1850"), (3, "185")] {
      wait_for_time(day, "09:00")
      expect scenes.set_rate(1, rate).status() == 200
    }

    wait_for_end_of_march()
    expect read_bill().reply.json_at("lines")
      == `[{"worker_id":1,"worker":"Ann","nights":3,"amount":2220.00,"rates":[`
        + `{"nightly_rate":185.00,"nights":2,"amount":370.00},`
        + `{"nightly_rate":1850.00,"nights":1,"amount":1850.00}]}]`
  })
}

test "a line has the rate of a late arrival on the month's last night, though the bill shows another" {
  with_server(() => {
    acme = new_employer("Acme", "185.00")
    ann = new_regular(acme, "Ann", new_room("A"), [])

    wait_for_time(31, "19:00")
    expect scenes.set_rate(1, "200").status() == 200
    _ = put_schedule(acme, ann, [], [31])

    wait_for_end_of_march()
    bill = acme.get("/employers/1/bills/2027-03")
    expect bill.json_at("employer.nightly_rate") == "185.00"
    expect bill.json_at("lines.0.rates") == `[{"nightly_rate":200.00,"nights":1,"amount":200.00}]`
  })
}
