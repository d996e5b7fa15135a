import keys
import tasks
import server/scenarios { TestClient, anonymous }
import ./scenes {
  chart, let_pass, manager, new_employer, new_regular, new_same_day_room, put_schedule, read_bill,
  set_rate, stretch, wait_for_date, wait_for_end_of_march, wait_for_time, with_server,
}

with scenarios
with Keys, keys.KeyChecks = scenes.server_keys()

// Acme pays $185.00, and Ann is A's regular.
fn acme_with_ann(first: Int, last: Int) -> TestClient {
  acme = new_employer("Acme", "185.00")
  _ = new_regular(acme, "Ann", new_same_day_room("A"), [stretch(first, last)])
  acme
}

fn acme_rate() -> Text { manager().get("/employers").json_at("items.0.nightly_rate") }

test "a new rate shows at once, and is charged for the nights that are booked ahead" {
  with_server(() => {
    acme = acme_with_ann(2, 4)
    changed = set_rate(1, "199.50")
    expect changed.status() == 200
    expect changed.body == `{"id":1,"name":"Acme","nightly_rate":199.50}`
    for client in [manager(), acme] {
      expect client.get("/employers").json_at("items") == "[{changed.body}]"
    }

    expect read_bill().reply.json_at("employer") == changed.body
    wait_for_end_of_march()
    march = acme.get("/employers/1/bills/2027-03")
    expect march.json_at("employer") == changed.body
    expect march.json_at("lines")
      == `[{"worker_id":1,"worker":"Ann","nights":3,"amount":598.50,`
        + `"rates":[{"nightly_rate":199.50,"nights":3,"amount":598.50}]}]`
    expect march.json_at("total") == "598.50"
  })
}

test "a rate can be changed again and again, even to what it is" {
  with_server(() => {
    acme = new_employer("Acme", "185.00")
    for rate in ["200", "150.25", "150.25"] { expect set_rate(1, rate).status() == 200 }
    _ = new_regular(acme, "Ann", new_same_day_room("A"), [stretch(30, 32)])
    wait_for_date("2027-05-02", "03:00")
    expect (read_bill().total, read_bill(1, "2027-04").total) == ("300.50", "150.25")
  })
}

test "a change of rate moves nobody, and changes no schedule and no other employer" {
  with_server(() => {
    (_, bolt, _) = (acme_with_ann(2, 3), new_employer("Bolt", "150.00"), new_same_day_room("B"))
    bo = new_regular(bolt, "Bo", 1, [])
    _ = put_schedule(bolt, bo, [stretch(3, 4)])
    expect chart(bo) == "..BA"

    paths = ["/nights", "/collisions", "/workers", "/workers/1/schedule", "/workers/2/schedule"]
    before = paths.map(path => manager().get(path).body)
    expect set_rate(2, "160").status() == 200
    expect paths.map(path => manager().get(path).body) == before
    expect acme_rate() == "185.00"

    wait_for_end_of_march()
    expect (read_bill(1).total, read_bill(2).total) == ("370.00", "320.00")
  })
}

test "a night with no room isn't billed at a new rate either" {
  with_server(() => {
    acme = acme_with_ann(2, 2)
    bo = new_regular(acme, "Bo", 1, [])
    _ = put_schedule(acme, bo, [stretch(2, 3)])
    expect chart(bo) == ".?A"
    expect set_rate(1, "200").status() == 200

    wait_for_end_of_march()
    expect read_bill().lines.map(line => line.nights) == [1, 1]
    expect read_bill().amounts() == ["200.00", "200.00"] and read_bill().total == "400.00"
  })
}

test "only the manager changes a rate, and only to one that a new employer could have" {
  with_server(() => {
    acme = new_employer("Acme", "185.00")
    for rate in ["0", "10000"] { expect set_rate(1, rate).status() == 200 }
    for rate in ["-1", "10000.01", "1.005", "null"] { expect set_rate(1, rate).status() == 400 }
    expect manager().put("/employers/1/rate", `{}`).status() == 400
    expect set_rate(99, "200").status() == 404
    expect acme.put("/employers/1/rate", `{"nightly_rate":1}`).status() == 403
    expect anonymous().put("/employers/1/rate", `{"nightly_rate":1}`).status() == 401
    expect acme_rate() == "10000.00"
  })
}

test "a camp from before rates could change opens, and a new rate outlasts a restart" {
  camp: List<Sql> = [
    "insert into room (name, cleaning_hours) values ('A', 4)",
    "insert into employer (name, nightly_rate) values ('Acme', 185)",
    """
      insert into worker (employer_id, name, regular_room_id, schedule)
      values (1, 'Ann', 1, '\{"rotations": [], "extra_nights": ["2027-03-05", "2027-03-06"]}')
      """,
    """
      insert into booking (employer_id, worker_id, night, regular_room_id, room_id)
      values (1, 1, '2027-03-05', 1, 1), (1, 1, '2027-03-06', 1, 1)
      """,
  ]
  scenes.with_upgrade(:before_rates_changed, camp, () => {
    expect acme_rate() == "185.00"
    expect set_rate(1, "190").status() == 200
    let_pass(1m)
    expect acme_rate() == "190.00"
    wait_for_end_of_march()
    expect read_bill().total == "380.00"
  })
}

// ## Nights that are past or closed

test "a final bill reads the same after a change of rate" {
  with_server(() => {
    _ = acme_with_ann(30, 34)
    wait_for_date("2027-04-02", "03:00")
    march = read_bill().reply
    expect (march.json_at("is_final"), march.json_at("total")) == ("true", "370.00")

    for rate in ["200", "0"] {
      expect set_rate(1, rate).status() == 200
      expect read_bill().reply.body == march.body
      let_pass(24h)
    }

    // April's three nights each had another rate, and its bill shows the latest.
    expect read_bill(1, "2027-04").total == "385.00"
    expect read_bill(1, "2027-04").reply.json_at("employer.nightly_rate") == "0.00"
  })
}

test "last night keeps its rate, even before it's billed at 06:00" {
  with_server(() => {
    _ = acme_with_ann(1, 2)
    wait_for_time(2, "02:00")
    expect set_rate(1, "200").status() == 200
    let_pass(48h)
    expect read_bill().total == "385.00"
  })
}

test "once tonight has closed, a new rate is charged for it just for those who get a room after it" {
  with_server(() => {
    acme = acme_with_ann(1, 1)
    (bo, cy) = (new_regular(acme, "Bo", 1, []), new_regular(acme, "Cy", 1, []))
    _ = put_schedule(acme, bo, [stretch(1, 1)])

    // Bo is waiting until B is added, and Cy comes late.
    wait_for_time(1, "19:00")
    expect set_rate(1, "200").status() == 200
    _ = (new_same_day_room("B"), new_same_day_room("C"))
    expect set_rate(1, "300").status() == 200
    _ = put_schedule(acme, cy, [stretch(1, 1)])
    expect set_rate(1, "400").status() == 200

    // Sending a schedule again doesn't book a closed night again.
    for worker in 1..=3 {
      expect put_schedule(acme, worker, [stretch(1, 2)]).status() == 200
    }

    let_pass(24h)
    expect read_bill().amounts() == ["185.00", "200.00", "300.00"]
    let_pass(24h)
    expect read_bill().amounts() == ["585.00", "600.00", "700.00"]
  })
}

test "a night costs the rate of the moment when it closed, even before 18:00" {
  with_server(() => {
    acme = new_employer("Acme", "185.00")
    [ann, bo, cy] = [("Ann", "A"), ("Bo", "B"), ("Cy", "C")].map(((name, room)) => {
      new_regular(acme, name, new_same_day_room(room), [])
    }) else panic("there are three")

    _ = (put_schedule(acme, ann, [], [1, 2], check_in: 12), put_schedule(acme, bo, [], [1]))

    wait_for_time(1, "15:00")
    expect set_rate(1, "200").status() == 200
    wait_for_time(1, "16:00")
    _ = put_schedule(acme, cy, [], [1], check_in: 12)
    wait_for_time(1, "17:00")
    expect set_rate(1, "210").status() == 200
    wait_for_time(1, "17:30")
    expect put_schedule(acme, cy, []).status() == 200

    wait_for_end_of_march()
    expect read_bill().amounts() == ["395.00", "210.00", "200.00"] and read_bill().total == "805.00"
    expect read_bill().reply.json_at("lines.0.rates")
      == `[{"nightly_rate":185.00,"nights":1,"amount":185.00},`
        + `{"nightly_rate":210.00,"nights":1,"amount":210.00}]`
  })
}

test "a night that's given a check-in hour that has passed costs the rate of that change" {
  with_server(() => {
    acme = acme_with_ann(1, 1)
    wait_for_time(1, "15:10")
    expect set_rate(1, "200").status() == 200
    _ = put_schedule(acme, 1, [stretch(1, 1)], check_in: 12)
    expect set_rate(1, "210").status() == 200

    let_pass(24h)
    expect read_bill().total == "200.00"
  })
}

test "a waiting night that gets its room after its check-in hour costs just the rate of that moment" {
  with_server(() => {
    acme = acme_with_ann(1, 1)
    bo = new_regular(acme, "Bo", 1, [])
    _ = put_schedule(acme, bo, [], [1], check_in: 12)
    expect chart(bo) == "?"

    wait_for_time(1, "13:00")
    expect set_rate(1, "190").status() == 200
    wait_for_time(1, "14:00")
    expect put_schedule(acme, 1, []).status() == 200
    wait_for_time(1, "14:30")
    expect set_rate(1, "200").status() == 200
    wait_for_time(1, "15:00")
    expect put_schedule(acme, bo, []).status() == 200
    expect chart(bo) == "A"

    wait_for_date("2027-04-02", "09:00")
    bill = read_bill().reply
    expect bill.json_at("employer.nightly_rate") == "200.00"
    expect bill.json_at("lines")
      == `[{"worker_id":2,"worker":"Bo","nights":1,"amount":190.00,`
        + `"rates":[{"nightly_rate":190.00,"nights":1,"amount":190.00}]}]`
  })
}

test "a night from before nights closed at check-in keeps the price that it had at 18:00" {
  // That version left these rows if the rate became 200 at 15:00 on the 1st, and 300 a day later.
  camp: List<Sql> = [
    "insert into room (name, cleaning_hours) values ('A', 4)",
    "insert into employer (name, nightly_rate) values ('Acme', 300)",
    "insert into former_rate values (1, '2027-02-28', 185), (1, '2027-03-01', 200)",
    "insert into worker (employer_id, name, regular_room_id) values (1, 'Ann', 1)",
    """
      insert into booking (employer_id, worker_id, night, regular_room_id, room_id, check_in_hour)
      values (1, 1, '2027-03-01', 1, 1, 12), (1, 1, '2027-03-02', 1, 1, 12)
      """,
  ]
  scenes.with_upgrade(:before_check_in_closed, camp, () => {
    wait_for_time(2, "19:00")
    expect set_rate(1, "400").status() == 200
    let_pass(24h)
    expect read_bill().total == "500.00"
  })
}

test "changes of rate that race and fail leave one of their rates, and a closed night as it was" {
  set_time_limit(5m)
  with_server(() => {
    _ = acme_with_ann(1, 2)
    wait_for_time(1, "19:00")
    wanted = ["200.00", "300.00"]
    replies = simulate(() => tasks.map_index(wanted.size, i => set_rate(1, wanted[i])))
    scenes.let_writes_end()

    rate = acme_rate()
    if replies.any(reply => reply.end is :status(200)) { expect wanted.has(rate) }
    let_pass(48h)
    expect [("185.00", "370.00"), ("200.00", "385.00"), ("300.00", "485.00")].has(
      (rate, read_bill().total)
    )
  })
}
