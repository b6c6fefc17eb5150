import keys
import tasks
import server/scenarios
import server/test_db
import ./club { find_json, is_refused, join, with_club, with_settings }

with scenarios
with keys.Keys, keys.KeyChecks = club.test_keys()

test "the quota of beds is judged after a bed's cliff, and before its name" {
  with_club((ann, _, _) => {
    club.fill_kilve(beds: 9_999)
    expect ann.post("/beds", `{"cliff_id":1,"name":"A"}`).status() == 201
    expect is_refused(ann.post("/beds", `{"cliff_id":1,"name":"A"}`), 409, "over_quota")
    expect is_refused(ann.post("/beds", `{"cliff_id":99,"name":"A"}`), 422, "no_such_cliff")
  })
}

test "each member has their own quota of finds, which counts only those that they keep" {
  set_time_limit(2m)
  with_club((ann, bob, _) => {
    find = find_json([club.add_bed(ann, club.lyme, "A")])
    club.run_sql([
      """
        with added as (
          insert into find (name, note, added_by)
          select 'Belemnite', '', 2 from generate_series(1, 50000) returning id)
        insert into candidate select id, 1 from added
        """,
    ])

    expect is_refused(ann.post("/finds", find), 409, "over_quota")
    expect ann.put("/finds/1", find).status() == 200
    expect bob.post("/finds", find).status() == 201
    expect ann.delete("/finds/1").status() == 204
    expect ann.post("/finds", find).status() == 201
  })
}

test "replacing a find again and again doesn't store replies without end" {
  with_settings(["WRITES_PER_DAY=10"], () => {
    ann = join("Ann")
    beds = club.stack_beds(ann, "Lyme", ["A"])
    id = club.record_find(ann, beds)
    for count in 4..=20 {
      reply = ann.with_header("idempotency-key", "k{count}").put("/finds/{id}", find_json(beds))
      expect reply.status() == if count <= 10 { 200 } else { 429 }
    }

    expect test_db.rows("select 1 from acted_once").size == 7
  })
}

// This finds each route by itself, including any that are added later.
test "a member who has used up the day's writes can use no route that writes, until the next day" {
  with_settings(["WRITES_PER_DAY=10"], () => {
    (eve, ann) = (join("Eve", "admin"), join("Ann"))
    statuses = tasks.map_index(12, i => eve.post("/cliffs", "\{\"name\":\"{i}\"}").status())
    expect statuses.sorted() == List.filled(10, 201) + [429, 429]

    for (method, pattern) in scenarios.served_routes() {
      status = eve.call(method, scenarios.fill_in_path(pattern, ["1"])[0], "").status()
      expect (pattern, status == 429) == (pattern, method != "GET")
    }

    expect ann.post("/cliffs", `{"name":"Lyme"}`).status() == 201
    scenarios.wait(25h)
    expect eve.post("/cliffs", `{"name":"Kilve"}`).status() == 201
  })
}

test "by default, one member may fill every quota and decide every match in a day" {
  limit = WriteLimit { per_day: default_writes_per_day }
  expect limit.per_day >= Quota.all.sum(quota => quota.most) + Quota.matches.most
  for _ in 0..limit.per_day { limit.spend("2") }
  expect limit.spend("2") fails error.Error { status: 429, .. }
}
