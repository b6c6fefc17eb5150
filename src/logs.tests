import keys
import tasks
import server/scenarios
import server/test_db
import ./club {
  add_cliff, admin, chain_at, is_refused, join, kilve, lyme, post_log, saved, with_club,
  with_server,
}

with scenarios
with keys.Keys, keys.KeyChecks = club.test_keys()

test "a log reuses the cliff's beds and the member's own observations, and adds the rest" {
  with_club((ann, bob, _) => {
    first = post_log(ann, lyme, ["A", "B", "C"], "low tide")
    expect first.status() == 201
    expect first.body == `{"bed_ids":[1,2,3],"new_bed_ids":[1,2,3],"observation_ids":[1,2]}`

    before = saved()
    again = post_log(ann, lyme, ["a", " B", "C"], "high tide")
    expect again.status() == 201 and saved() == before
    expect again.body == `{"bed_ids":[1,2,3],"new_bed_ids":[],"observation_ids":[1,2]}`

    expect post_log(bob, lyme, ["B", "X", "C"]).body
      == `{"bed_ids":[2,4,3],"new_bed_ids":[4],"observation_ids":[3,4]}`
    expect post_log(bob, lyme, [" Grey\tLedge", "A", "B", "X"], " a\nb ").body
      == `{"bed_ids":[5,1,2,4],"new_bed_ids":[5],"observation_ids":[5,6,3]}`
    expect saved(["bed", "observation"]) == [
      "bed(1,1,A,2)",
      "bed(2,1,B,2)",
      "bed(3,1,C,2)",
      "bed(4,1,X,3)",
      `bed(5,1,"Grey Ledge",3)`,
      `observation(1,1,1,2,"low tide",2)`,
      `observation(2,1,2,3,"low tide",2)`,
      `observation(3,1,2,4,"",3)`,
      `observation(4,1,4,3,"",3)`,
      "observation(5,1,5,1,\" a\nb \",3)",
      "observation(6,1,1,2,\" a\nb \",3)",
    ]

    // A name at another cliff is another bed.
    expect post_log(ann, kilve, ["B", "A"]).json_at("new_bed_ids") == "[6,7]"
  })
}

test "a log that contradicts itself or the records shows where, and saves nothing" {
  with_club((ann, bob, _) => {
    _ = post_log(ann, lyme, ["A", "B", "C"])
    _ = post_log(bob, lyme, ["B", "X", "C"])
    before = saved()
    refusal = post_log(bob, lyme, ["A", "B", "C", "Y", "X"])
    expect is_refused(refusal, 409, "contradiction") and saved() == before
    expect refusal.int_at("position") == 4 and refusal.text_at("conflict.kind") == "beneath_itself"

    (c, x, y) = (
      `{"id":3,"name":"C","cliff_id":1,"cliff":"Lyme"}`,
      `{"id":4,"name":"X","cliff_id":1,"cliff":"Lyme"}`,
      `{"id":null,"name":"Y","cliff_id":1,"cliff":"Lyme"}`,
    )

    steps = [("null", y, x, "null"), ("4", x, c, `"Bob"`), ("null", c, y, "null")].map(
      ((
        id,
        lower,
        upper,
        by,
      )) => "\{\"kind\":\"observation\",\"id\":{id},\"lower\":{lower},\"upper\":{upper},\"recorded_by\":{by}}"
    )

    expect refusal.json_at("conflict.chain") == "[{steps.join(",")}]"

    // A pair that's reused keeps its id, and counts toward the position.
    refusal_after_reuse = post_log(bob, lyme, ["X", "C", "B", "A"])
    expect refusal_after_reuse.int_at("position") == 2
    expect chain_at(refusal_after_reuse, "conflict.chain") == "C<B B<C"
    expect not club.observe(bob, 3, 2).contains("position")
  })
}

fn numbered(count: Size) -> List<Text> { List.filled_by(count, at => "Bed {count - at}") }

test "a log needs a cliff, and 2 to 200 different names" {
  with_club((ann, _, _) => {
    expect post_log(ann, lyme, ["N"]).status() == 400
    expect post_log(ann, lyme, numbered(201).map(name => name[..])).status() == 400
    expect post_log(ann, lyme, ["A", "N", "a "]).status() == 400
    expect post_log(ann, lyme, ["N", "Ly\u{200b}me"]).status() == 400
    expect post_log(ann, lyme, ["A", "B"], "a".repeat(2_001)).status() == 400
    expect post_log(ann, lyme, ["A", "B{" ".repeat(65_536)}"]).status() == 413
    expect post_log(ann, 3, ["A", "B"]).status() == 404
    expect saved(["bed", "observation"]).is_empty()

    longest = post_log(ann, lyme, numbered(200).map(name => name[..]))
    expect longest.status() == 201 and longest.int_at("observation_ids.size") == 199
    expect longest.json_at("new_bed_ids") == json.encode(List.filled_by(200, at => at + 1))
    expect post_log(ann, lyme, ["Bed 2", "Bed 1", "bed 2"]).status() == 400
  })
}

test "a log's body is judged before its cliff, and its cliff before a bed that's named twice" {
  with_club((ann, _, _) => {
    expect post_log(ann, 99, ["A"]).status() == 400
    expect post_log(ann, 99, ["A", "a"]).status() == 404
    expect post_log(ann, lyme, ["A", "a"]).status() == 400
  })
}

test "a log can name an old, untidied bed, unless another clashes with it" {
  with_club((_, _, _) => {
    club.run_sql([
      "insert into bed (cliff_id, name, added_by) values (1, 'Grey Ledge', 1), (1, 'Grey Ledge ', 1), (1, ' Table  Ledge', 1)",
    ])

    before = saved()
    expect is_refused(post_log(admin(), lyme, ["N", "Grey Ledge"]), 409, "ambiguous_name")
    expect saved() == before
    section = admin().get("/cliffs/1/section")
    expect [0, 1].map(at => section.text_at("beds.{at}.name")) == ["Grey Ledge", "Grey Ledge "]
    expect post_log(admin(), lyme, ["N", "table ledge"]).json_at("bed_ids") == "[4,3]"
  })
}

test "only what's new counts toward the quotas, which come before a contradiction" {
  set_time_limit(2m)
  with_club((ann, _, _) => {
    club.fill_kilve(beds: 9_999, observations: 29_998)
    expect is_refused(post_log(ann, kilve, ["M", "N"]), 409, "over_quota")
    expect is_refused(post_log(ann, kilve, ["5", "1", "M", "N"]), 409, "over_quota")
    expect is_refused(post_log(ann, kilve, ["5", "1", "M", "6"]), 409, "over_quota")
    expect is_refused(post_log(ann, kilve, ["5", "1", "M"]), 409, "contradiction")
    expect test_db.rows("select count(*) from bed") == [[some("9999")]]

    first = post_log(ann, kilve, ["1", "N"])
    expect first.status() == 201 and first.int_at("new_bed_ids.size") == 1
    expect post_log(ann, kilve, ["1", "N", "2"]).status() == 201
    expect test_db.rows("select count(*) from observation") == [[some("30000")]]

    again = post_log(ann, kilve, ["1", "N"])
    expect again.status() == 201
    for ids in ["bed_ids", "observation_ids"] { expect again.json_at(ids) == first.json_at(ids) }
    expect is_refused(post_log(admin(), kilve, ["1", "N"]), 409, "over_quota")
  })
}

test "a log is one write, and a retry gets its first reply" {
  club.with_settings(["WRITES_PER_DAY=4"], () => {
    ann = join("Ann").with_header("idempotency-key", "log")
    _ = add_cliff(admin(), "Lyme")
    first = post_log(ann, lyme, ["A", "B", "C", "D", "E", "F"])
    expect first.status() == 201
    for _ in 0..3 {
      expect post_log(ann, lyme, ["A", "B", "C", "D", "E", "F"]).body == first.body
    }

    expect post_log(ann, lyme, ["A", "B", "C", "D", "E", "F"]).status() == 429
  })
}

test "a retry doesn't bring back what has since been removed" {
  with_club((ann, _, _) => {
    keyed = ann.with_header("idempotency-key", "log")
    expect post_log(keyed, lyme, ["A", "B", "C"]).status() == 201
    expect ann.delete("/observations/2").status() == 204
    before = saved()
    expect is_refused(post_log(keyed, lyme, ["A", "B", "C"]), 409, "already_done")
      and saved() == before
  })
}

// These two start only as much of the club as they need, since a longer run gets fewer tries.
test "whatever fails, a log is saved whole or not at all" {
  with_server(() => {
    ann = join("Ann")
    _ = add_cliff(ann, "Lyme")
    reply = simulate(() => post_log(ann, lyme, ["A", "B", "C"]))
    counts = test_db.rows("select (select count(*) from bed), (select count(*) from observation)")
    is_whole = counts == [[some("3"), some("2")]]
    expect is_whole or (counts == [[some("0"), some("0")]] and reply.end is not :status(201))
  })
}

test "of two opposite logs that are sent at once, one is saved whole and the other not at all" {
  with_server(() => {
    (ann, bob) = (join("Ann"), join("Bob"))
    _ = add_cliff(ann, "Lyme")
    replies = simulate(only: [], () => tasks.map_index(2, i => {
      if i == 0 {
        post_log(ann, lyme, ["M", "N", "O"])
      } else {
        post_log(bob, lyme, ["O", "N", "M"])
      }
    }))

    winner = replies.find_where(reply => reply.status() == 201) else panic("neither got in")
    expect is_refused(replies[1 - winner], 409, "contradiction")
    expect replies[1 - winner].int_at("position") == 1
    expect test_db.rows("select added_by from bed") == List.filled(3, [some("{winner + 2}")])
    expect test_db.rows("select added_by from observation")
      == List.filled(2, [some("{winner + 2}")])
  })
}
