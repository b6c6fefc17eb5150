import keys
import server/scenarios
import server/test_db
import ./club { find_json, join, with_settings }

with scenarios
with keys.Keys, keys.KeyChecks = club.test_keys()

test "replacing a find again and again doesn't store replies without end" {
  with_settings(["WRITES_PER_DAY=10"], () => {
    ann = join("Ann")
    beds = club.log_cliff(ann, "Lyme", ["A"])
    id = club.record_find(ann, beds)
    for count in 4..=20 {
      reply = ann.with_header("idempotency-key", "k{count}").put("/finds/{id}", find_json(beds))
      expect reply.status() == if count <= 10 { 200 } else { 429 }
    }

    expect test_db.rows("select 1 from acted_once").size == 7
  })
}
