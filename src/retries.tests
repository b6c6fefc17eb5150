// Retries, through each route that writes.
import keys
import server/scenarios { Reply }
import ./club { admin, is_refused, saved, with_server }

with scenarios
with keys.Keys, keys.KeyChecks = club.test_keys()

data Write { method: Text, pattern: Text, id: Int, body: Text }

fn write(method: Str, pattern: Str, id: Int = 0, body: Str = "") -> Write {
  Write { method, pattern, id, body }
}

// These are all saved if they're sent in order, and later ones undo earlier ones.
fn writes() -> List<Write> {
  [
    write("POST", "/accounts", body: `{"name":"Ann","role":"collector"}`),
    write("PUT", "/accounts/:id/role", 2, `{"role":"admin"}`),
    write("PUT", "/accounts/:id/role", 2, `{"role":"geologist"}`),
    write("POST", "/accounts/:id/token", 2),
    write("DELETE", "/accounts/:id/token", 2),
    write("POST", "/accounts/:id/token", 2),
    write("POST", "/cliffs", body: `{"name":"Lyme"}`),
    write("POST", "/cliffs", body: `{"name":"Kilve"}`),
    write("POST", "/cliffs/:id/log", 1, `{"beds":["A","Gray"]}`),
    write("POST", "/beds", body: `{"cliff_id":1,"name":"Grey"}`),
    write("POST", "/beds", body: `{"cliff_id":2,"name":"X"}`),
    write("POST", "/observations", body: `{"lower_bed_id":1,"upper_bed_id":3}`),
    write("POST", "/matches", body: `{"bed_id":1,"other_bed_id":4}`),
    write("POST", "/matches/:id/accept", 1),
    write("POST", "/matches/:id/reject", 1),
    write("POST", "/ages", body: `{"bed_id":1,"oldest_ma":200}`),
    write("POST", "/finds", body: club.find_json([2])),
    write("PUT", "/finds/:id", 1, club.find_json([1, 2])),
    write("POST", "/beds/:id/merge", 2, `{"into_bed_id":3}`),
    write("DELETE", "/finds/:id", 1),
    write("DELETE", "/ages/:id", 1),
    write("DELETE", "/matches/:id", 1),
    write("DELETE", "/observations/:id", 2),
    write("DELETE", "/beds/:id", 4),
    write("DELETE", "/cliffs/:id", 2),
  ]
}

fn Write.send(self, key: Int) -> Reply {
  admin()
    .with_header("idempotency-key", "write {key}")
    .call(@method, @pattern.replace(":id", "{@id}"), @body)
}

// A route that's added later fails this until it's in `writes`.
test "no retry of a saved write changes a record or a token, whatever has been saved since" {
  set_time_limit(2m)
  with_server(() => {
    all = writes()
    for (method, pattern) in scenarios.served_routes() {
      expect method == "GET" or all.any(sent => sent.method == method and sent.pattern == pattern)
    }

    var firsts = List<Reply>()
    for latest, new in all {
      firsts.push(new.send(key: latest))
      expect firsts[latest].status() < 300
      before = saved()
      for at, first in firsts {
        retry = all[at].send(key: at)
        expect (all[at], saved()) == (all[at], before)
        expect (retry.status(), retry.body) == (first.status(), first.body)
          or is_refused(retry, 409, "already_done")
      }
    }
  })
}
