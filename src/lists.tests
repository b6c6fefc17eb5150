// The query parameters of each list.
import keys
import server/scenarios { anonymous }
import ./club { admin, with_server }

with scenarios
with keys.Keys, keys.KeyChecks = club.test_keys()

test "a list refuses a filter that it doesn't know, once the caller is signed in" {
  with_server(() => {
    for path in [
      "/finds?bed_id=1",
      "/beds?cliff=1",
      "/observations?bed_id=1",
      "/matches?cliff_id=1",
      "/ages?cliff_id=1",
      "/cliffs?name=Lyme",
      "/accounts?role=admin",
      "/beds?cliff_id=1&limt=5",
    ] {
      expect (path, admin().get(path).status()) == (path, 400)
      expect anonymous().get(path).status() == 401
    }
  })
}

test "a filtered list is paged, and other routes still ignore their query" {
  with_server(() => {
    _ = club.log_cliff(admin(), "Lyme", ["A", "B", "C", "D", "E", "F"])
    _ = club.log_cliff(admin(), "Kilve", ["X"])
    first = admin().get("/beds?cliff_id=1&limit=5")
    expect first.status() == 200 and first.int_at("items.size") == 5
    second = admin().get("/beds?cliff_id=1&limit=5&after={first.text_at("next")}")
    expect second.status() == 200
    expect second.json_at("items") == `[{"id":6,"cliff_id":1,"name":"F","added_by":1}]`

    expect admin().get("/beds?&cliff%5Fid=2&").int_at("items.size") == 1
    expect admin().get("/cliffs/1/section?limt=5").status() == 200
    expect admin().post("/cliffs?limt=5", `{"name":"Watchet"}`).status() == 201
  })
}
