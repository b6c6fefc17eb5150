// The query parameters of each list.
import keys
import server/scenarios { anonymous }
import ./club { admin, with_club, with_server }

with scenarios
with keys.Keys, keys.KeyChecks = club.test_keys()

test "a list refuses a filter that it doesn't know, once the caller is signed in" {
  with_server(() => {
    for path in [
      "/finds?bed_id=1",
      "/beds?cliff=1",
      "/observations?bed_id=1",
      "/matches?cliff_id=1",
      "/ages?cliff_id=1",
      "/cliffs?name=Lyme",
      "/accounts?role=admin",
      "/beds?cliff_id=1&limt=5",
    ] {
      expect (path, admin().get(path).status()) == (path, 400)
      expect anonymous().get(path).status() == 401
    }
  })
}

test "a list refuses a filter whose value doesn't fit, or that's given twice" {
  with_server(() => {
    for path in ["/beds?cliff_id=x", "/beds?cliff_id=1&cliff_id=2", "/matches?status=Accepted"] {
      expect (path, admin().get(path).status()) == (path, 400)
    }
  })
}

test "a list that's filtered by an unknown id is empty" {
  with_club((ann, _, gwen) => {
    beds = club.log(ann, club.lyme, ["A", "B"])
    _ = club.enter_age(gwen, beds[0], "200", "199")
    _ = club.record_find(ann, beds)
    _ = club.propose(ann, beds[0], club.add_bed(ann, club.kilve, "P"))
    for (path, filter) in [
      ("/beds", "cliff_id"),
      ("/observations", "cliff_id"),
      ("/ages", "bed_id"),
      ("/finds", "added_by"),
    ] {
      expect ann.get(path).int_at("items.size") > 0
      reply = ann.get("{path}?{filter}=99")
      expect (path, reply.status(), reply.json_at("items")) == (path, 200, "[]")
    }
  })
}

test "a filtered list is paged, and other routes still ignore their query" {
  with_server(() => {
    _ = club.stack_beds(admin(), "Lyme", ["A", "B", "C", "D", "E", "F"])
    _ = club.stack_beds(admin(), "Kilve", ["X"])
    first = admin().get("/beds?cliff_id=1&limit=5")
    expect first.status() == 200 and first.int_at("items.size") == 5
    second = admin().get("/beds?cliff_id=1&limit=5&after={first.text_at("next")}")
    expect second.status() == 200
    expect second.json_at("items") == `[{"id":6,"cliff_id":1,"name":"F","added_by":1}]`

    expect admin().get("/beds?&cliff%5Fid=2&").int_at("items.size") == 1
    expect admin().get("/cliffs/1/section?limt=5").status() == 200
    expect admin().post("/cliffs?limt=5", `{"name":"Watchet"}`).status() == 201
  })
}

// README.md's table of lists and their filters.
const filters: List<(Text, List<Text>)> = [
  ("/accounts", []),
  ("/cliffs", []),
  ("/beds", ["cliff_id"]),
  ("/observations", ["cliff_id"]),
  ("/matches", ["status"]),
  ("/ages", ["bed_id"]),
  ("/finds", ["added_by"]),
]

// Each of these is good for a list that takes it.
const parameters: List<Text> = [
  "after=",
  "limit=5",
  "cliff_id=1",
  "status=accepted",
  "bed_id=1",
  "added_by=1",
]

// A slip in a name that a list does take.
type Slip = capitals | cut_short | added_to(Text) | no_name | not_utf8

fn Slip.applied_to(self, name: Str) -> Text {
  match self {
    :capitals => name.upper_ascii()
    :cut_short => name[1..]
    :added_to(more) => "{name}_{more.first_bytes(20).percent_encode()}"
    :no_name => ""
    :not_utf8 => "{name}%ff"
  }
}

type ParameterIndex = Int where 0 <= it < parameters.size
type Query = List<(ParameterIndex, Slip?)> where it.size <= 4

// This finds each list by itself, including any that's added later.
test "a list answers just those queries that it takes all of, and otherwise says what it takes" (
  query: Query,
) {
  var sent = Map<Text, Text>()
  for (at, slip) in query {
    (name, value) = parameters[at].cut('=')
    sent[if slip is some(made) { made.applied_to(name) } else { name }] = value else ""
  }

  with_server(() => {
    lists = scenarios.served_routes()
      .filter(((method, path)) => method == "GET" and admin().get(path).contains(`"items"`))
    expect lists.map(((_, path)) => path).sorted() == filters.map(((path, _)) => path).sorted()

    for (path, own) in filters {
      takes = own + ["after", "limit"]
      reply = admin().get("{path}?{sent.map((name, value) => "{name}={value}").join("&")}")
      if sent.all((name, _) => takes.has(name)) {
        expect (path, reply.status()) == (path, 200)
      } else {
        expect (path, reply.status()) == (path, 400)
        expect reply.text_at("error")
          == "This list takes only these parameters: {takes.join(", ")}."
      }
    }
  })
}
