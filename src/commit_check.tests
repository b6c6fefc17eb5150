// Writes rows as a route would if it had a bug, to try the database's own check at the commit.
import fake_net
import random
import sql
import server/db { Schema }
import server/test_db
import ./database
import ./strata/model { Bed, Entry, Model, fact_of }
import ./strata/samples { beneath }

with fake_net.Network = test_db.network(),
  Net = fake_net.FakeNet {},
  test_db.TestDb = test_db.new(database.Migrations.steps)

// Adds the model's six beds. They're all at one cliff, so that any two may be observed.
fn add_beds(edit tx: Tx) {
  tx.execute("insert into cliff (id, name, added_by) values (1, 'Lyme', 1)")
  tx.execute("insert into bed select n, 1, n::text, 1 from generate_series(0, 5) n")
}

fn insert(edit tx: Tx, fact: Fact) {
  match fact {
    :link(Link { kind: :beneath, lower, upper, .. }) => tx.execute("""
      insert into observation (cliff_id, lower_bed_id, upper_bed_id, note, added_by)
      values (1, {lower}, {upper}, '', 1) on conflict do nothing
      """)
    :link(Link { kind: :same_bed, lower, upper, .. }) => tx.execute("""
      insert into bed_match (bed_id, other_bed_id, note, status, added_by, decided_by)
      values ({lower}, {upper}, '', 'accepted', 1, 1) on conflict do nothing
      """)
    :age(age) => tx.execute("""
      insert into known_age (bed_id, oldest_ma, youngest_ma, source, added_by)
      values ({age.bed}, {age.oldest}, {age.youngest}, '', 1)
      """)
  }
}

// Returns false if the check for contradictions stopped the commit.
fn is_let_in(write: fn(edit Tx)) -> Bool {
  db.transaction(tx => write(edit tx)) catch e {
    expect e.status == 500 and e.code == "P0001"  // The schema has no other `raise`.
    return false
  }

  true
}

fn commits(saved: Entry, marked: Entry? = none, marked_log: [Link] = []) -> Bool {
  is_let_in(tx => {
    if marked is some(entry) { mark_checked(edit tx, fact_of(entry)) }
    if not marked_log.is_empty() { mark_log_checked(edit tx, marked_log) }
    insert(edit tx, fact_of(saved))
  })
}

// Draws so many entries that most runs have contradictions of every kind.
test "with no check before it, a commit is refused exactly when it's a contradiction" (seed: Int) {
  test_db.connect(connection => with db.Pool = db.new_pool(), db.Db = connection {
    db.transaction(tx => add_beds(edit tx))
    var expected = Model {}, rng = random.new(seed)
    for _ in 0..30 {
      entry = model.draw_entry(edit rng)

      // A constraint refuses a link from a bed to itself, before the commit.
      if entry is :under(a, b) | :matched(a, b) and a == b { continue }
      expect commits(entry) == expected.add(entry)
    }
  })
}

test "a commit is spared the search only for the very fact that was checked" {
  (contradiction, other) = each(
    (Entry.under(2, 0), Entry.under(0, 2)),
    (Entry.under(2, 0), Entry.matched(2, 0)),
    (Entry.matched(0, 2), Entry.matched(0, 3)),
    (Entry.no_younger(2, 4), Entry.no_younger(2, 3)),
    (Entry.no_younger(2, 4), Entry.no_older(2, 4)),
    (Entry.no_older(0, 1), Entry.no_older(3, 1)),
  )

  test_db.connect(connection => with db.Pool = db.new_pool(), db.Db = connection {
    db.transaction(tx => add_beds(edit tx))
    for entry in [Entry.under(0, 1), :under(1, 2), :no_older(1, 3), :no_younger(1, 2)] {
      expect commits(entry, marked: entry)
    }

    expect not commits(contradiction, marked: other)

    // A mark ends with its transaction.
    db.transaction(tx => mark_checked(edit tx, fact_of(contradiction)))
    expect not commits(contradiction)

    // No route can mark a contradiction. That this gets in shows that the search was skipped.
    expect commits(contradiction, marked: contradiction)
  })
}

test "a commit is spared the search only for the very pairs of a log that was checked" {
  test_db.connect(connection => with db.Pool = db.new_pool(), db.Db = connection {
    db.transaction(tx => add_beds(edit tx))
    for entry in [Entry.under(0, 1), :under(1, 2)] { expect commits(entry) }

    others = [beneath(0, 2), beneath(2, 3), beneath(3, 0), beneath(12, 0), beneath(2, 10)]
    expect not commits(:under(2, 0), marked_log: others)
    expect not commits(:matched(2, 0), marked_log: [beneath(2, 0)])

    db.transaction(tx => mark_log_checked(edit tx, [beneath(2, 0)]))
    expect not commits(:under(2, 0))
    expect commits(:under(2, 0), marked_log: [beneath(4, 2), beneath(2, 0)])
  })
}

// Adds the beds and some records. Bed 3 is older than bed 0, and a match of 5 with 2 is rejected.
fn add_records(edit tx: Tx) {
  add_beds(edit tx)
  links = [Entry.under(0, 1), :under(1, 2), :under(4, 5), :matched(4, 0), :matched(5, 2)]
  for entry in links { insert(edit tx, fact_of(entry)) }
  for entry in [Entry.no_younger(3, 4), :no_older(0, 3)] { insert(edit tx, fact_of(entry)) }
  tx.execute("update bed_match set status = 'rejected' where bed_id = 5")
}

fn updates(statement: sql.Statement, marked: Entry?) -> Bool {
  is_let_in(tx => {
    if marked is some(entry) { mark_checked(edit tx, fact_of(entry)) }
    tx.execute(statement)
  })
}

test "a record that's moved is spared the search only for the very merge that was checked" {
  // Each of these brings a contradiction.
  moves: [(sql.Statement, Bed, Bed)] = [
    ("update observation set upper_bed_id = 0 where upper_bed_id = 2", 2, 0),
    ("update observation set lower_bed_id = 2 where lower_bed_id = 0", 0, 2),
    ("update bed_match set bed_id = 2 where bed_id = 4", 4, 2),
    ("update bed_match set other_bed_id = 5 where other_bed_id = 0", 0, 5),
    ("update known_age set bed_id = 2 where bed_id = 3", 3, 2),
  ]

  (statement, from, into) = moves[each(0..moves.size)]
  test_db.connect(connection => with db.Pool = db.new_pool(), db.Db = connection {
    db.transaction(tx => add_records(edit tx))
    expect not updates(statement, none)
    for other in [
      Entry.matched(into, from),
      :matched(from, 1),
      :matched(1, into),
      :under(from, into),
      :no_older(from, 5),
    ] {
      expect not updates(statement, other)
    }

    // No route can mark a contradiction. That this gets in shows that the search was skipped.
    expect updates(statement, Entry.matched(from, into))
  })
}

test "a record that's changed in any other way as it's moved is searched from" {
  changes: [(sql.Statement, Bed, Bed)] = [
    ("update observation set lower_bed_id = 5, upper_bed_id = 0 where lower_bed_id = 1", 1, 5),
    ("update bed_match set bed_id = 1, status = 'accepted' where bed_id = 5", 5, 1),
    ("update known_age set bed_id = 2, oldest_ma = 5 where bed_id = 3", 3, 2),
    ("update known_age set bed_id = 2, youngest_ma = 5 where bed_id = 3", 3, 2),
  ]

  test_db.connect(connection => with db.Pool = db.new_pool(), db.Db = connection {
    db.transaction(tx => add_records(edit tx))
    for (statement, from, into) in changes {
      expect not updates(statement, Entry.matched(from, into))
    }
  })
}
