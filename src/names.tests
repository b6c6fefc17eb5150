// The rules for names, each by example. typings.tests tries them on every way of typing a name.
import keys
import tasks
import server/scenarios
import server/test_db
import ./club { admin, is_refused, join, kilve, lyme, post_log, with_club, with_server }
import ./named { Kind, add, add_shales, every_kind, saved_names, unique_kinds }

with scenarios
with keys.Keys, keys.KeyChecks = club.test_keys()

// ## What a name may be

test "a name has up to 80 characters, counted once it's tidy" {
  kind = each(every_kind)
  with_club((_, _, _) => {
    add_shales()
    for letter in ["a", "é"] {
      expect add(kind, " {letter.repeat(80)} ").status() == 201
      expect saved_names(kind).has(letter.repeat(80))
    }

    expect add(kind, "b{" ".repeat(100)}{"b".repeat(78)}").status() == 201
    expect add(kind, "a".repeat(81)).status() == 400
  })
}

test "a name has no control character or zero-width space, but may have other invisible ones" {
  kind = each(every_kind)
  with_club((_, _, _) => {
    add_shales()
    for banned in "\u{0}\u{1b}\u{1c}\u{1f}\u{7f}\u{84}\u{9f}\u{200b}\u{feff}".chars {
      for name in ["{banned}Lyme", "Ly{banned}me", "Lyme{banned}"] {
        expect add(kind, name).status() == 400
      }
    }

    expect add(kind, "Wat\u{200d}chet").status() == 201
  })
}

test "a name needs something besides white space and invisible characters" {
  with_club((_, _, _) => {
    add_shales()
    for name in ["", " \t\u{a0}\n", "\u{2060}", "\u{ad} \u{ad}"] {
      for kind in every_kind { expect add(kind, name).status() == 400 }
      expect post_log(admin(), lyme, ["Shales", name]).status() == 400
    }
  })
}

// ## Which names clash

test "stray white space doesn't make a second bed or cliff" {
  with_server(() => {
    for name in ["Lyme", "Kilve"] { expect add(:cliff, name).status() == 201 }
    expect add(:bed(lyme), "Grey Ledge").status() == 201
    for name in ["Grey Ledge ", " grey  ledge", "Grey\u{a0}Ledge"] {
      expect is_refused(add(:bed(lyme), name), 409, "name_taken")
    }

    added = add(:bed(kilve), "  Grey\tLedge\n")
    expect added.status() == 201 and added.text_at("name") == "Grey Ledge"
    expect admin().get("/beds?cliff_id=2").text_at("items.0.name") == "Grey Ledge"
    expect add(:bed(lyme), "GreyLedge").status() == 201
    expect is_refused(add(:cliff, "Lyme "), 409, "name_taken")
  })
}

test "an accent that's typed separately doesn't make a second bed, or hide a contradiction" {
  with_club((ann, bob, _) => {
    expect post_log(ann, lyme, ["T\u{175}r Ledge", "Shale"]).status() == 201
    refusal = post_log(bob, lyme, ["Shale", "Tw\u{302}r Ledge"])
    expect is_refused(refusal, 409, "contradiction")
    expect refusal.int_at("position") == 1 and refusal.text_at("conflict.kind") == "beneath_itself"
    expect saved_names(:bed(lyme)).size == 2 and ann.get("/observations").int_at("items.size") == 1

    logged = post_log(bob, lyme, ["Base", "tw\u{302}r ledge"])
    expect logged.status() == 201
    expect logged.json_at("bed_ids") == "[3,1]" and logged.json_at("new_bed_ids") == "[3]"
    expect saved_names(:bed(lyme))[0] == "T\u{175}r Ledge"
    expect add(:bed(lyme), "Twr Ledge").status() == 201
    for kind in [Kind.member, :cliff] {
      expect add(kind, "Sia\u{302}n").status() == 201
      expect is_refused(add(kind, "Si\u{e2}n"), 409, "name_taken")
    }
  })
}

test "an invisible character doesn't make a second bed" {
  with_club((_, _, _) => {
    expect add(:bed(lyme), "Grey Ledge").status() == 201
    for name in ["Grey Led\u{ad}ge", "Grey Ledge\u{200e}", "Grey \u{2060} Ledge"] {
      expect is_refused(add(:bed(lyme), name), 409, "name_taken")
    }

    expect post_log(admin(), kilve, ["Grey Ledge", "Grey Led\u{ad}ge"]).status() == 400
    added = add(:bed(kilve), "Grey Led\u{ad}ge")
    expect added.status() == 201 and added.text_at("name") == "Grey Led\u{ad}ge"
    expect is_refused(add(:bed(kilve), "Grey Ledge"), 409, "name_taken")
  })
}

test "a member's name is taken, even once their token is ended" {
  with_server(() => {
    _ = join("Ann")
    expect is_refused(add(:member, "ann "), 409, "name_taken")
    expect admin().delete("/accounts/2/token").status() == 204
    expect is_refused(add(:member, "ann "), 409, "name_taken")
    expect add(:member, "Ann B").status() == 201
  })
}

test "no member can take the first account's name" {
  with_server(() => expect is_refused(add(:member, " ADMIN "), 409, "name_taken"))
}

test "finds may share a name, which is tidied" {
  with_club((_, _, _) => {
    add_shales()
    find = `{"name":" Ammonite ","bed_ids":[1]}`
    replies = [
      admin().post("/finds", find),
      admin().post("/finds", find),
      admin().put("/finds/1", find),
    ]
    expect replies.map(reply => reply.status()) == [201, 201, 200]
    for reply in replies { expect reply.text_at("name") == "Ammonite" }
  })
}

// ## Names that arrive at once
// These start only as much of the club as they need, since a longer run gets fewer tries.

test "of two spellings of a name that arrive at once, only one gets in" {
  kind = each(unique_kinds)
  with_server(() => {
    _ = club.stack_beds(admin(), "Lyme", ["Shales"])
    replies = simulate(only: [], () => tasks.map(["A b", " a  B"], name => add(kind, name)))
    expect replies.count(reply => reply.status() == 201) == 1
    expect replies.count(reply => is_refused(reply, 409, "name_taken")) == 1
  })
}

test "of a bed and a log that arrive at once with names that look the same, only one adds it" {
  with_server(() => {
    _ = club.stack_beds(admin(), "Lyme", ["Shales"])
    statuses = simulate(only: [], () => tasks.map_index(2, i => {
      if i == 0 { return add(:bed(lyme), "T\u{175}r").status() }
      post_log(admin(), lyme, ["Shales", "Tw\u{302}r"]).status()
    }))

    expect statuses[0] is 201 | 409 and statuses[1] == 201
    expect saved_names(:bed(lyme)).size == 2
  })
}

// ## The database's key

test "the database leaves out of a name just the characters that Unicode calls ignorable" {
  var ignorable = List<List<Text?>>()
  for code in 0..0x110000 {
    if Char.of(u32(code)) is some(char) and unicode.is_default_ignorable(char) {
      ignorable.push([some("{code}")])
    }
  }

  // This skips the surrogates, and the planes that have only ideographs or are for private use.
  set_time_limit(2m)
  with_server(() => {
    left_out = test_db.rows("""
      select n from generate_series(1, x'effff'::int) n
      where case when n <= x'd7ff'::int or n between x'e000'::int and x'1ffff'::int or n >= x'e0000'::int
        then name_key('a' || chr(n) || 'b') = 'ab' end
      order by n
      """)

    expect left_out == ignorable
  })
}

test "each capital clashes with its small letter, whatever accents follow" {
  with_server(() => {
    apart = test_db.rows("""
      select n, accents from generate_series(1, x'1ffff'::int) n,
        unnest(array['', U&'\\0307', U&'\\0323', U&'\\05b0', U&'\\0301\\0307', U&'\\0363\\0307']) accents
      where case when n between x'd800'::int and x'dfff'::int then false when lower(chr(n)) <> chr(n)
        then name_key(chr(n) || accents) <> name_key(lower(chr(n)) || accents) end
      """)

    expect apart.is_empty()
  })
}
