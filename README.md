# Cliff Bed Ages

This is an HTTP service for a club of fossil collectors. It keeps its data in Postgres.

A collector sees only a few rock layers, called beds, at each cliff, and records which lies beneath which. The club's geologist accepts matches, which say that beds at two cliffs are the same bed, and enters the ages that are known. The service chains these records together to give each find its oldest and youngest possible age, and to say whether one find is older than another. It refuses a record that contradicts the others, and shows why.

The reasoning about beds and ages is proved, and the SQL and JSON around it are only tested. [What's proved and what's tested](#whats-proved-and-whats-tested) has the details.

## Running it
The service needs a UTF8 database on Postgres 14 or later, and creates its own tables. `stet release` builds it as out/main.

    export DATABASE_URL=postgres://user:password@localhost/cliffs
    export ADMIN_TOKEN=$(openssl rand -hex 16)
    out/main &

ADMIN_TOKEN is the first admin's token, and needs at least 16 bytes. The service listens on 127.0.0.1:8080, unless HOST and PORT say otherwise. Set HOSTS to the names that it's reached by.

## Dating a first find
Run these commands in that same shell, while the database is still empty. They need curl 7.82 or later, and jq.

The admin adds a collector and a geologist, and gets a token for each.

```sh
api() { curl -s "127.0.0.1:8080$2" -H "Authorization: Bearer $1" ${3:+--json "$3"} -w '\n'; }

api $ADMIN_TOKEN /accounts '{"name": "Ann", "role": "collector"}'
api $ADMIN_TOKEN /accounts '{"name": "Gwen", "role": "geologist"}'
ANN=$(api $ADMIN_TOKEN /accounts/2/token '{}' | jq -r .token)
GWEN=$(api $ADMIN_TOKEN /accounts/3/token '{}' | jq -r .token)
```

Ann logs two cliffs, each from the bottom up. Lyme's beds get the ids 1 and 2, and Kilve's get 3 and 4. She thinks that Grey Ledge is Kilve's upper limestone, so she proposes a match. She also records an ammonite that was lying loose, and may have come from either bed at Lyme.

```sh
api $ANN /cliffs '{"name": "Lyme"}'
api $ANN /cliffs/1/log '{"beds": ["Grey Ledge", "Table Ledge"]}'
api $ANN /cliffs '{"name": "Kilve"}'
api $ANN /cliffs/2/log '{"beds": ["Lower shale", "Upper limestone"]}'
api $ANN /matches '{"bed_id": 1, "other_bed_id": 4}'
api $ANN /finds '{"name": "Ammonite", "bed_ids": [1, 2]}'
```

Gwen accepts the match, and enters two ages in millions of years.

```sh
api $GWEN /matches/1/accept '{}'
api $GWEN /ages '{"bed_id": 3, "oldest_ma": 199.532, "youngest_ma": 199.1, "source": "ash band"}'
api $GWEN /ages '{"bed_id": 2, "youngest_ma": 196.125}'
```

Ann can now read the ammonite's bracket. Each limit comes with its chain, and the oldest comes from the other cliff.

```sh
STEPS='.chain[] | "  \(.kind): \(.lower.name), \(.upper.name)"'
api $ANN /finds/1/age | jq -r "(.oldest, .youngest) | .ma, ($STEPS)"
```
```text
199.532
  observation: Lower shale, Upper limestone
  match: Upper limestone, Grey Ledge
196.125
```

A second match would put Table Ledge beneath itself. Gwen can't accept it, and the refusal shows the records that conflict.

```sh
api $ANN /matches '{"bed_id": 2, "other_bed_id": 3}' | jq -r .status
api $GWEN /matches/2/accept '{}' | jq -r ".code, (.conflict | $STEPS)"
```
```text
proposed
contradiction
  match: Table Ledge, Lower shale
  observation: Lower shale, Upper limestone
  match: Upper limestone, Grey Ledge
  observation: Grey Ledge, Table Ledge
```

## Reference
NOTES.md has the quotas, and the smaller rules that aren't given here.

### Members
Every route but `GET /healthz` needs a member's bearer token. A *collector* may read everything, add records, and change or remove their own. A *geologist* may also decide matches, enter ages, and merge, change or remove anyone's records. An *admin* may also use these routes.

| Route | Body | What it does |
|-|-|-|
| `POST /accounts` | `name`, `role` | Adds a member |
| `PUT /accounts/:id/role` | `role` | Sets their role, which counts at once, and gives their `id`, `name` and `role` |
| `POST`, `DELETE /accounts/:id/token` | | Replaces or ends their token |

Account 1 gets 409 `first_admin` for any role but `admin`, and 409 `token_is_setting` for any change of token. To replace its token, restart with a new ADMIN_TOKEN.

### Records
A field that's marked with ? may be left out.

| Route | Body | What it does |
|-|-|-|
| `POST /cliffs` | `name` | Adds a cliff |
| `POST /cliffs/:id/log` | `beds`, `note`? | Records 2 to 200 beds by name, from the bottom up |
| `POST /beds` | `cliff_id`, `name` | Adds one bed |
| `POST /observations` | `lower_bed_id`, `upper_bed_id`, `note`? | Records that one bed is somewhere beneath another at the same cliff |
| `POST /matches` | `bed_id`, `other_bed_id`, `note`? | Proposes that beds at two cliffs are the same bed |
| `POST /matches/:id/accept`, `/reject` | | Decides a match, or reverses a decision (geologist) |
| `POST /ages` | `bed_id`, `oldest_ma`?, `youngest_ma`?, `source`? | Enters one or both limits of a bed's age, in millions of years (geologist) |
| `POST /finds`, `PUT /finds/:id` | `name`, `bed_ids`, `note`? | Records or replaces a find, with its candidate beds |
| `POST /beds/:id/merge` | `into_bed_id` | Merges a bed into another at the same cliff (geologist) |
| `GET /observations/:id`, `/matches/:id`, `/finds/:id` | | Shows one |
| `DELETE /cliffs/:id`, and likewise for beds, observations, matches, ages and finds | | Removes one |

### Lists
A list gives a page of `items`. Set `limit` up to 200, and pass the page's `next` as `after`. Any other query parameter but the list's own filter gets 400, and the message says which it takes.

| List | Filter |
|-|-|
| `GET /accounts`, `/cliffs` | |
| `GET /beds`, `/observations` | `cliff_id` |
| `GET /matches` | `status` |
| `GET /ages` | `bed_id` |
| `GET /finds` | `added_by` |

### Ages and comparisons
| Route | What it gives |
|-|-|
| `GET /finds/:id/age`, `/beds/:id/age` | The `oldest` and `youngest` limits |
| `GET /finds/:id/compare/:other` | The `verdict` on the first find: `older`, `younger` or `undecided` |
| `GET /beds/:id/compare/:other` | The same for two beds, with the chain or the ages that order them |

- A *chain* lists observations and matches from the bottom up. Each step has its `kind`, `id`, `lower` and `upper` beds, and who it was `recorded_by`.
- A *limit* has its figure `ma`, the candidate `bed` that sets it, the `known_age` that it comes from, and the `chain` between their beds. Where ages or candidates tie, it shows the shortest chain.
- A limit is null while any candidate has none on that side, and `beds_without_oldest` or `beds_without_youngest` lists those beds.
- An undecided comparison of finds names a pair of candidate beds that's `not_older`, and one that's `not_younger`, as far as the records show.

### Sections
`GET /cliffs/:id/section` gives all of a cliff's `beds`. Each comes after every one there that's older, and otherwise they're in order of id.
- Each bed has its `id`, its `name`, its proposed and accepted `matches`, and its `oldest` and `youngest` limits. Its `younger_than_previous` is false if that's undecided, and null for the first bed.
- Such a limit has its `ma`, and either the bed's own `known_age` or one `step` of its chain. The same limit of the bed at that step's other end carries the chain on, and `elsewhere` has those beds that are at other cliffs.

### Contradictions
A write that would bring a contradiction gets 409, with the code `contradiction` and a `conflict` of one of two kinds. An observation or an age that's being refused has a null `id` there.
- The `kind` `beneath_itself` has a `chain` that ends where it starts.
- The `kind` `ages_reversed` has a `lower` and an `upper` age, and the `chain` between them.

`GET /matches/:id/conflict` shows the conflict that accepting a match would bring, or null.

### Logs
A log is one write, and is saved whole or not at all. It gives its `bed_ids`, `new_bed_ids` and `observation_ids`.
- A name that's taken at that cliff means that bed, and any other adds one. Naming a bed twice gets 400, and a name that fits several old, clashing beds gets 409 `ambiguous_name`.
- Each neighbouring pair becomes an observation of yours, with the note, unless you've recorded it already. Only new records count toward the quotas.
- A contradiction also has the `position` of the first pair that can't be recorded, counting from 1. In its `conflict`, the beds and observations that the log would have added have a null `id`.

### Merges
A merge is one write, and is saved whole or not at all. It removes the first bed, and gives the second.
- The observations, matches, known ages and finds that named the first bed then name the second, and keep their ids.
- Only repeats go. If a member would have an observation twice, the one that already named the second bed stays, and a find lists that bed once. If both beds are matched with the same bed, an accepted match stays, or else a rejected one, and the second bed's if their statuses are the same.
- The second bed gets 422 `no_such_bed`, `different_cliffs` or `same_bed` if it's unknown, elsewhere or the first.
- If a merge is a contradiction, its `chain` shows the merge as a `match` of the two beds with a null `id`.

### Names
The name of a cliff, bed, member or find is tidied before it's saved. Notes and sources aren't.
- White space at either end goes, and each run of it inside becomes one space. That's all of Unicode's white space, including tabs, line breaks and no-break spaces. Accents and other invisible characters are saved as they were typed.
- A name then needs 1 to 80 characters, with something besides white space and invisible characters, and with no control character, U+200B or U+FEFF. Otherwise it gets 400.

A name gets 409 `name_taken` if it clashes with that of another cliff, another bed at that cliff or another member, even one whose token was ended. Finds may share a name.
- Names clash if they differ only in case, in invisible characters (Unicode's default ignorable ones) or in how an accent is typed (Unicode's canonical equivalence). White space is tidied once the invisible characters are left out.
- Accents still count. Other look-alikes, such as letters of another alphabet or the ligature "ﬁ" for "fi", are different names. So are two ways of typing an accent that's newer than the database's version of Unicode.
- Old names stay as they were saved, even if two now clash, and each takes every name that clashes with it.

### Retries
A write can be retried safely for a day, if it has an `Idempotency-Key` header. A retry gets the first reply, which may name a bed that has since been merged away. There are three exceptions.
- If the record that the reply shows, or one of a log's beds or observations, has since been removed, a retry gets 409 `already_done`.
- So does a retry of a saved request for a token, which makes and ends no token. An admin who lost the reply asks again, with a new key or none.
- If the member's role has been lowered since, a retry gets 403 from a route that they've lost, and 409 `role_lowered` from any other.

### Limits on requests
- A body over 64 KiB gets 413.
- Each member may send 200,000 writes in any 24 hours, and then gets 429. Set WRITES_PER_DAY to change that. Refused writes count too, though a 403 needn't. Each copy of the server keeps its own count, which a restart clears.
- A read that takes more than 30 s gets 504. A write that does may get 503 instead, and may have been saved.

## What's proved and what's tested
### Proved
The proofs cover calls that return, and they stop at SQL and at JSON. So it's only tested that a route asks about the right beds, loads and saves the right rows, and replies with what the reasoning found.

These are proved of the reasoning in src/strata. A *contradiction* is a bed beneath itself, or two ages in the wrong order. Several of these assume that the saved records have none.
- An observation, a match or an age is refused as a contradiction exactly when it would bring one. The conflict that's given is real, and is made of the saved records and the new one.
- A log is refused as a contradiction exactly when its pairs would be if they were recorded in turn. The first such pair is named, with its conflict.
- A merge is refused as a contradiction exactly when putting the second bed in place of the first would bring one.
- Records that start empty never have a contradiction, so long as every addition and merge has passed those checks. Removing a record or rejecting a match is always safe.
- Every age limit is exactly a recorded figure, with a real chain to it. It holds for all of a find's candidate beds, and no tighter limit follows from the chains.
- The bed that's shown with a limit is one that sets it. No candidate that sets it has a shorter chain to an age with that figure.
- A find has no oldest or no youngest limit exactly when some candidate bed has none, and just those beds are listed.
- One bed is called older than another exactly when a chain puts it beneath the other, or its youngest limit is older than the other's oldest. The chain or the limits that are given are real. Brackets that only touch give no order.
- One find is called older than another exactly when that holds for every pair of their candidate beds. An undecided verdict names pairs for which it doesn't.
- A section lists each bed after every one there that's older, and otherwise takes the lowest id that could come next. It calls a bed younger than the one before exactly when comparing them does.
- A section gives each bed the same figures that asking its age does. Each figure's steps are real, stay among the beds that the section shows, and reach a known age with that figure in as few steps as the bed's own chain.
- If the records are true, then no find or bed is put in the wrong order or outside its bracket, even by a section, and no true record or log is refused as a contradiction. This takes each bed to have a single real age, which matched beds share. It also takes figures to be rounded, so a real age may be up to 500 years outside its bracket.

These are proved of every route, including any that's added later (src/main.stet and src/contradictions.stet):
- An observation or an age is saved, or a match accepted, only after it has passed the check for a contradiction in the same transaction. They're moved to another bed only after that merge has passed it.
- Only four other functions are given those tables to write. That those just remove a record or propose a match is only tested. A new way to reach the tables from src/access.stet would need a claim of its own.

This is proved of letting a caller in (src/access.stet):
- They get in only if their role, looked up again, is as high as the route asks for. They count as a geologist exactly when that role is geologist or admin, whatever role the request arrived with. It's only tested that the right role is looked up, that each route asks for the right one, and that collectors are kept to their own records.

This is proved of names (src/names.stet):
- Each one that's accepted has at most 80 characters, and one that's neither white space nor invisible. It's only tested that every route reads its names that way, and that good ones are accepted.

### Checked at run time
At each commit, the database searches for a contradiction from every observation, accepted match and age that's new or changed, unless the route has just checked it (src/commit_check.stet). That stops a route that saves the wrong row, and a row that's written by hand, but not a route that loaded the wrong records for its check. To write such a row by hand, use `begin isolation level serializable`, since any other level is refused.

The database also checks that a find has a candidate bed, that an observation's beds share a cliff, and that an age's figures are in order. Every section is checked to list each of the cliff's beds exactly once, and would otherwise get 500.

### Only tested
src/agreement.tests runs the whole server beside a slow, plain model, with every kind of write that can change an answer. It compares each refusal, age, verdict, section and conflict, and checks that every chain is made of the saved records. Nothing proves the following, though tests check it.
- A log finds its beds by name, pairs them up, reuses observations and shows no id for what wasn't saved.
- A merge moves every record and loses none but the repeats, even as other writes arrive. A foreign key also stops it from leaving a record behind.
- A log or a merge is saved whole or not at all, and contradictory writes that arrive together can't all get in. This rests on Postgres's serializable transactions.
- A section has the right matches, has no more `elsewhere` than it needs, and breaks ties as asking a bed's age does.
- The database's own search agrees with the model.
- Each role may do just what it should, and an ended token or a lowered role counts even partway through a request.
- Neither a change of role nor an upgrade alters an age, a verdict or a chain.
- Names are tidied, and a clash is refused, even with an old name or one that arrives at the same time. The routes see to that, so it doesn't cover a row that's written by hand.
- No retry of a saved write changes a record or a token.
- The quotas and the limits on a day's writes and on a note hold, and each list refuses a parameter that it doesn't take.
- The service works with every quota full and a chain of 10,000 beds (test/full_size.py and test/largest_requests.py), and a log is about as quick however the beds are spread among the cliffs (test/log_speed.py). These scripts need Python and psql.
- The example above runs as it's shown (test/readme_example.py).

## Measured times
These were measured on four cores, with every quota full. Any other request in the scripts at full size took under a second by itself.

| Request | What it took |
|-|-|
| The longest log | Under 0.2 s, or 0.3 s if every letter of its names was "İ" |
| The largest section, which is 270 MB with a long source on every bed | Under 2 s, and about 450 MB of memory |
| A merge that moved 25,000 observations, 5,000 matches, 10,000 ages and 50,000 finds | About 4 s, and about 3 s more for each further 50,000 finds from that bed |
| Eighty requests for an age at once | 17 s, and over 1 GB of memory |
