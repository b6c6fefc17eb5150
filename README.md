# Cliff Bed Ages

An HTTP service on Postgres that joins collectors' observations of rock layers, to bracket a fossil's age and expose contradictory matches between cliffs.

Collectors record which bed lies beneath which at a cliff. A geologist accepts matches between cliffs and enters known ages. The service chains these to give each find its oldest and youngest possible age, and to say whether one find is older than another.

## Running it
Build it with `stet release`, which writes out/main. It needs a UTF8 database on Postgres 14 or later, and creates its own tables.

    export DATABASE_URL=postgres://user:password@localhost/cliffs
    export ADMIN_TOKEN=$(openssl rand -hex 16)
    out/main &

It listens on 127.0.0.1:8080, unless HOST and PORT say otherwise. Set HOSTS to the names that it's reached by.

Each member may send 200,000 writes in any 24 hours, and then gets 429. Set WRITES_PER_DAY to change that. Refused writes count too, though a 403 needn't. Each copy of the server keeps its own count, which a restart clears.

## A first find
This uses the admin's token throughout, on an empty database. Two cliffs share a bed, and a fossil from one takes its oldest age from the other.

    api() { curl -s "127.0.0.1:8080$1" -H "Authorization: Bearer $ADMIN_TOKEN" ${2:+--json "$2"}; echo; }

    api /cliffs '{"name": "Lyme Regis"}'
    api /cliffs '{"name": "Kilve"}'
    api /beds '{"cliff_id": 1, "name": "Grey Ledge"}'
    api /beds '{"cliff_id": 1, "name": "Table Ledge"}'
    api /beds '{"cliff_id": 2, "name": "Lower shale"}'
    api /beds '{"cliff_id": 2, "name": "Upper limestone"}'
    api /observations '{"lower_bed_id": 1, "upper_bed_id": 2}'
    api /observations '{"lower_bed_id": 3, "upper_bed_id": 4}'
    api /matches '{"bed_id": 1, "other_bed_id": 4}'
    api /matches/1/accept '{}'
    api /ages '{"bed_id": 3, "oldest_ma": 199.5, "youngest_ma": 199.1, "source": "ash band"}'
    api /ages '{"bed_id": 2, "youngest_ma": 196}'
    api /finds '{"name": "Ammonite", "bed_ids": [1, 2]}'
    api /finds '{"name": "Vertebra", "bed_ids": [3]}'

    api /finds/1/age          # 199.500 to 196.000 million years, each with its chain
    api /finds/1/compare/2    # {"verdict":"younger"}

    api /matches '{"bed_id": 2, "other_bed_id": 3}'
    api /matches/2/accept '{}'    # 409, with the four records that put Table Ledge beneath itself

## Routes
Every route but `GET /healthz` needs a bearer token. A *collector* may read everything, add records, and change or remove their own. A *geologist* may also decide matches, enter ages, merge beds, and change or remove anyone's records. An *admin* may also manage accounts. A body over 64 KiB gets 413.

| Route | Body or filter | What it does |
|-|-|-|
| `POST /accounts` | `name`, `role` | Adds a member (admin) |
| `PUT /accounts/:id/role` | `role` | Sets their role, which counts at once, and gives their `id`, `name` and `role` (admin). Account 1 gets 409 `first_admin` for any role but `admin` |
| `POST`, `DELETE /accounts/:id/token` | | Replaces or ends their token (admin). Account 1 gets 409 `token_is_setting`: to replace its token, restart with a new ADMIN_TOKEN |
| `POST /cliffs` | `name` | Adds a cliff |
| `POST /beds` | `cliff_id`, `name` | Adds a bed |
| `POST /beds/:id/merge` | `into_bed_id` | Moves a bed's records to another at the same cliff, removes it, and gives the other (geologist) |
| `POST /observations` | `lower_bed_id`, `upper_bed_id`, `note`? | Records that one bed is somewhere beneath another at the same cliff |
| `POST /cliffs/:id/log` | `beds`, `note`? | Records 2 to 200 beds by name, from the bottom up, and gives their `bed_ids`, `new_bed_ids` and `observation_ids` |
| `GET /cliffs/:id/section` | | Gives all of a cliff's `beds` in order, with their matches and limits, and the beds `elsewhere` that those rest on |
| `POST /matches` | `bed_id`, `other_bed_id`, `note`? | Proposes that beds at two cliffs are the same bed |
| `GET /matches/:id/conflict` | | Shows the conflict that accepting it would bring, or null |
| `POST /matches/:id/accept`, `/reject` | | Decides a match, or reverses a decision (geologist) |
| `POST /ages` | `bed_id`, `oldest_ma`?, `youngest_ma`?, `source`? | Enters one or both limits of a bed's age, in millions of years (geologist) |
| `POST /finds`, `PUT /finds/:id` | `name`, `bed_ids`, `note`? | Records or replaces a find, with its candidate beds |
| `GET /finds/:id/age`, `/beds/:id/age` | | Gives the `oldest` and `youngest` limits |
| `GET /finds/:id/compare/:other` | | Gives the `verdict` on the first: `older`, `younger` or `undecided` |
| `GET /beds/:id/compare/:other` | | The same for two beds, with the chain or the ages that order them |
| `GET /accounts`, `/cliffs`, `/beds`, `/observations`, `/matches`, `/ages`, `/finds` | `cliff_id` for beds and observations, `status` for matches, `bed_id` for ages, `added_by` for finds | Lists a page of `items`. Set `limit` up to 200, and pass its `next` as `after` |
| `GET /observations/:id`, `/matches/:id`, `/finds/:id` | | Shows one |
| `DELETE /cliffs/:id`, and likewise for beds, observations, matches, ages and finds | | Removes one |

- **A name** of a cliff, bed, member or find is tidied before it's saved. White space at either end goes, and each run of it inside becomes one space. That's all of Unicode's white space, including tabs, line breaks and no-break spaces. The name then needs 1 to 80 characters, with no control character, U+200B or U+FEFF, and with something besides white space and invisible characters, or it gets 400. Its accents and its other invisible characters are saved as they were typed. Notes and sources aren't tidied.
- **A name is taken,** with 409 `name_taken`, if another cliff, another bed at that cliff or another member has it, ignoring case, invisible characters (Unicode's default ignorable ones) and how an accent is typed (Unicode's canonical equivalence). White space is tidied once the invisible characters are left out, and accents still count. A member whose token was ended still has their name. Finds may share a name. Old names stay as they were saved, even if two now clash, and each takes every name that clashes with it. Other look-alikes, such as letters of another alphabet or the ligature "ﬁ" for "fi", are different names. So are two ways of typing an accent that's newer than the database's version of Unicode.
- **A list** gets 400 for any query parameter but `after`, `limit` and its own filter above, and the message says which it takes.
- **A chain** lists observations and matches from the bottom up. Each step has its `kind`, `id`, `lower` and `upper` beds, and who it was `recorded_by`.
- **A limit** has its figure `ma`, the candidate `bed` that sets it, the `known_age` that it comes from, and the `chain` between their beds. It's null while any candidate has no limit on that side, and `beds_without_oldest` or `beds_without_youngest` lists those.
- **An undecided comparison** of finds names a pair of candidate beds that's `not_older`, and one that's `not_younger`, as far as the records show.
- **A contradiction** gets 409, with the code `contradiction` and a `conflict`. Its `kind` is `beneath_itself`, with a `chain` that ends where it starts, or `ages_reversed`, with a `lower` and an `upper` age and the `chain` between them. An observation or an age that's being refused has a null `id`.
- **A log** is saved whole or not at all, and is one write. A name that's taken at that cliff means that bed, and any other adds one. Naming a bed twice gets 400, and a name that fits several old, clashing beds gets 409 `ambiguous_name`. Each neighbouring pair becomes an observation of yours, with the note, unless you've recorded it already. Only new records count toward the quotas. A contradiction also has the `position` of the first pair that can't be recorded, counting from 1, and in its `conflict` the beds and observations that the log would have added have a null `id`.
- **A merge** is saved whole or not at all, and is one write. The observations, matches, known ages and finds that named the first bed then name the second, and keep their ids. Only repeats go. If a member would have an observation twice, the one that already named the second bed stays, and a find lists that bed once. If both beds are matched with the same bed, an accepted match stays, or else a rejected one, and the second bed's if their statuses are the same. The second bed gets 422 `no_such_bed`, `different_cliffs` or `same_bed` if it's unknown, elsewhere or the first. A merge that would put a bed beneath itself or reverse two ages gets 409 `contradiction` and changes nothing, and its `chain` shows the merge as a `match` of the two beds with a null `id`.
- **A section** lists each bed after every one there that's older, and otherwise by id. Each has its `id`, `name`, `younger_than_previous` (false if that's undecided, and null for the first), its proposed and accepted `matches`, and its `oldest` and `youngest` limits. Such a limit has its `ma`, and either the bed's own `known_age` or one `step` of its chain. The same limit of the bed at that step's other end carries the chain on, and `elsewhere` has those beds that are at other cliffs.
- **A write can be retried safely** for a day, if it has an `Idempotency-Key` header. A retry's reply is the first one, so it may name a bed that has since been merged away. If the record that it shows, or one of a log's beds or observations, has since been removed, a retry gets 409 `already_done`. So does a retry of a saved request for a token, which makes and ends no token: an admin who lost the reply asks again, with a new key or none. If the member's role has been lowered since the write was saved, a retry gets 403 from a route that they've lost, and 409 `role_lowered` from any other.

## What's proved, checked and tested
### Proved
The proofs cover calls that return, and they stop at SQL and at JSON. So it's only tested that a route asks about the right beds, loads and saves the right rows, and replies with what the reasoning found.

These are proved of the reasoning in src/strata. A *contradiction* is a bed beneath itself, or two ages in the wrong order. Several of these assume that the saved records have none.
- An observation, a match or an age is refused as a contradiction exactly when it would bring one. The conflict that's given is real, and is made of the saved records and the new one.
- A log is refused as a contradiction exactly when its pairs would be if they were recorded in turn. The first such pair is named, with its conflict.
- A merge is refused as a contradiction exactly when putting the second bed in place of the first would bring one.
- Records that start empty never have a contradiction, so long as every addition and merge has passed those checks. Removing a record or rejecting a match is always safe.
- Every age limit is exactly a recorded figure, with a real chain to it. It holds for all of a find's candidate beds, and no tighter limit follows from the chains.
- The bed that's shown with a limit is one that sets it. No candidate that sets it has a shorter chain to an age with that figure.
- A find has no oldest or no youngest limit exactly when some candidate bed has none, and just those beds are listed.
- One bed is called older than another exactly when a chain puts it beneath the other, or its youngest limit is older than the other's oldest. The chain or the limits that are given are real. Brackets that only touch give no order.
- One find is called older than another exactly when that holds for every pair of their candidate beds. An undecided verdict names pairs for which it doesn't.
- A section lists each bed after every one there that's older, and otherwise takes the lowest id that could come next. It calls a bed younger than the one before exactly when comparing them does.
- A section gives each bed the same figures that asking its age does. Each figure's steps are real, stay among the beds that the section shows, and reach a known age with that figure in as few steps as the bed's own chain.
- If the records are true, then no find or bed is put in the wrong order or outside its bracket, even by a section, and no true record or log is refused as a contradiction. This takes each bed to have a single real age, which matched beds share. It also takes figures to be rounded, so a real age may be up to 500 years outside its bracket.

These are proved of every route, including any that's added later (src/main.stet and src/contradictions.stet):
- An observation or an age is saved, or a match accepted, only after it has passed the check for a contradiction in the same transaction. They're moved to another bed only after that merge has passed it.
- Only four other functions are given those tables to write. That those just remove a record or propose a match is only tested. A new way to reach the tables from src/access.stet would need a claim of its own.

This is proved of letting a caller in (src/access.stet):
- They get in only if their role, looked up again, is as high as the route asks for. They count as a geologist exactly when that role is geologist or admin, whatever role the request arrived with. It's only tested that the right role is looked up, that each route asks for the right one, and that collectors are kept to their own records.

This is proved of names (src/names.stet):
- Each one that's accepted has at most 80 characters, and one that's neither white space nor invisible. It's only tested that every route reads its names that way, and that good ones are accepted.

### Checked at run time
At each commit, the database looks at every observation, accepted match and age that's new or changed. If it's the very one that the route has just checked, a pair of the log that it has, or a record that's only been moved between the two beds that it has, it's let through. Otherwise the database searches for a contradiction itself, and refuses the commit if there's one. That stops a route that saves the wrong row, and a row that's written by hand, but not a route that loaded the wrong records for its check. To write such a row by hand, use `begin isolation level serializable`, since any other level is refused.

The database also checks that a find has a candidate bed, that an observation's beds share a cliff, and that an age's figures are in order.

That a section lists each of the cliff's beds exactly once is checked on every call, which would otherwise get 500.

### Only tested
- That each route asks about the right beds, loads the right records, and writes its answer as JSON. src/agreement.tests runs the whole server beside a slow, plain model, with every kind of write that can change an answer. It checks each refusal, age, verdict, section and match's conflict, and that every chain joins up and is made of the saved records, with their ids, names and recorders.
- How a log finds its beds by name, pairs them up, reuses observations and shows unsaved ids, and that it's saved whole or not at all, which rests on its being one transaction.
- That a merge moves every record, loses none but the repeats, and is saved whole or not at all, even as other writes arrive. A foreign key also stops it from leaving a record behind.
- A section's matches, that `elsewhere` has no more than it needs, and that ties between ages or chains go the way that they do when a bed's age is asked.
- That contradictory writes which arrive together can't all get in. This rests on Postgres's serializable transactions.
- That the database's own search agrees with the model.
- Who may do what, and that an ended token or a lowered role counts even partway through a request.
- That neither a change of role nor an upgrade alters an age, a verdict or a chain.
- That names are tidied, and that a clash is refused, however the names are typed, even with an old name or one that arrives at the same time. The routes see to that, so it doesn't cover a row that's written by hand.
- That a retry of a saved write changes no record and no token, on every route that writes.
- That each list refuses a parameter that it doesn't take.
- The quotas, and the limit on a day's writes.
- That a log is about as quick however the club's beds are spread among its cliffs. test/log_speed.py times the longest logs, and counts the beds that the database reads for them.
- That it works at full size. test/full_size.py, which needs Python and psql, fills every quota and makes a chain of 10,000 beds. On four cores, the longest log took under 0.2 s, or 0.3 s if every letter of its names was "İ", and the largest section, which is 270 MB with a long source on every bed, took under 2 s and about 450 MB of memory. A merge that moved 25,000 observations, 5,000 matches, 10,000 ages and 50,000 finds took about 4 s, and each further 50,000 finds from that bed add about 3 s. Any other request there took under a second by itself. Eighty requests for an age at once took 17 s and over 1 GB of memory, and a read that takes more than 30 s gets 504. A write that does may get 503 instead, and may have been saved.
