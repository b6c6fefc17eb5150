# Reviews

## 2027-01-07, at 051138a
No bug found.

### What was tried
All of it ran against the built server, on Postgres 15.
- **Answers.** 9,500 random writes beside a model that was written for this review, with many tied ages and over 900 merges, saved or refused. Ages, verdicts on finds, sections, chains and the rows that each merge left all agreed, and no refusal changed anything.
- **Callers at once.** About 23,000 random writes, twelve at a time, through two copies of the server. None got a 5xx or left a contradiction. Merges also finished while others added and edited finds from that bed.
- **Input.** Figures with exponents, extra places and overflow, NUL and broken Unicode, names such as `NULL` and `{a,b}` in a log, extreme ids, bad paging, and README.md's first find.
- **Strangers and repeats.** Bad tokens, a collector's merge, and retries from before a merge. A log and a merge that were waiting behind a long merge were refused once their token was ended or their role lowered. The day's limit on writes held across cores.
- **Restarts.** The server was killed in mid-merge. Nothing had moved, and a retry with the same key saved it once. An upgrade from the build before merges, both builds side by side, and a dump and restore all kept the answers. The old build also restarted on the upgraded database.
- **Size.** 50 cliffs matched bed for bed, with the quotas nearly full. Comparing two finds of 100 candidates took 0.75 s, and 40 observations at once all got in.

### For the owner to decide
None of these is counted as a bug. README.md or NOTES.md names the gap behind each but the last.
1. **One collector can stop everyone from adding beds.** 49 logs and 64 single beds used up the club's quota in 5 s, and the admin's next bed got 409 `over_quota`. Those beds and their observations can only be removed one at a time.
2. **Names that look the same make separate beds, without warning.** A log of `caf\u00e9` and `cafe\u0301` got 201 with two new beds, and both show as "café". A name that's only U+2060 or U+00AD is accepted too, and shows as nothing.
3. **A bed with about 550,000 finds can't be merged.** That's eleven members' full quotas. The merge and its retry each got 503 after 31 s, and changed nothing. A log at the same cliff waits for a merge, which with 100,000 finds was over 6 s.
4. **A few large reads take gigabytes.** Twenty requests at once for the largest section all succeeded, but took the server to 4.4 GB. Any member may send them.
5. **A log within the stated limits can get 413.** A body may have 64 KiB, which neither file says. 200 names of 80 characters pass that if they're nearly all `ŵ` and are sent as `\u0175`. Plain ASCII names fit.

## 2027-01-07, at d3f4e0e
No bug found. This review looked where the one above didn't.

### What was tried
All of it ran against the built server, on Postgres 15 with the C.UTF-8 character type.
- **A failing database.** A proxy cut 1,760 of its connections, 358 of them just after a commit, while six members sent 3,600 writes and retried by key. No write was lost or saved twice, and every find had the right age. With the database away, requests got 503, and they worked again once it was back.
- **Repeats.** Most kinds of write were sent six times at once under one key, and then once more, and always got the same reply. So did a refusal with a chain of 10,000 steps, sent twice. Two members' keys didn't mix.
- **Callers at once.** 100 logs at once all got in, at one cliff or at a hundred, as did 60 with the quotas nearly full. 900 races set a removal against a write that names the same record, or one edit of a find against another. Each ended as if they'd taken turns.
- **Shapes.** 10,000 beds as one chain, as an hourglass, as one bed by matches, as two such beds with 28,800 observations between them, and with ages alone, and 244 beds with every pair observed. No section, age, comparison, log or merge took half a second. With 50,000 finds of 100 candidates each, a merge took 3.4 s, and paging listed them all.
- **Starting and upgrading.** Three copies started together on an empty database. A database from the first build (02b8273), with odd and clashing names and in a schema other than public, gave the same 79 replies after the upgrade. A merge then cured its `ambiguous_name`.
- **The database's statistics.** Long logs were sent after Postgres had analyzed clubs of many shapes, which found item 1 below.
- **Input.** Repeated, unknown and null fields, a byte order mark, odd filters and paths, and letters whose case isn't one to one.

### For the owner to decide
None of these is counted as a bug, and none lost a record or gave a wrong age.
1. **A long log can take many seconds, where README.md measured under 0.2 s.** It happens at a cliff that has far more beds than the others. Each log here had 200 names, all or all but one of them new.
   - Add 50 cliffs of three beds, wait for Postgres to analyze them, and send 20 logs to a new cliff. The slowest took 2.6 s.
   - With 150 cliffs of one bed, the slowest took 10 s and all 20 took 73 s. On an empty database they took 1.8 s.
   - With 6,200 cliffs of one bed and one of 2,800 with 80-character names, a log there took 24 s just after an `analyze`. The limit is 30 s. Only the first of these clubs is a likely one.
2. **Retries can leave an ended token's member with a working one.** Send `POST /accounts/2/token` with one key, `DELETE` it with another, and then retry both in that order. The `POST` gives a new token, as README.md says. The `DELETE` gets 204 again but doesn't end it, and a write with that token got 201. Only the admin who retried is sent it.
3. **An unknown filter is ignored without warning.** `GET /beds?cliff=1` gets 200 with every cliff's beds, and `GET /finds?bed_id=1` lists finds from other beds. An unknown field in a body gets 400.
4. **A retry can show a bed that a merge has removed.** Record a find from Gray with a key, merge Gray into Grey, and retry. It gets 201 with Gray's id in `bed_ids`, though the saved find has Grey's. A retry of the log that added Gray gets 409 `already_done`.
5. **Some names that differ only in case don't clash.** The cliffs "Straße" and "STRASSE" both got 201, as did "ΣΟΦΟΣ" and "σοφος". "Ŵyn" and "ŵYN" do clash. NOTES.md leaves case to the database.
6. **A 403 doesn't count toward the day's writes,** though README.md says that refused writes do. With WRITES_PER_DAY=3, a collector's five `POST /ages` each got 403, and her next find got 201. A 400, a 404 and a 413 do count.
