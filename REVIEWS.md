# Reviews

## 2027-01-07, at 051138a
No bug found.

### What was tried
All of it ran against the built server, on Postgres 15.
- **Answers.** 9,500 random writes beside a model that was written for this review, with many tied ages and over 900 merges, saved or refused. Ages, verdicts on finds, sections, chains and the rows that each merge left all agreed, and no refusal changed anything.
- **Callers at once.** About 23,000 random writes, twelve at a time, through two copies of the server. None got a 5xx or left a contradiction. Merges also finished while others added and edited finds from that bed.
- **Input.** Figures with exponents, extra places and overflow, NUL and broken Unicode, names such as `NULL` and `{a,b}` in a log, extreme ids, bad paging, and README.md's first find.
- **Strangers and repeats.** Bad tokens, a collector's merge, and retries from before a merge. A log and a merge that were waiting behind a long merge were refused once their token was ended or their role lowered. The day's limit on writes held across cores.
- **Restarts.** The server was killed in mid-merge. Nothing had moved, and a retry with the same key saved it once. An upgrade from the build before merges, both builds side by side, and a dump and restore all kept the answers. The old build also restarted on the upgraded database.
- **Size.** 50 cliffs matched bed for bed, with the quotas nearly full. Comparing two finds of 100 candidates took 0.75 s, and 40 observations at once all got in.

### For the owner to decide
None of these is counted as a bug. README.md or NOTES.md names the gap behind each but the last.
1. **One collector can stop everyone from adding beds.** 49 logs and 64 single beds used up the club's quota in 5 s, and the admin's next bed got 409 `over_quota`. Those beds and their observations can only be removed one at a time.
2. **Names that look the same make separate beds, without warning.** A log of `caf\u00e9` and `cafe\u0301` got 201 with two new beds, and both show as "café". A name that's only U+2060 or U+00AD is accepted too, and shows as nothing.
3. **A bed with about 550,000 finds can't be merged.** That's eleven members' full quotas. The merge and its retry each got 503 after 31 s, and changed nothing. A log at the same cliff waits for a merge, which with 100,000 finds was over 6 s.
4. **A few large reads take gigabytes.** Twenty requests at once for the largest section all succeeded, but took the server to 4.4 GB. Any member may send them.
5. **A log within the stated limits can get 413.** A body may have 64 KiB, which neither file says. 200 names of 80 characters pass that if they're nearly all `ŵ` and are sent as `\u0175`. Plain ASCII names fit.
