# Notes

## Rules that must always hold
1. No bed ever lies beneath itself, and no bed is dated younger than one that lies above it or is matched with it.
2. A write is refused as a contradiction only if it is one, and the refusal shows the records that conflict. A log is one exactly when its pairs, recorded in turn, would be.
3. One find is called older than another only if that holds whichever of their candidate beds they came from.
4. Every age limit is exactly a recorded figure, and is shown with the chain that leads to it. A section shows that chain a step at a time, all within the one reply.
5. A find's age bracket covers all of its candidate beds, and is as narrow as the chains allow.
6. A section never disagrees with comparing its beds or asking their ages.
7. Only a geologist accepts a match or enters an age, and a match counts only while it's accepted.
8. No collector changes or removes what another has recorded.
9. Once a token is ended or replaced, or a role is lowered, no request starts a write that it's no longer allowed, even one that was already being sent. A write that the database has begun may still finish.
10. Account 1 is always an admin.
11. No new cliff or member, and no new bed at a cliff, has a name that differs from another's only in case, in the white space that tidying changes, in invisible characters or in how an accent is typed.
12. A log or a merge is saved whole or not at all.
13. A merge loses no record but the first bed and the repeats that README.md lists.
14. Within its day, a retry of a saved write changes no record and no token.
15. Neither an upgrade nor a change of role alters any saved name, age, verdict or chain.

## Other rules
### Members
- A member whose role changes keeps their token, and an ended token stays ended.
- What a member has recorded or decided still counts, under their name, after their token is ended or their role is lowered. But as a collector they can't decide a match or remove an age, even their own.
- Trying to change or remove a record that isn't yours to change gets 404.

### Names
- Which letters of a name have a case is up to the database, and in the C locale it's only A to Z, with or without accents.
- If the database takes "İ" for a capital of "i", as most do, a dot above an i isn't an accent, however it's typed.
- Account 1 is named "admin", so no new member can be.

### Records
- A cliff or a bed can't be renamed, or removed while another record names it.
- Several collectors may record the same observation, once each. It counts until all of them are removed.
- Two beds have one match between them, in either order. A proposal that would be contradictory is kept, and a refused acceptance leaves its status as it was.
- A collector can remove their proposal only until it's decided.
- Matches may make two beds at one cliff the same bed, if no observation puts one beneath the other.
- A find's candidates may be at different cliffs, and a bed that's listed twice counts once.

### Ages and answers
- A figure is 0 to 4,600 million years, with up to three decimal places. One with more is refused, never rounded. Replies always show three places.
- A known age covers the whole bed. A bed may have several, if they overlap, and may have the same age as a bed beneath it.
- Finds that may be from the same bed are undecided, as is a find that's compared with itself.
- Where chains are equally short, a section's steps follow the very one that asking the bed's age gives.
- A refusal shows one conflict. There may be others behind it.

### Logs and merges
- A log with several faults gets the first of these: 400 for its body, 404 for its cliff, 400 for naming a bed twice, `ambiguous_name`, `over_quota`, `contradiction`.
- A log's `position` counts the pairs that it reuses too.
- A log's name is ambiguous even if it's spelled exactly as one of the clashing beds is.
- A merge with several faults gets the first of these: 403, 400 for its body, 404 for the first bed, 422 for the second, `contradiction`.
- A merge's second bed keeps its own name and recorder.

### Limits
- A note or a source has up to 2,000 characters.
- The club may keep 10,000 each of cliffs, beds, matches and ages, and 30,000 observations. Collectors have no share of those, so one may use them up. A member may keep 50,000 finds. Past a quota, a write gets 409 `over_quota`.
- A find with more than 100 candidate beds gets 400.

### Running it
- `GET /healthz` doesn't ask the database, so it still gets 200 while that's down.
