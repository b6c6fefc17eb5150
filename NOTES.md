# Notes

## Open questions about the spec
None.

## Rules that must always hold
1. No bed ever lies beneath itself, and no bed is dated younger than one that lies above it or is matched with it.
2. A match, an observation, an age or a merge is refused as a contradiction only if it is one, and the refusal shows the records that conflict.
3. One find is called older than another only if that holds whichever of their candidate beds they came from.
4. Every age limit is exactly a recorded figure, and is shown with the chain that leads to it. A section shows that chain a step at a time.
5. A find's age bracket covers all of its candidate beds, and is as narrow as the chains allow.
6. Only a geologist accepts a match or enters an age, and a match counts only while it's accepted.
7. No collector changes or removes what another has recorded.
8. Once a token is ended or replaced, no request with it starts a write, even one that was already being sent. A write that the database has begun may still finish.
9. No new cliff or member, and no new bed at a cliff, has a name that differs from another's only in case, in the white space that tidying changes, in invisible characters or in how an accent is typed.
10. Once a member's role is lowered, no request of theirs starts a write that the new role doesn't allow, even one that was already being sent. A write that the database has begun may still finish.
11. Neither an upgrade nor a change of role alters any saved name, age, verdict or chain.
12. Account 1 is always an admin.
13. A log is saved whole or not at all, and is refused as a contradiction exactly when its pairs, recorded in turn, would be.
14. A section never disagrees with comparing its beds or asking their ages.
15. Every figure in a section leads, step by step within that reply, to the known age that recorded it.
16. A merge is saved whole or not at all.
17. A merge loses no record but the first bed and the repeats that README.md lists.
18. Within its day, a retry of a saved write changes no record and no token.

## Other rules
- A match that fits the order of the beds, but not their known ages, is refused.
- An observation that contradicts an accepted match is refused. A geologist can reject the match, and the collector can then try again.
- A bed may have the same age as one beneath it. Two brackets that only touch, as 200 to 199 and 199 to 198 do, give no order.
- Known ages alone make one find older, if the youngest that it can be is older than the oldest that the other can be.
- Every member sees every find, and nobody else does.
- A figure is 0 to 4,600 million years, with up to three decimal places. One with more is refused, never rounded. Replies always show three places.
- A known age covers the whole bed. A bed may have several, if they overlap.
- Of equally tight figures, a limit shows the one with the shortest chain. Where several of a find's candidates have that same limit, it shows the candidate with the shortest chain.
- A refusal shows one conflict. There may be others behind it.
- A log with several faults gets the first of these: 400 for its body, 404 for its cliff, 400 for naming a bed twice, `ambiguous_name`, `over_quota`, `contradiction`.
- A log's `position` counts the pairs that it reuses too.
- A log's name is ambiguous even if it's spelled exactly as one of the clashing beds is.
- Where chains are equally short, a section's steps follow the very one that asking the bed's age gives.
- A merge with several faults gets the first of these: 403, 400 for its body, 404 for the first bed, 422 for the second, `contradiction`.
- A geologist may merge beds whoever added them. The second bed keeps its own name and recorder.
- Several collectors may record the same observation, once each. It counts until all of them are removed.
- Two beds have one match between them, in either order. A proposal that would be contradictory is kept, and a refused acceptance leaves its status as it was.
- A collector can remove their proposal only until it's decided.
- Matches may make two beds at one cliff the same bed, if no observation puts one beneath the other.
- A find's candidates may be at different cliffs, and a bed that's listed twice counts once.
- Finds that may be from the same bed are undecided, as is a find that's compared with itself.
- A cliff or a bed can't be removed while another record names it, and can't be renamed. A merge moves a bed's records before it removes the bed.
- Trying to change or remove a record that isn't yours to change gets 404.
- Which letters of a name have a case is up to the database, and in the C locale it's only A to Z, with or without accents.
- If the database takes "İ" for a capital of "i", as most do, a dot above an i isn't an accent, however it's typed.
- Account 1 is named "admin", so no new member can be.
- A note or a source has up to 2,000 characters.
- The club may keep 10,000 each of cliffs, beds, matches and ages, and 30,000 observations. A member may keep 50,000 finds, each with up to 100 candidate beds. Past a quota, a write gets 409 `over_quota`, and too many candidates get 400.
- Collectors have no share of the club's quotas, so one may use them up.
- A member whose role changes keeps their token and their records, and an ended token stays ended. The matches that they decided and the ages that they entered still count, but as a collector they can't decide a match or remove an age, even their own.
- A member whose token is ended keeps their name on what they recorded, and it still counts.
- `GET /healthz` doesn't ask the database, so it still gets 200 while that's down.
