# Notes

## Open questions about the spec
- **What if a match fits the order of the beds, but not their known ages?** The spec only names a bed beneath itself. We refuse this too, and show both ages with the chain between them, since a find would otherwise have an oldest age that is younger than its youngest.
- **What if a collector's observation is what contradicts an accepted match?** It's refused in the same way, though the match may be what's wrong. A geologist can reject the match, and the collector can then try again.
- **May a bed have the same age as one beneath it?** Yes, since figures are rounded. For the same reason, two brackets that only touch, as 200 to 199 and 199 to 198 do, don't make one find older.
- **Can known ages make one find older, with no chain of beds between the two?** Yes, if the youngest that it can be is older than the oldest that the other can be.
- **Who may see a find?** Every member of the club, and nobody else. The spec doesn't speak of private finds.

## Rules that must always hold
1. No bed ever lies beneath itself, and no bed is dated younger than one that lies above it or is matched with it.
2. A match, an observation or an age is refused as a contradiction only if it is one, and the refusal shows the records that conflict.
3. One find is called older than another only if that holds whichever of their candidate beds they came from.
4. Every age limit is exactly a recorded figure, and is shown with the chain that leads to it.
5. A find's age bracket covers all of its candidate beds, and is as narrow as the chains allow.
6. Only a geologist accepts a match or enters an age, and a match counts only while it's accepted.
7. No collector changes or removes what another has recorded.
