# The reasoning about beds
This folder works on plain values, and knows nothing of HTTP or SQL. src/survey.stet loads the club's records as a `Survey`, and the routes ask their questions of that.

The .stet files directly in this folder run. Those in proofs/ and theorems/ only prove, and none of them is run.

## What runs
Start with the first four, which are the heart of it. Each file builds only on those above it. `stet doc FILE --code` prints one without its proofs.

| File | What it does |
|-|-|
| chains.stet | Defines the links between beds, and what a chain of them is |
| search.stet | Finds the beds that chains lead to from one bed, each by a shortest chain |
| ages.stet | Defines a `Survey`, and gives a bed or a find its age limits |
| conflicts.stet | Finds the contradiction that one new observation, match or age would bring |
| order.stet | Says whether one bed or find is older than another |
| all_limits.stet | Finds the limits of every bed at once, for a log or a section |
| log_conflicts.stet | Finds the first of a log's pairs that would bring a contradiction |
| sequence.stet | Lists a cliff's beds from the oldest |
| section.stet | Puts that list together with the beds' limits |

## What only proves
Each file in proofs/ has the lemmas for the file above that has the same name. You need one only when you change that file.

The files in theorems/ say what follows from all of the code together. Read their `pub` claims to see what the service promises.

| File | What it proves |
|-|-|
| theorems/history.stet | If the records are true, then so is every answer |
| theorems/changes.stet | Checked writes never leave a contradiction in the records |
| theorems/merging.stet | A merge can be checked as if it were a match of its two beds |

## Tests
A file's tests are beside it. model.tests is the slow, plain model that the code is compared with, and samples.tests has short ways to write records.
