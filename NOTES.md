# Notes

## Open questions about the spec
- **Can a ruling appear in the edition of the day it was issued?** The list has no times of day, so we say yes. "Issued after" is judged against the day the edition came out, and not the later day on which it counts as published.
- **Does an incomplete correction undo a complete notice?** We say yes: a correction replaces what came before, so it has to name every lawyer itself.
- **What if the wording can't tell two rulings apart?** We don't guess. Both go to a clerk.

## Rules that must always hold
1. A notice never matches a ruling that was issued after it.
2. A ruling is reported as published only if one notice names every lawyer that it requires.
3. A case that's merely cited inside another case's notice isn't published by it.
4. The notice of one ruling doesn't pass for another ruling in the same case.
5. A notice that a correction replaced is never given as the one that stands.
6. The names of a sealed case's parties never appear in the report.
7. Every ruling in the list is in the report, once.
