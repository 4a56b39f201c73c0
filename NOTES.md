# Notes

## Rules that must always hold
1. A query finds exactly the patterns that I'd find by trying each stored pattern in turn, each one once and with the same bindings, whatever I've added and removed before, and whatever their priorities. That includes the query for overlaps.
2. A variable that appears twice only matches two equal subtrees.
3. If I fill a match's bindings into the general side, I get the specific side back exactly.
4. Patterns that differ only in their variables' names are the same pattern, and no others are.
5. A strict instance always ranks ahead of its generalization, whichever I stored first, and whatever their priorities. While every priority is 0, matches go by rank alone.
6. The best match is always the first of the matches.
7. Removing a pattern leaves every other pattern as it was, and its memory is used again.
8. If I fill either side's bindings into that side, I get the overlap exactly, and every common instance of the two sides is an instance of it.
9. If the report of ambiguities is empty, no subject has more than one most specific match. Every ambiguity that it lists has at least two rivals.
10. A call fails only if an overlap is too large by itself, or its swollen overlaps pass their limit together. So two terms that don't overlap never cause an error, and they never take exponential time either.
11. On rules with optional flags and a user, or left and right identity rules, the report's time grows about in step with their number, however their children are ordered and whatever symbols wrap them.

## Other rules
- An index keeps the room that its tree needed at its largest, for later patterns of about the same sizes.
- `parse` reads `f()` as the constant `f`. A space is any of Unicode's white space. Other invisible characters, such as a file's byte order mark, are part of a name.
- If several overlaps are each too large, the query's error has the pattern that ranks first, and the report's has any one of those pairs.
- `OverlapTooLarge` prints a different sentence for each of the two limits.
