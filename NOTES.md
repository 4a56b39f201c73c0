# Notes

## Open questions
SPEC.md leaves these open. Each has the answer that the package gives today.
- **Does "the most specific matches" mean all matches in order, or only the winners?** Both are offered. `matches` ranks them all, and `most_specific` keeps those that no other match is a strict instance of.
- **How do two patterns rank when neither is an instance of the other?** The one with more symbols and repeats of variables comes first, and then the one that was stored earlier.
- **Can one pattern have several outcomes?** No. Storing it again, under any variable names, replaces the outcome and returns the old one.
- **Should a printed term always read back?** It doesn't, since printing doesn't quote. If a symbol is empty, or has a space, a comma, a parenthesis or a question mark in it, `parse` may refuse the text or silently read another term: the constant `?x` comes back as a variable, which matches anything. So text is no way to save such patterns. The alternative is to quote those symbols, which changes the notation.

## Rules that must always hold
1. A query finds exactly the patterns that I'd find by trying each stored pattern in turn, each one once, whatever I've added and removed before.
2. A variable that appears twice only matches two equal subtrees.
3. If I fill a match's bindings into the general side, I get the specific side back exactly.
4. Patterns that differ only in their variables' names are the same pattern, and no others are.
5. A strict instance always ranks ahead of its generalization, whichever I stored first.
6. Removing a pattern leaves every other pattern as it was, and its memory is used again.

## Other rules
- An index numbers things with 31 bits. So it holds about two billion patterns or symbols, a pattern can have about that many nodes, and all of them together can have several billion. It panics beyond that.
- An index keeps the room that its tree needed at its largest, for later patterns of about the same sizes.
- `parse` reads `f()` as the constant `f`. A space is any of Unicode's white space. Other invisible characters, such as a file's byte order mark, are part of a name.
