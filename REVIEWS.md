# Reviews

## 2027-01-09, of 3fc7e22
I found one bug, which is a matter of speed, and no wrong answer, panic or lost pattern.

### Bug: the report takes minutes on left and right identity rules
**Input.** For each N from 0 to 49,999, store `mul(eN, ?x, ?x)` and then `mul(?x, eN, ?x)`, with the number in place of N. Call `ambiguities()`. Each pattern overlaps just one other, the one with the same N.

**The right answer** is the 50,000 ambiguities `mul(eN, eN, eN)`, in a few seconds at most. README.md says that the report doesn't try every pair, and gives 20 to 30 ms for 20,000 patterns like these. The ticket on overlaps (f98c200) asks for "about a second at most" on 20,000 patterns that each overlap a few others.

**What it did.** It listed 50,000, after 140 s. Twice the patterns take about four times as long. The last row is the first with the children of `mul` in another order.

| For each N | 10,000 patterns | 20,000 | 40,000 | 100,000 |
|-|-:|-:|-:|-:|
| `mul(eN, ?x, ?x)` and `mul(?x, eN, ?x)` | 1 s | 4.1 s | 14.5 s | 140 s |
| `eq(mul(eN, ?x), ?x)` and `eq(mul(?x, eN), ?x)` | | 6.2 s | | 253 s |
| `rule(holds(eq(mul(unit(group(eN)), ?x), ?x)), ?p)`, and the same with the children of `mul` swapped | | 16 s | | |
| `f(aN, ?x, ?x)` and `f(?x, bN, ?x)`, of which no two overlap | | 4.2 s | | |
| `mul(?x, ?x, eN)` and `mul(?x, eN, ?x)` | | 0.03 s | | 0.15 s |

### For the owner to decide
1. **Should a narrower shutdown rule undo the priority of shutdown?** After the ticket's case 1, store `msg(user(?n), shutdown)`. The best match for `msg(user(7), shutdown)` is the user's inbox again, and the one rule at priority 1 comes last. That's the harm that the ticket set out to end, and only the report hints at it. Likewise `f(?x)` at 9 comes after `f(a)` at 0. README.md says so, and these are the two open questions in NOTES.md.
2. **Should one call's overlaps have a limit together?** Store `f(h(?x1, …, ?x16), h(?x1, …, ?x16), cN)` for 40 values of N, and ask for the overlaps of `f(h(?y1, …, ?y16), h(g(?y0, ?y0), …, g(?y15, ?y15)), ?t)`. It takes 2.6 GB, or 65 MB for each pattern, so a few hundred would use up memory with no error to catch. NOTES.md names this gap. It names another too, and I saw that one pair that's too large hides all of the report's other ambiguities.
3. **Is the report fast enough on nested patterns?** Store `cons(?a0, cons(?a1, … ?rest))` for each length below 1,000. The report is empty, and takes 124 s. For 500 lengths it takes 15 s, and for 250, 1.7 s. Each of these overlaps all the others, so no promise covers them, but README.md doesn't warn of it.
4. **Is `matches` fast enough with priorities?** With 65,535 matches for one subject, lowering one of the most specific took it from 70 ms to 9 s. README.md says so, and few users will have that many.

### What I tried
All of it went through built programs that import the package, with `stet add`.
- About 960 random histories of up to 1,800 steps, compared with a model of my own in Python, with no difference. They covered every query, with its bindings and order, many ties, the lowest and highest priorities, up to 300 constants, and about 790 reports.
- Terms a million deep, in the queries, a copy of the index, `substitute`, `OverlapTooLarge` and text that's cut short.
- Odd text for `parse`, such as stray marks, other spaces, a NUL and a byte order mark.
- Seven types of symbol, and outcomes that are optional or can't be copied.
- The ticket's dispatcher with 100,000 users, whose report takes 0.35 s, and the report's time as variables and repeats move about.

## 2027-01-09, of 4ca01ee
This looked where the review above didn't. The code is the same, so that review's bug and questions still stand. I found one more bug, also a matter of speed, and no wrong answer, panic or lost pattern.

### Bug: the report takes minutes on rules that have optional flags and then a user
**Input.** For each N from 0 to 19,999, store `msg(opts(F0, …, F15), user(N))`. Fj is `on` if bit j of N is set, and otherwise `?vj`, so N = 5 gives `msg(opts(on, ?v1, on, ?v3, …, ?v15), user(5))`. Call `ambiguities()`. Each rule has a user of its own, so no two overlap. Unlike in the bug above, no variable is repeated.

**The right answer** is an empty report, in about a second, which is what the ticket on overlaps (f98c200) asks for on 20,000 patterns. That ticket and README.md both say that the report doesn't try every pair. README.md also says that it's slowest, at 1 s, when no one place tells many patterns apart, and here one place tells them all apart.

**What it did.** It gave the empty report after 64 s. Twice the patterns take about four times as long.

| | 5,000 patterns | 10,000 | 20,000 | 40,000 |
|-|-:|-:|-:|-:|
| The report | 3.7 s | 17 s | 64 s | 249 s |
| Calling `overlaps` on every stored pattern instead | 0.09 s | 0.3 s | 1 s | 4.8 s |
| The report, with `user(N)` before `opts(…)` | 0.01 s | 0.02 s | 0.04 s | 0.08 s |

On 20,000 patterns, 8 flags take 0.6 s, 10 take 1.7 s and 12 take 48 s. Flags that are chosen at random take about as long. With 16 of those and no nesting, as in `f(F0, …, F15, uN)`, it takes 9 s.

### For the owner to decide
5. **Is `overlaps` fast enough on a large query?** Store `f(aN, ?x, ?x)` for 2,000 values of N, and ask for the overlaps of `f(?z, A, B)`, where A and B are `cons` lists of 50,000 items that differ only at the end. It finds none, and takes 4.3 s. README.md says that it's slowest on patterns like these, but its worst time is 1 ms, and it doesn't say that the query's size matters too. Few users will have so large a query.

### What I tried
All of it went through built programs that import the package, apart from the demo and the benchmarks.
- About 730 random histories, compared with a unifier of my own in Python, with no difference. Their patterns were alike in shape and full of repeats, with priorities, and with up to 97% removed at a time. Half stored thousands under one symbol and asked for `overlaps`, with both sets of bindings. The rest stored hundreds, and also gave about 1,100 reports.
- The package built for JavaScript and for Wasm, run in node. Both gave the native answers on 40 of those histories, on terms 200,000 deep and on overlaps that are too large.
- Overlaps of 999,999, 1,000,000 and 1,000,001 nodes. Only the last is refused.
- Terms with a million children, and half a million Int symbols that are multiples of 2^10, 2^32 or 2^40. Neither was slow.
- Five million adds and removes, with 20,000 patterns stored at a time and ever new symbols. Memory stayed at about 60 MB.
- An index as another's outcome, terms as symbols, and 16 tasks that read one index.
- Removing or storing inside a loop over results, and keeping a match while its subject changes. The compiler refuses each.
- The positions in `parse`'s errors, README.md's three examples, the demo, three of the benchmarks, and `stet release` of a program that imports the package.
