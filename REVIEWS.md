# Reviews

## 2027-01-09, of 3fc7e22
I found one bug, which is a matter of speed, and no wrong answer, panic or lost pattern.

### Bug: the report takes minutes on left and right identity rules
**Input.** For each N from 0 to 49,999, store `mul(eN, ?x, ?x)` and then `mul(?x, eN, ?x)`, with the number in place of N. Call `ambiguities()`. Each pattern overlaps just one other, the one with the same N.

**The right answer** is the 50,000 ambiguities `mul(eN, eN, eN)`, in a few seconds at most. README.md says that the report doesn't try every pair, and gives 20 to 30 ms for 20,000 patterns like these. The ticket on overlaps (f98c200) asks for "about a second at most" on 20,000 patterns that each overlap a few others.

**What it did.** It listed 50,000, after 140 s. Twice the patterns take about four times as long. The last row is the first with the children of `mul` in another order.

| For each N | 10,000 patterns | 20,000 | 40,000 | 100,000 |
|-|-:|-:|-:|-:|
| `mul(eN, ?x, ?x)` and `mul(?x, eN, ?x)` | 1 s | 4.1 s | 14.5 s | 140 s |
| `eq(mul(eN, ?x), ?x)` and `eq(mul(?x, eN), ?x)` | | 6.2 s | | 253 s |
| `rule(holds(eq(mul(unit(group(eN)), ?x), ?x)), ?p)`, and the same with the children of `mul` swapped | | 16 s | | |
| `f(aN, ?x, ?x)` and `f(?x, bN, ?x)`, of which no two overlap | | 4.2 s | | |
| `mul(?x, ?x, eN)` and `mul(?x, eN, ?x)` | | 0.03 s | | 0.15 s |

### For the owner to decide
1. **Should a narrower shutdown rule undo the priority of shutdown?** After the ticket's case 1, store `msg(user(?n), shutdown)`. The best match for `msg(user(7), shutdown)` is the user's inbox again, and the one rule at priority 1 comes last. That's the harm that the ticket set out to end, and only the report hints at it. Likewise `f(?x)` at 9 comes after `f(a)` at 0. README.md says so, and these are the two open questions in NOTES.md.
2. **Should one call's overlaps have a limit together?** Store `f(h(?x1, …, ?x16), h(?x1, …, ?x16), cN)` for 40 values of N, and ask for the overlaps of `f(h(?y1, …, ?y16), h(g(?y0, ?y0), …, g(?y15, ?y15)), ?t)`. It takes 2.6 GB, or 65 MB for each pattern, so a few hundred would use up memory with no error to catch. NOTES.md names this gap. It names another too, and I saw that one pair that's too large hides all of the report's other ambiguities.
3. **Is the report fast enough on nested patterns?** Store `cons(?a0, cons(?a1, … ?rest))` for each length below 1,000. The report is empty, and takes 124 s. For 500 lengths it takes 15 s, and for 250, 1.7 s. Each of these overlaps all the others, so no promise covers them, but README.md doesn't warn of it.
4. **Is `matches` fast enough with priorities?** With 65,535 matches for one subject, lowering one of the most specific took it from 70 ms to 9 s. README.md says so, and few users will have that many.

### What I tried
All of it went through built programs that import the package, with `stet add`.
- About 960 random histories of up to 1,800 steps, compared with a model of my own in Python, with no difference. They covered every query, with its bindings and order, many ties, the lowest and highest priorities, up to 300 constants, and about 790 reports.
- Terms a million deep, in the queries, a copy of the index, `substitute`, `OverlapTooLarge` and text that's cut short.
- Odd text for `parse`, such as stray marks, other spaces, a NUL and a byte order mark.
- Seven types of symbol, and outcomes that are optional or can't be copied.
- The ticket's dispatcher with 100,000 users, whose report takes 0.35 s, and the report's time as variables and repeats move about.
