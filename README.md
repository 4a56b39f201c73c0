# patterntree
An index of tree patterns, for simplifiers, dispatchers and other symbolic tools. You store patterns over your own symbols, each with an outcome, and add or remove them at any time. A query gives the patterns that match a term, or those that it generalizes, with bindings and most specific first. You can give a pattern a priority, to say that it matters more. The patterns share a discrimination tree, so a query doesn't try each one. It can also find the patterns that overlap a term with unknowns, and report where your patterns are ambiguous.

Add it to a project with `stet add DIR local/patterntree`, where DIR is this folder.

```stet
import local/patterntree { Index, parse }

fn main() {
  var index = Index<Text, Text>.new()
  index.insert(parse("pair(?x, ?y)"), "any pair")
  index.insert(parse("pair(?x, ?x)"), "the same thing twice")

  subject = parse("pair(f(a), f(a))")
  for found in index.matches(subject) {
    Console.print("{found.outcome}, with x = {found.bindings["x"]}")
  }

  index.remove(parse("pair(?b, ?b)"))  // Variable names don't matter.
  query = parse("pair(?left, ?right)")
  for found in index.instances(query) { Console.print("{found.pattern} is still stored") }
}
```
```text
the same thing twice, with x = f(a)
any pair, with x = f(a)
pair(?x, ?y) is still stored
```
demo/main.stet is a simplifier over symbols of its own. Build it with `stet build demo/main.stet -o tmp/demo`.

## Terms
A `Term<S>` is `:symbol(s, children)` or `:variable(name)`. S can be any type that owns its data and can be a Map's key, such as Text, Int or a variant of yours. Two symbols match if they're equal and have the same number of children. `parse` reads a `Term<Text>` from notation like that above, and a term prints in the same way. Printing doesn't quote, so a symbol such as `a, b` or `?x` reads back as something else.

`term.substitute(bindings)` fills in its variables. No call here limits a term's depth, but the built-in `==` can run out of stack on a very deep one, so compare those with `a.is_equal_to(b)`.

## The index
| Call on an `Index<S, Outcome>` | What it does |
|-|-|
| `insert(pattern, outcome)` | Stores a pattern. If it was there already, under any variable names, this replaces its names and outcome, and returns the old outcome. |
| `remove(pattern)` | Removes a pattern, and returns its outcome. |
| `get(pattern)` | Looks up that very pattern, with no matching. |
| `set_priority(pattern, priority)` | Sets a stored pattern's priority, and returns the old one. See Priorities, below. |
| `priority(pattern)` | Reads it. Both calls take any variable names, and give none if the pattern isn't stored. |
| `entries()`, `size` | The patterns in the order that they were stored, and how many there are. |
| `matches(subject)` | Every pattern that matches the subject, by priority and then ranked. |
| `most_specific(subject)` | The matches that no other match is a strict instance of, in the same order. If there are several, your patterns are ambiguous there. |
| `best_match(subject)` | The first of `matches`, or none. |
| `instances(query)` | Every pattern that the query generalizes, ranked. The bindings are for the query's variables. |
| `overlaps(query)` | Every pattern that overlaps the query, ranked. See Overlaps, below. |
| `ambiguities()` | Every overlap of two stored patterns that isn't stored itself. See Ambiguities, below. |

Each match or instance has the stored `pattern`, its `outcome`, and `bindings`, a Map from names to subtrees. Results borrow from the index and the query, so copy what you want to keep across a change.

- **Ranking.** The pattern with more symbols and repeats of variables comes first, which always puts a strict instance ahead of its generalization. Of two that tie, the one that was stored earlier comes first. Replacing a pattern keeps its place.
- **Matching goes one way,** except in overlaps. Variables on the specific side are never bound, and never clash with the general side's names. There's no wildcard, so `?_` twice asks for two equal subtrees, like any other name.

## Priorities
A priority is any Int, and starts at 0. Storing a pattern again keeps it, and removing the pattern forgets it. Among a subject's matches, a higher priority comes first, and equal ones go by rank.

```stet
import local/patterntree { Index, parse }

fn main() {
  var rules = Index<Text, Text>.new()
  rules.insert(parse("msg(?from, shutdown)"), "shut down")
  rules.insert(parse("msg(user(7), ?body)"), "inbox 7")

  subject = parse("msg(user(7), shutdown)")
  if rules.best_match(subject) is some(found) { Console.print(found.outcome) }

  rules.set_priority(parse("msg(?x, shutdown)"), 1)
  if rules.best_match(subject) is some(found) { Console.print(found.outcome) }
}
```
```text
inbox 7
shut down
```
- **A strict instance still comes first,** whatever the priorities. A pattern waits until its strict instances among the matches are listed, and each place goes to the first match that isn't waiting. So the best match is always the first of the most specific ones.
- **An instance doesn't gain its generalization's priority.** If you add `msg(user(?n), shutdown)` above, it's at 0 and `msg(?from, shutdown)` waits for it, so the inbox wins again until you give the new pattern a priority too.
- **Only the order changes,** in `matches`, `best_match`, `most_specific` and an ambiguity's rivals. `instances`, `overlaps`, `entries` and the list of ambiguities take no notice of priorities.

## Overlaps
The overlap of two terms is their most general common instance. `overlap(left, right)` gives it without an index, or none if they have no common instance. The two sides' variables are separate, even where their names are alike, and no variable can stand for a larger term that contains it.

An `Overlap` has its `term`, whose variables are `?1`, `?2` and so on in order of first appearance. `left_bindings()` and `right_bindings()` each make a Map with every variable of that side, which `substitute` takes. So `f(a, ?x)` and `f(?x, b)` overlap in `f(a, b)`, where the left x is `b` and the right x is `a`.

Each result of `index.overlaps(query)` has the stored `pattern`, its `outcome` and the `overlap`, with `query_bindings()` and `pattern_bindings()`.

**Size.** Small terms can have a huge overlap. If one would have more than a million nodes, and also more than its two terms have together, `overlap`, `overlaps` and `ambiguities` promptly fail with `OverlapTooLarge`. Its `left` and `right` are the two terms, with the query or the older pattern on the left. Catch it with `catch OverlapTooLarge(failure) { … }`.

An overlap is *swollen* if it has more than ten times the nodes of its two terms together. If one call's swollen overlaps would together have more than five million nodes, it fails in the same way, with the two terms of any one of them. In the report each pair counts, even if its overlap is stored or another pair gives it too. An overlap that's too large by itself takes precedence, so every pair is still measured, but none is written out. Overlaps that aren't swollen have no limit together, and terms that don't overlap never cause either failure.

## Ambiguities
An ambiguity is an overlap of two stored patterns that isn't stored itself, under any names. `ambiguities()` lists each one once. If there are none, no subject has more than one most specific match.

```stet
import local/patterntree { Index, parse }

fn main() {
  var rules = Index<Text, Text>.new()
  rules.insert(parse("div(?x, ?x)"), "1")
  rules.insert(parse("div(0, ?x)"), "0")
  rules.insert(parse("div(?x, 0)"), "undefined")
  for ambiguity in rules.ambiguities() {
    Console.print("{ambiguity.overlap} is ambiguous:")
    for rival in ambiguity.rivals { Console.print("  {rival.pattern} gives {rival.outcome}") }
  }

  rules.insert(parse("div(0, 0)"), "undefined")
  Console.print("{rules.ambiguities().size} left")
}
```
```text
div(0, 0) is ambiguous:
  div(?x, ?x) gives 1
  div(0, ?x) gives 0
  div(?x, 0) gives undefined
0 left
```
- **`rivals`** are the overlap's most specific matches, in their usual order. There are always at least two.
- **Order.** Ambiguities are ranked as patterns are, by symbols and repeats. Of two that tie, the one that an earlier pair gives comes first. Pairs go by their newer pattern's place in the stored order, and then by their older one's.
- **Storing an overlap settles it,** though that may raise others. Outcomes play no part.

## Speed
bench/simplifier.stet times a simplifier's work: 20,000 patterns, 2,000,000 queries with their bindings read, 100,000 adds and removes, and 20,000 calls of `instances` that return 4.6 million results. A round of that takes about 0.8 s, with Text symbols or a variant. The index takes about 27 MB with Text symbols, and most of that is the patterns' own terms.

bench/main.stet times random patterns over 40 Text symbols. These are microseconds a call. All the times are from one shared machine, where they vary by up to half.

| Patterns | Trying each in turn | `matches` | `best_match` | `instances` | `insert` | `remove` |
|-:|-:|-:|-:|-:|-:|-:|
| 1,000 | 5 | 0.4 | 0.3 | 0.4 | 0.6 | 0.3 |
| 10,000 | 70 | 1.4 | 0.5 | 0.7 | 0.6 | 0.4 |
| 100,000 | 1,400 | 3 | 0.8 | 1.5 | 0.7 | 0.5 |

Where a variable would make `instances` walk much of the tree, it filters the patterns under the query's first symbol by their top two levels instead. So it's slowest when many patterns are alike there, and differ only further down or in which variables they repeat. bench/unusual.stet times such inputs, and tiny ones.

`most_specific` searches the tree again for each winner, so it's slow when thousands of winners share thousands of generalizations. With 3,400 and 8,200 it took 0.8 s, where `matches` took 8 ms.

Priorities cost next to nothing while a subject's matches all have the same one. Otherwise `matches` compares each match with those that it passes or waits among, which is quadratic at worst. With 4,095 matches for one subject it took up to 30 ms, against 1 ms, and with 65,535 up to 19 s, against 70 ms. If the match with the highest priority has to wait, `best_match` does the work of `most_specific`.

bench/overlaps.stet times `ambiguities` and `overlaps` on 20,000 patterns that each overlap a few others.

| Patterns | Ambiguities | The report | A query |
|-|-:|-:|-:|
| Four rules for each of 5,000 symbols | 30,000 | 30 ms | 2 µs |
| `f(aN, ?x, cN)` and `f(?x, bN, cN)`, for each N | 10,000 | 20 ms | 8 µs |
| The same, inside two more symbols | 10,000 | 30 ms | 600 µs |
| `f(?x, ?x, aN)` and `f(aN, ?y, ?y)` | 10,000 | 20 ms | 150 µs |
| `mul(eN, ?x, ?x)` and `mul(?x, eN, ?x)` | 10,000 | 30 ms | 500 µs |
| `msg(opts(…), user(N))`, with 16 flags that are each `on` or a variable | 0 | 50 ms | 60 µs |
| The same, and a rule for every user that has all its flags on | 20,000 | 0.2 s | 60 µs |
| Random, with about 16 overlaps each | 121,000 | 0.9 s | 60 µs |
| 30 children, of which a random half are variables | 43,000 | 1 s | 1,000 µs |

`overlaps` falls back on the top two levels as `instances` does. So it's slowest when many patterns are alike there, and differ first where the query has a variable. The query's size matters too, and those in the table are small. A stored pattern's repeated variable has parts of the query compared, and that's done again for each pattern, so at worst the time is the query's size times the number of patterns. With 2,000 patterns `f(aN, ?x, ?x)`, the query `f(?z, A, B)` takes about 4 s to find nothing, if A and B are lists of 50,000 items that differ only at the end.

The report looks for the places that tell your patterns apart, so on rules like those with flags or identities above, its time grows in step with their number, whatever their children's order or the symbols around them. These kinds stay slow, and there may be others:
- **Many pairs overlap.** Each pair's overlap is written out, even if it's stored or another pair gives it. A million small ones take about 1 s.
- **Large patterns are instances of many others.** Those pairs aren't written out, but each is matched. A pattern for each length of list takes 0.5 s up to 1,000 and 3 s up to 2,000, and two or three times that if the lists nest to the left.
- **No one place tells many patterns apart,** as in the table's last row.
- **Patterns fail to overlap only because a variable would have to contain itself.** Those pairs may each be tried. 20,000 of `f(?x, aN, p(?x, ?x))` and `f(p(?y, aN), ?z, ?y)` take 10 s.
- **Many ambiguities match the beginnings of many patterns, and have no rare symbol.** Their rivals are then slow to find. The rule for every user takes about 30 s if each user is spelled in digits, as in `user(0, 4, 2, 1, 7)`.
- **An ambiguity has thousands of rivals,** which cost what they do in `most_specific`.

## What's proved
These hold for every index, whatever was stored and removed before.

- **`matches`** gives every stored pattern that the subject is an instance of, each once and with its outcome, and nothing else. **`instances`** does the same for the stored patterns that are instances of the query.
- **`most_specific`** gives exactly the matches that no other match is a strict instance of.
- **`best_match`** gives the pattern and outcome that `matches` has first, and none exactly when that's empty.
- **Bindings.** Each result of those four calls has a binding for every variable of the general side and no other, and `substitute` turns that side into the specific one with them. So a repeated variable matches only equal subtrees.
- **Order.** `matches`, `most_specific` and `instances` are in the orders described above, ties included. A strict instance always comes before its generalization. Matches go by priority and then by rank, unless that would break this rule. So while every priority is 0, they go by rank alone.
- **`set_priority` and `priority`** act on the one stored pattern that differs from theirs only in its variables' names, and return the priority that it had, or none if there's no such pattern. Setting changes nothing else, so every subject has the same matches and bindings. A new pattern has priority 0, and one that's stored again keeps its own.
- **`insert`, `remove` and `get`** act on the one stored pattern that differs from theirs only in its variables' names, and return what it had. Every other pattern keeps its names, its outcome, its priority and its place. `entries` lists them all in the order that they were stored, and `size` counts them.
- **`ambiguities`** lists nothing that's stored, under any names. Each one's rivals are exactly its most specific matches, in order and with their outcomes. That it lists the right overlaps and misses none is only tested, so an empty report isn't a proof that no subject is ambiguous.
- **Names.** Two patterns count as the same exactly when giving one's variables new names, no two alike, turns it into the other.
- **Symbols.** An index numbers its symbols, and a symbol has a number only while some stored pattern has it. That its memory is then used again is only tested.
- `is_equal_to` agrees with `==`.

Where the proofs stop:
- They cover calls that return. They don't rule out a panic or an endless loop, and say nothing of speed.
- They say nothing of what `overlap`, `overlaps` or `parse` gives.
- The code is generic, and they're checked with Text symbols and Int outcomes. A program that imports the package doesn't have to prove them again.

The claims are on the calls in patterntree.stet, and proved.stet has those about several calls. meaning.stet and contents.stet define their words, such as "instance".

## What's only tested
- **That calls return.** Indexes into the tree and the limits on sizes are checked at run time, and would panic. Every call is compared with trying each pattern in turn (tests/plain.tests), through random changes and priorities, on every small term, and on crowded indexes and wide terms. Other tests have terms 200,000 deep, and thousands of patterns that all match at once.
- **`overlap` and `overlaps`:** the overlap itself, its names and bindings, which patterns the query finds, their order, and the limits on size. They're compared with a plain version on every pair of small terms and through random changes, and checked against common instances directly.
- **Which ambiguities are listed,** that each comes once and in order, and that each has two rivals. The report is compared with trying every pair, with and without priorities. Other tests settle it until it's empty, and then look for a subject with two most specific matches.
- **That memory is used again,** for each part and for a whole index. Once its patterns are gone it holds nothing of them, and a steady turnover of patterns needs no more room.
- **Limits on work,** for a few kinds of index (tests/work.tests and tests/reports.tests): that other patterns don't slow a call down much, that the report doesn't try every pair however flags and identity rules are ordered and wrapped, that it doesn't unify every pattern with all its generalizations, and that one priority doesn't have thousands of matches compared unless they wait for it.
- **`parse` and printing.**

Otherwise, speed is only measured, by the programs in bench/.
