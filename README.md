# patterntree
This package finds which of your patterns match a tree. It's for simplifiers, message dispatchers and other symbolic tools that hold thousands of rules. You store patterns over your own symbols, each with an outcome, and add or remove them at any time. A query gives the patterns that match, most specific first, without trying each one.

## Getting started
In your project, run `stet add DIR local/patterntree`, where DIR is this folder. Save this as main.stet, and run it with `stet run main.stet`.

```stet
import local/patterntree { Index, parse }

fn main() {
  var index = Index<Text, Text>.new()
  index.insert(parse("pair(?x, ?y)"), "any pair")
  index.insert(parse("pair(?x, ?x)"), "the same thing twice")

  subject = parse("pair(f(a), f(a))")
  for found in index.matches(subject) {
    Console.print("{found.outcome}, with x = {found.bindings["x"]}")
  }
}
```
```text
the same thing twice, with x = f(a)
any pair, with x = f(a)
```

A *term* is a tree of symbols and variables, such as `?x`. A *pattern* is a term that you store, and a *subject* is one that you ask about. A pattern *matches* a subject if filling in its variables gives that subject, and the *bindings* say what each was filled with. We then say that the subject is an *instance* of the pattern, and that the pattern *generalizes* it. Patterns can be instances too. `pair(?x, ?x)` is a *strict* instance of `pair(?x, ?y)`, since the reverse doesn't hold.

It's proved that a query for matches or instances gives exactly the right patterns, bindings and order, whatever you stored and removed before. Overlaps, parsing, speed and that a call returns at all are only tested, and so is which ambiguities are reported. [What's proved](#whats-proved) has the details.

That's enough to begin, and the rest of this page is for reference. demo/main.stet is a whole simplifier, which you can build in this folder with `stet build demo/main.stet -o tmp/demo`.

## Terms
A `Term<S>` is `:symbol(s, children)` or `:variable(name)`. S can be any type that owns its data and can be a Map's key, such as Text, Int or a variant of yours. Two symbols match if they're equal and have the same number of children. `term.substitute(bindings)` fills in a term's variables.

`parse` reads a `Term<Text>` from notation like that above, and a term prints in the same way. Printing doesn't quote, so a symbol such as `a, b` or `?x` reads back as something else.

## The index
| Call on an `Index<S, Outcome>` | What it does |
|-|-|
| `insert(pattern, outcome)` | Stores a pattern. If it was there already, this replaces its variable names and outcome, and returns the old outcome. |
| `remove(pattern)` | Removes a pattern, and returns its outcome. |
| `get(pattern)` | Looks up that very pattern, with no matching. |
| `set_priority(pattern, priority)` | Sets a pattern's priority and returns the old one, or none if the pattern isn't stored. |
| `priority(pattern)` | Gives a pattern's priority, or none if it isn't stored. |
| `entries()`, `size` | Give the patterns in the order that they were stored, and how many there are. |
| `matches(subject)` | Gives every pattern that matches the subject, by priority and then ranked. |
| `most_specific(subject)` | Gives the matches that no other match is a strict instance of, in the same order. If there are several, your patterns are ambiguous there. |
| `best_match(subject)` | Gives the first of `matches`, or none. |
| `instances(query)` | Gives every pattern that's an instance of the query, ranked. The bindings are for the query's variables. |
| `overlaps(query)` | Gives every pattern that overlaps the query, ranked. |
| `ambiguities()` | Reports every overlap of two stored patterns that isn't stored itself. |

Each match or instance has the stored `pattern`, its `outcome`, and `bindings`, a Map from names to subtrees. Results borrow from the index and the query, so copy what you want to keep across a change.

- **Variable names don't matter.** Every call takes `pair(?b, ?b)` to be the same pattern as `pair(?x, ?x)`.
- **The pattern with more symbols and repeats of variables ranks first,** which always puts a strict instance ahead of its generalization. Of two that tie, the one that was stored earlier comes first. Replacing a pattern keeps its place.
- **Matching goes one way,** except in overlaps. The instance's variables are never bound, and never clash with the other side's names.
- **There's no wildcard.** `?_` twice asks for two equal subtrees, like any other name.

## Priorities
A priority is any Int, and starts at 0. Storing a pattern again keeps it, and removing the pattern forgets it. Among a subject's matches, a higher priority comes first, and equal ones go by rank.

For example, `msg(?from, shutdown)` and `msg(user(7), ?body)` both match `msg(user(7), shutdown)`. The second has more symbols, so it's the best match until you give the first a priority of 1.

- **A strict instance still comes first,** whatever the priorities. A pattern waits until its strict instances among the matches are listed, and each place goes to the first match that isn't waiting. So the best match is always the first of the most specific ones.
- **An instance doesn't gain its generalization's priority.** If you add `msg(user(?n), shutdown)` above, it's at 0 and `msg(?from, shutdown)` waits for it. So `msg(user(7), ?body)` wins again, until you give the new pattern a priority too.
- **Only the order changes,** in `matches`, `best_match`, `most_specific` and an ambiguity's rivals. `instances`, `overlaps`, `entries` and the list of ambiguities take no notice of priorities.

## Overlaps
The *overlap* of two terms is their most general common instance. So `f(a, ?x)` and `f(?x, b)` overlap in `f(a, b)`, where the left x is `b` and the right x is `a`. The two sides' variables are separate, even where their names are alike, and no variable can stand for a larger term that contains it.

`overlap(left, right)` gives an `Overlap` without an index, or none if the terms have no common instance. Its `term` has the variables `?1`, `?2` and so on, in order of first appearance. `left_bindings()` and `right_bindings()` each make a Map with every variable of that side, which `substitute` takes.

Each result of `index.overlaps(query)` has the stored `pattern`, its `outcome` and the `overlap`, with `query_bindings()` and `pattern_bindings()`.

## Ambiguities
An *ambiguity* is an overlap of two stored patterns that isn't stored itself, under any names. `ambiguities()` gives the *report*, which lists each one once. If there are none, no subject has more than one most specific match.

```stet
import local/patterntree { Index, parse }

fn main() {
  var rules = Index<Text, Text>.new()
  rules.insert(parse("div(?x, ?x)"), "1")
  rules.insert(parse("div(0, ?x)"), "0")
  for ambiguity in rules.ambiguities() {
    Console.print("{ambiguity.overlap} is ambiguous:")
    for rival in ambiguity.rivals { Console.print("  {rival.pattern} gives {rival.outcome}") }
  }
}
```
```text
div(0, 0) is ambiguous:
  div(?x, ?x) gives 1
  div(0, ?x) gives 0
```
- **The `rivals` are the overlap's most specific matches,** in their usual order. There are always at least two.
- **Ambiguities are ranked as patterns are,** by symbols and repeats. Of two that tie, the one that an earlier pair gives comes first. Pairs go by their newer pattern's place in the stored order, and then by their older one's.
- **Storing an overlap settles it,** though that may raise others. Outcomes play no part.

## Limits
Small terms can have a huge overlap, so `overlap`, `overlaps` and `ambiguities` promptly fail with `OverlapTooLarge` in two cases. Catch it with `catch OverlapTooLarge(failure) { … }`. Its `left` and `right` are the two terms, with the query or the older pattern on the left.

- **One overlap is too large by itself** if it would have more than a million nodes, and also more than its two terms have together. This case takes precedence, so a call measures every pair before it fails in the other way, though it writes none out.
- **One call's swollen overlaps are too large together** if they would have more than five million nodes. An overlap is *swollen* if it has more than ten times the nodes of its two terms together. The failure has the two terms of any one of them.

In the report each pair counts toward both limits, even if its overlap is stored or another pair gives it too. Overlaps that aren't swollen have no limit together, and terms that don't overlap never cause either failure.

No call limits a term's depth. But the built-in `==` can run out of stack on a very deep term, so compare those with `a.is_equal_to(b)`.

An index holds about two billion patterns or symbols. A pattern can have about that many nodes, and all of them together can have several billion. It panics beyond that.

## Speed
With 100,000 random patterns, a query for matches or instances takes a few microseconds, and adding or removing a pattern takes less than one. Trying each pattern in turn takes over a millisecond. An index of 20,000 patterns with Text symbols takes about 27 MB. Priorities cost next to nothing while a subject's matches all have the same one.

With 20,000 patterns that each overlap a few others, `overlaps` takes up to a millisecond, and the report takes up to a second. On rules with optional flags and a user, or left and right identity rules, the report's time grows in step with their number, whatever their children's order or the symbols around them.

The programs in bench/ measure these. All the times are from one shared machine, where they vary by up to half.

### What stays slow
Other kinds of input may be slow too. In the examples, `aN` stands for a different constant in each pattern.

| Call | It's slow when | For example |
|-|-|-|
| `matches` | Thousands of patterns match, and their priorities differ. That's quadratic at worst. | 65,535 matches take up to 19 s, against 70 ms without priorities. |
| `most_specific` | Thousands of its results share thousands of generalizations. | With 3,400 and 8,200 it takes 0.8 s. |
| `best_match` | The match with the highest priority has to wait. | It then does the work of `most_specific`. |
| `instances` | Many patterns are alike in their top two levels, and differ only further down or in which variables they repeat. | The query `f(?x, g(h(i(c7))))` checks each pattern that begins with `f` and has `g(h(…))` there. |
| `overlaps` | Many patterns are alike in their top two levels, and differ first where the query has a variable. | A query among 20,000 such as `f(g(h(aN, ?x, cN)))` takes 0.6 ms. |
| `overlaps` | The query is large, and patterns repeat a variable. At worst it takes the query's size times their number. | With 2,000 of `f(aN, ?x, ?x)`, the query `f(?z, A, B)` takes 4 s, if A and B are lists of 50,000 items that differ only at the end. |
| `ambiguities` | Many pairs overlap, even if their overlaps are stored or alike. | A million small ones take about 1 s. |
| `ambiguities` | Large patterns are instances of many others. | A pattern for each length of list up to 2,000 takes 3 s, or two or three times that if the lists nest to the left. |
| `ambiguities` | No one place tells many patterns apart. | 20,000 patterns take 1 s if a random half of their 30 children are variables. |
| `ambiguities` | Patterns fail to overlap only because a variable would have to contain itself. | 20,000 of `f(?x, aN, p(?x, ?x))` and `f(p(?y, aN), ?z, ?y)` take 10 s. |
| `ambiguities` | Many ambiguities match the beginnings of many patterns, and have no rare symbol. | 20,000 users' rules with flags, and one for every user, take 30 s if users are spelled in digits, as in `user(0, 4, 2, 1, 7)`. |
| `ambiguities` | An ambiguity has thousands of rivals. | They cost what they do in `most_specific`. |

## What's proved
These hold for every index, whatever was stored and removed before.

- **`matches`** gives every stored pattern that the subject is an instance of, each once and with its outcome, and nothing else. **`instances`** does the same for the stored patterns that are instances of the query.
- **`most_specific`** gives exactly the matches that no other match is a strict instance of.
- **`best_match`** gives the pattern and outcome that `matches` has first, and none exactly when that's empty.
- **Bindings.** Each result of those four calls has a binding for every variable of the general side and no other, and `substitute` turns that side into the instance with them. So a repeated variable matches only equal subtrees.
- **Order.** `matches`, `most_specific` and `instances` are in the orders described above, ties included. A strict instance always comes before its generalization. While every priority is 0, matches go by rank alone.
- **`insert`, `remove` and `get`** act on the one stored pattern that differs from theirs only in its variables' names, and return what it had. Every other pattern keeps its names, its outcome, its priority and its place. `entries` lists them all in the order that they were stored, and `size` counts them.
- **`set_priority` and `priority`** act on that same pattern, and return the priority that it had, or none if there's no such pattern. Setting changes nothing else, so every subject has the same matches and bindings. A new pattern has priority 0, and one that's stored again keeps its own.
- **`ambiguities`** lists nothing that's stored, under any names. Each one's rivals are exactly its most specific matches, in order and with their outcomes. That it lists the right overlaps and misses none is only tested, so an empty report isn't a proof that no subject is ambiguous.
- **Names.** Two patterns count as the same exactly when giving one's variables new names, no two alike, turns it into the other (`renaming_changes_just_names`). An index then has the same outcome and priority for both (`renaming_has_the_same_rule`).
- **Symbols.** An index numbers its symbols, and a symbol has a number only while some stored pattern has it (`each_code_is_needed`).
- **`is_equal_to`** agrees with `==`.

The proofs cover calls that return, so they don't rule out a panic or an endless loop. The code is generic, and each claim is checked with Int outcomes and with Text or Int symbols. A program that imports the package doesn't have to prove them again.

The claims about one call are on that call, in patterntree.stet and terms.stet. The other laws are in proved.stet and laws.stet. meaning.stet and contents.stet define their words, and proofs/ has only the steps toward them.

## What's only tested
- **Calls return.** Indexes into the tree and the limits on sizes are checked at run time, and would panic. Every call is compared with trying each pattern in turn (tests/plain.tests), through random changes and priorities, on every small term, and on crowded indexes and wide terms. Other tests have terms 200,000 deep, and thousands of patterns that all match at once.
- **`overlap` and `overlaps` give the right results,** with their names, bindings, order and limits on size. They're compared with a plain version, and checked against common instances directly.
- **The report lists the right ambiguities,** each once, in order and with at least two rivals. It's compared with trying every pair. Other tests settle it until it's empty, and then look for a subject with two most specific matches.
- **Memory is used again.** Once an index's patterns are gone it holds nothing of them, and a steady turnover of patterns needs no more room.
- **Calls stay within limits on their work,** for a few kinds of index (tests/work.tests and tests/reports.tests). Otherwise, speed is only measured.
- **`parse` and printing** follow the notation above.
