# patterntree
An index of tree patterns, for simplifiers, dispatchers and other symbolic tools. You store patterns over your own symbols, each with an outcome, and add or remove them at any time. A query gives the patterns that match a term, or those that it generalizes, with bindings and most specific first. The patterns share a discrimination tree, so a query doesn't try each one.

Add it to a project with `stet add DIR local/patterntree`, where DIR is this folder.

```stet
import local/patterntree { Index, parse }

fn main() {
  var index = Index<Text, Text>.new()
  index.insert(parse("pair(?x, ?y)"), "any pair")
  index.insert(parse("pair(?x, ?x)"), "the same thing twice")

  subject = parse("pair(f(a), f(a))")
  for found in index.matches(subject) {
    Console.print("{found.outcome}, with x = {found.bindings["x"]}")
  }

  index.remove(parse("pair(?b, ?b)"))  // Variable names don't matter.
  query = parse("pair(?left, ?right)")
  for found in index.instances(query) { Console.print("{found.pattern} is still stored") }
}
```
```text
the same thing twice, with x = f(a)
any pair, with x = f(a)
pair(?x, ?y) is still stored
```
demo/main.stet is a simplifier over symbols of its own. Build it with `stet build demo/main.stet -o tmp/demo`.

## Terms
A `Term<S>` is `:symbol(s, children)` or `:variable(name)`. S can be any type that owns its data and can be a Map's key, such as Text, Int or a variant of yours. Two symbols match if they're equal and have the same number of children. `parse` reads a `Term<Text>` from notation like that above, and a term prints in the same way.

`term.substitute(bindings)` fills in its variables. No call here limits a term's depth, but the built-in `==` can run out of stack on a very deep one, so compare those with `a.is_equal_to(b)`.

## The index
| Call on an `Index<S, Outcome>` | What it does |
|-|-|
| `insert(pattern, outcome)` | Stores a pattern. If it was there already, under any variable names, this replaces its names and outcome, and returns the old outcome. |
| `remove(pattern)` | Removes a pattern, and returns its outcome. |
| `get(pattern)` | Looks up that very pattern, with no matching. |
| `entries()`, `size` | The patterns in the order that they were stored, and how many there are. |
| `matches(subject)` | Every pattern that matches the subject, ranked. |
| `most_specific(subject)` | The matches that no other match is a strict instance of. If there are several, your patterns are ambiguous there. |
| `best_match(subject)` | The first of `matches`, or none. |
| `instances(query)` | Every pattern that the query generalizes, ranked. The bindings are for the query's variables. |

Each result has the stored `pattern`, its `outcome`, and `bindings`, a Map from names to subtrees. Results borrow from the index and the query, so copy what you want to keep across a change.

- **Ranking.** The pattern with more symbols and repeats of variables comes first, which always puts a strict instance ahead of its generalization. Of two that tie, the one that was stored earlier comes first. Replacing a pattern keeps its place.
- **Matching goes one way.** Variables on the specific side are never bound, and never clash with the general side's names. There's no wildcard, so `?_` twice asks for two equal subtrees, like any other name.

## Speed
bench/main.stet times random patterns over 40 Text symbols. These are microseconds a call, on one machine.

| Patterns | Trying each in turn | `matches` | `best_match` | `instances` | `insert` | `remove` |
|-:|-:|-:|-:|-:|-:|-:|
| 1,000 | 5 | 1 | 0.6 | 1 | 1 | 1 |
| 10,000 | 80 | 3 | 2 | 7 | 1 | 1 |
| 100,000 | 1,400 | 6 | 2 | 120 | 1 | 2 |

`instances` has to walk every stored subtree that stands where the query has a new variable, so it's slowest when the query has variables early on.

## What's proved
- In the results of `matches`, `most_specific` and `instances`, a pattern never comes after one that it's a strict instance of. meaning.stet defines "instance" by substitution, apart from how the ranks are worked out.
- `best_match` returns something exactly when `matches` does, and none of those matches is a strict instance of what it returns.
- `is_equal_to`, which compares the subtrees of a repeated variable when matching a subject, agrees with `==`.

The code is generic, and the proofs are checked with Text symbols. They cover calls that return.

## What's only tested
Which patterns a query finds, their bindings, the order of ties, storing and removing, and that only variable names are ignored. All of that is compared with trying each pattern in turn (tests/plain.tests), through random changes and on every small term. Other tests cover `parse`, printing, terms 200,000 deep, and thousands of patterns that all match at once. Indexes into the tree are checked at run time.
