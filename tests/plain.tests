// A slow and obvious index, written from SPEC.md and the tickets. It uses none of the package's
// functions.

import patterntree { Term }

pub type Tree = Term<Int>
pub type Substitution = Map<Text, Tree>
pub data Rule { pattern: Tree, outcome: Int }
pub data Answer { rule: Rule, bindings: Substitution }

// The rules are in the order that they were stored, and each has its priority at the same place.
pub data PlainIndex { rules: List<Rule> = [], priorities: List<Int> = [] }

// Returns the bindings that turn the general term into the specific one, if there are any.
pub fn match_terms(general: Tree, specific: Tree) -> Substitution? {
  var bindings = Substitution()
  if extend(edit bindings, general, specific) { bindings } else { none }
}

fn extend(edit bindings: Substitution, general: Tree, specific: Tree) -> Bool {
  match general {
    :variable(name) => bindings.get_or_insert(name, specific) == specific
    :symbol(symbol, children) => {
      :symbol(other_symbol, others) = specific else return false
      if symbol != other_symbol or children.size != others.size { return false }
      for at, child in children {
        if not extend(edit bindings, child, others[at]) { return false }
      }

      true
    }
  }
}

pub fn is_instance(specific: Tree, general: Tree) -> Bool {
  match_terms(general, specific) is not none
}

pub fn is_strict_instance(specific: Tree, general: Tree) -> Bool {
  is_instance(specific, general) and not is_instance(general, specific)
}

pub data PlainOverlap { term: Tree, left: Substitution, right: Substitution }

// Solves one equation at a time, and fills in each variable everywhere as soon as it's known.
pub fn plain_overlap(left: Tree, right: Tree) -> PlainOverlap? {
  var term = renamed(left, name => "left {name}")
  var equations: List<(Tree, Tree)> = [(term, renamed(right, name => "right {name}"))]
  while equations.pop() is some((a, b)) {
    if a == b { continue }

    if a is :variable(name) {
      if names_in(b).has(name) { return none }
      term = filled(term, name, b)
      equations = equations.map(pair => (filled(pair.0, name, b), filled(pair.1, name, b)))
    } else if b is :variable(_) {
      equations.push((b, a))
    } else if a is :symbol(symbol, children) and b is :symbol(other_symbol, others) {
      if symbol != other_symbol or children.size != others.size { return none }
      for at, child in children { equations.push((child, others[at])) }
    }
  }

  order = Set.of(names_in(term)).keys()
  numbered = renamed(term, name => "{1 + (order.find(name) else panic("it's listed"))}")
  PlainOverlap {
    term: numbered,
    left: match_terms(left, numbered) else panic("it's an instance of the left side"),
    right: match_terms(right, numbered) else panic("it's an instance of the right side"),
  }
}

fn renamed(term: Tree, new_name: fn(Text) -> Text) -> Tree {
  match term {
    :variable(name) => :variable(new_name(name))
    :symbol(symbol, children) => :symbol(symbol, children.map(child => renamed(child, new_name)))
  }
}

fn filled(term: Tree, name: Text, value: Tree) -> Tree {
  :symbol(symbol, children) = term else return if term == :variable(name) { value } else { term }
  :symbol(symbol, children.map(child => filled(child, name, value)))
}

// Two patterns differ only in their variables' names if each is an instance of the other.
pub fn PlainIndex.find(self, pattern: Tree) -> Int? {
  @rules.find_where(
    rule => is_instance(rule.pattern, pattern) and is_instance(pattern, rule.pattern)
  )
}

pub fn PlainIndex.insert(edit self, pattern: Tree, outcome: Int) -> Int? {
  at = @find(pattern) else {
    @rules.push(Rule { pattern, outcome })
    @priorities.push(0)
    return none
  }

  replace(edit @rules[at], Rule { pattern, outcome }).outcome
}

pub fn PlainIndex.remove(edit self, pattern: Tree) -> Int? {
  at = try @find(pattern)
  _ = @priorities.remove(at)
  @rules.remove(at).outcome
}

pub fn PlainIndex.priority(self, pattern: Tree) -> Int? { @priorities[try @find(pattern)] }

pub fn PlainIndex.set_priority(edit self, pattern: Tree, priority: Int) -> Int? {
  at = try @find(pattern)
  replace(edit @priorities[at], priority)
}

// A higher priority comes first, and equal ones go by rank.
pub fn PlainIndex.by_priority(self, subject: Tree) -> List<Answer> {
  all = ranked(@rules.filter_map(rule => Answer {
    rule,
    bindings: try match_terms(rule.pattern, subject),
  }))

  // Sorting goes upward, and ties have to stay in order.
  all.reversed()
    .sorted_by(answer => @priority(answer.rule.pattern) else panic("it's stored"))
    .reversed()
}

// Takes the first that has no strict instance among those that are left, again and again.
pub fn PlainIndex.matches(self, subject: Tree) -> List<Answer> {
  var left = @by_priority(subject), listed = List<Answer>()
  while left.find_where(
    answer => not left.any(other => is_strict_instance(other.rule.pattern, answer.rule.pattern))
  ) is some(at) {
    listed.push(left.remove(at))
  }

  listed
}

pub fn PlainIndex.most_specific(self, subject: Tree) -> List<Answer> {
  all = @by_priority(subject)
  all.filter(
    answer => not all.any(other => is_strict_instance(other.rule.pattern, answer.rule.pattern))
  )
}

pub fn PlainIndex.instances(self, query: Tree) -> List<Answer> {
  ranked(@rules.filter_map(rule => Answer { rule, bindings: try match_terms(query, rule.pattern) }))
}

pub fn PlainIndex.overlaps(self, query: Tree) -> List<(Rule, PlainOverlap)> {
  all = @rules.filter_map(rule => (rule, try plain_overlap(query, rule.pattern)))
  all.sorted_by(((rule, _)) => rank_of(rule.pattern))
}

// Gives each ambiguity with its rivals.
pub fn PlainIndex.ambiguities(self) -> List<(Tree, List<Rule>)> {
  var found = List<Tree>()
  for at, newer in @rules {
    for older in @rules[..at] {
      overlap = plain_overlap(older.pattern, newer.pattern) else continue
      if @find(overlap.term) is none { found.push_unique(overlap.term) }
    }
  }

  found.sorted_by(rank_of).map(term => (term, @most_specific(term).map(answer => answer.rule)))
}

// The sort is stable, so ties stay in the order that they were stored.
fn ranked(answers: [Answer]) -> List<Answer> {
  answers.sorted_by(answer => rank_of(answer.rule.pattern))
}

fn rank_of(pattern: Tree) -> Int { Set.of(names_in(pattern)).size - size_of(pattern) }

fn names_in(term: Tree) -> List<Text> {
  match term {
    :variable(name) => [name]
    :symbol(_, children) => children.flat_map(names_in)
  }
}

fn size_of(term: Tree) -> Int {
  match term {
    :variable(_) => 1
    :symbol(_, children) => 1 + children.sum(size_of)
  }
}
