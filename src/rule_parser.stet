// Reads a file of rules. README.md describes the language.
import scan { Scanner }
import ./expressions
import ./facts { Kind }
import ./rules { Comparison, Conclusion, Condition, Pattern, Pick, Preference, Program, Rule, Slot }
import ./stages
import ./syntax { comma_list, eat_keyword, expect_keyword, token_start }

pub fn parse(text: Str) -> Program {
  var input = syntax.scanner(text)
  var kinds = Map.of_pairs([(copy rules.neighbor.name, copy rules.neighbor)])
  var all_rules = List<Rule>(), starts = Map<Text, Size>()
  while input.skip_to_token() is not none {
    if eat_keyword(edit input, "fact") {
      kind = parse_declaration(edit input, kinds)
      kinds[kind.name] = kind
    } else if eat_keyword(edit input, "rule") {
      start = token_start(edit input)
      rule = parse_rule(edit input, kinds)
      if starts.has(rule.name) {
        fail input.error_at(start, "there's already a rule named `{rule.name}`")
      }

      starts[rule.name] = start
      all_rules.push(rule)
    } else {
      fail input.error("expected `fact` or `rule`")
    }
  }

  plan = stages.plan(all_rules) catch e { fail input.error_at(starts[e.rule], e.message) }
  Program { kinds, lookups: rules.lookups_in(all_rules), rules: all_rules, stages: plan }
}

// Reads `route(via, hops) lasts 3`. The names in parentheses are only there for people to read.
fn parse_declaration(edit input: Scanner, kinds: Map<Text, Kind>) -> Kind {
  start = token_start(edit input)
  name = syntax.name(edit input, "a fact's name")
  if name == rules.neighbor.name { fail input.error_at(start, "`{name}` is built in") }
  if kinds.has(name) {
    fail input.error_at(start, "there's already a fact named `{name}`")
  }

  labels = syntax.optional_list(edit input, (edit rest) => {
    if syntax.word(edit rest).is_empty() {
      fail rest.error("expected a word that says what this value is")
    }
  })

  expect_keyword(edit input, "lasts")
  Kind { name, value_count: labels.size, lifetime: syntax.count_of_rounds(edit input) }
}

fn parse_rule(edit input: Scanner, kinds: Map<Text, Kind>) -> Rule {
  name = syntax.name(edit input, "a rule's name")
  period = if eat_keyword(edit input, "every") { syntax.count_of_rounds(edit input) } else { 1 }
  input.expect_token(":")

  var variables = List<Text>(), conditions = List<Condition>()
  if eat_keyword(edit input, "if") {
    conditions =
      comma_list(edit input, (edit rest) => parse_condition(edit rest, kinds, edit variables))
  }

  pick: Pick? = if eat_keyword(edit input, "pick") {
    parse_pick(edit input, variables)
  } else {
    none
  }

  Rule {
    name,
    period,
    conditions,
    pick,
    conclusion: parse_conclusion(edit input, kinds, variables),
  }
}

fn parse_condition(
  edit input: Scanner,
  kinds: Map<Text, Kind>,
  edit variables: List<Text>,
) -> Condition {
  if eat_keyword(edit input, "not") { return :lacks(parse_absent(edit input, kinds, variables)) }
  is_new = eat_keyword(edit input, "new")
  if is_new or is_at_fact(input) {
    return :holds(parse_pattern(edit input, kinds, edit variables, is_new))
  }

  left = expressions.parse(edit input, variables)
  for comparison in Comparison.all {
    if input.eat_token(comparison.symbol) {
      return :compare(left, comparison, expressions.parse(edit input, variables))
    }
  }

  fail input.error("expected one of = != < <= > >=")
}

// A name starts a fact, unless an operator follows it, as in `me != mill`.
fn is_at_fact(input: Scanner) -> Bool {
  var ahead = copy input
  if ahead.skip_to_token() is not some('a'..='z') { return false }
  _ = syntax.word(edit ahead)
  ahead.skip_to_token() is not some('=' | '!' | '<' | '>' | '+' | '-' | '*' | '/')
}

fn parse_pattern(
  edit input: Scanner,
  kinds: Map<Text, Kind>,
  edit variables: List<Text>,
  is_new: Bool,
) -> Pattern {
  (kind, slots) =
    syntax.fact(edit input, kinds, (edit rest) => parse_slot(edit rest, edit variables))
  Pattern(kind, slots, is_new)
}

// A fact that isn't there can't give a variable a value.
fn parse_absent(edit input: Scanner, kinds: Map<Text, Kind>, variables: [Text]) -> Pattern {
  (kind, slots) = syntax.fact(edit input, kinds, (edit rest) => {
    if eat_keyword(edit rest, "_") {
      Slot.anything
    } else {
      Slot.equal(expressions.parse(edit rest, variables))
    }
  })

  Pattern(kind, slots)
}

fn parse_slot(edit input: Scanner, edit variables: List<Text>) -> Slot {
  if eat_keyword(edit input, "_") { return :anything }

  var ahead = copy input
  if syntax.is_at_variable(edit ahead) {
    name = syntax.word(edit ahead)
    if not variables.has(name) and ahead.skip_to_token() is some(',' | ')') {
      input = ahead
      variables.push(name)
      return :bind(variables.size - 1)
    }
  }

  :equal(expressions.parse(edit input, variables))
}

// Reads `highest Signal, lowest Hops per Gateway`.
fn parse_pick(edit input: Scanner, variables: [Text]) -> Pick {
  preferences = comma_list(edit input, (edit rest) => {
    is_highest = eat_keyword(edit rest, "highest")
    if not is_highest and not eat_keyword(edit rest, "lowest") {
      fail rest.error("expected `lowest` or `highest`")
    }

    Preference { is_highest, key: expressions.parse(edit rest, variables, is_in_pick: true) }
  })

  if not eat_keyword(edit input, "per") { return Pick { preferences, per: [] } }
  Pick {
    preferences,
    per: comma_list(
      edit input,
      (edit rest) => expressions.parse(edit rest, variables, is_in_pick: true),
    ),
  }
}

fn parse_conclusion(edit input: Scanner, kinds: Map<Text, Kind>, variables: [Text]) -> Conclusion {
  is_sent = eat_keyword(edit input, "send")
  if not is_sent and not eat_keyword(edit input, "then") {
    fail input.error("expected `then` or `send`")
  }

  is_deferred = not is_sent and eat_keyword(edit input, "next")
  start = token_start(edit input)
  (kind, values) =
    syntax.fact(edit input, kinds, (edit rest) => expressions.parse(edit rest, variables))
  if kind == rules.neighbor {
    fail input.error_at(start, "only a script's `link` can make a neighbor")
  }

  if is_deferred { return Conclusion { kind, values, destination: :next_round } }
  if not is_sent { return Conclusion { kind, values, destination: :here } }

  expect_keyword(edit input, "to")
  Conclusion { kind, values, destination: :neighbor(expressions.parse(edit input, variables)) }
}
