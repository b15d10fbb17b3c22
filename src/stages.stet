// Puts a node's own reasoning in order, so that the order of the rules in the file doesn't decide
// what it believes, and so that each round comes to an end.
import graph
import ./rules { Rule, Stage }

// A rule that depends on its own conclusion within a round, in a way that can't be allowed.
pub data Circular { rule: Text, message: Text }

// Returns the rules that conclude within the round. Each stage only reads its own conclusions and
// those of earlier stages.
pub fn plan(all_rules: [Rule]) -> List<Stage> {
  local = all_rules.filter(rule => rule.conclusion.destination is :here)
  by_kind = local.group_by(rule => copy rule.conclusion.kind.name)
  var reads = List<(Text, Text)>()
  for rule in local {
    for kind in kinds_read(rule) {
      if by_kind.has(kind) { reads.push((rule.conclusion.kind.name, kind)) }
    }
  }

  graph.strongly_connected_components(by_kind.keys(), reads).map(kinds => {
    stage(kinds.flat_map(kind => copy by_kind[kind]), Set.of(kinds))
  })
}

fn kinds_read(rule: Rule) -> List<Text> {
  rule.conditions.filter_map(condition => match condition {
    :holds(pattern) | :lacks(pattern) => some(copy pattern.kind.name)
    :compare(_, _, _) => none
  })
}

fn stage(take members: List<Rule>, kinds: Set<Text>) -> Stage {
  var is_loop = false
  for rule in members {
    own = kinds_read(rule).first_where(kind => kinds.has(kind)) else continue
    is_loop = true
    for condition in rule.conditions {
      if condition is :lacks(pattern) and kinds.has(pattern.kind.name) {
        fail circular(rule, "tests `not {pattern.kind.name}`", "it could undo its own reason")
      }
    }

    if rule.pick is not none {
      fail circular(rule, "picks from `{own}`", "it could undo its own choice")
    }

    if rule.conclusion.values.any(value => value is :arithmetic(_, _)) {
      fail circular(rule, "does arithmetic on `{own}`", "it could count for ever")
    }
  }

  Stage { rules: members, looping: if is_loop { kinds } else { Set() } }
}

fn circular(rule: Rule, action: Str, harm: Str) -> Circular {
  message = "rule `{rule.name}` {action}, which depends on this rule in the same round, so {harm}. `then next` would break the loop"
  Circular { rule: rule.name, message }
}
