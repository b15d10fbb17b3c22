// What a file of rules says. A condition has no way to name a node, so it can only be about the
// facts of the node that runs it.
import ./expressions { Expression }
import ./facts { Kind, Round, Value }
import ./indexes { Lookup }

pub data Program {
  kinds: Map<Text, Kind>,
  rules: List<Rule>,
  stages: List<Stage>,
  lookups: List<Lookup>,  // Each node keeps an index for each of these.
}

// Rules that a node runs together. If they read their own conclusions, they're a loop, and
// `looping` names the kinds that they conclude. Otherwise it's empty.
pub data Stage { rules: List<Rule>, looping: Set<Text> }
  where looping.is_empty() or rules.all(rule => rule.can_loop_over(looping))

pub fn Stage.is_loop(self) -> Bool { not @looping.is_empty() }

// Each node holds one of these for each of its links, whether or not the link is working.
pub const neighbor = Kind { name: "neighbor", value_count: 1, lifetime: 1 }

pub type Period = Int where it >= 1

pub data Rule {
  name: Text,
  period: Period,
  conditions: List<Condition>,
  pick: Pick? = none,
  conclusion: Conclusion,
}

// Keeps only the best match in each group. Later preferences settle the ties of earlier ones.
pub data Pick { preferences: List<Preference>, per: List<Expression> }
pub data Preference { is_highest: Bool, key: Expression }

pub type Condition = holds(Pattern) | lacks(Pattern) | compare(Expression, Comparison, Expression)

pub data Pattern {
  kind: Kind,
  slots: List<Slot>,
  is_new: Bool = false,    // After `new`, no fact fits if it was held in the round before.
  known: List<Size> = [],  // The places whose values can be worked out before a fact is chosen.
}

pub fn Pattern.new(kind: Kind, take slots: List<Slot>, is_new: Bool = false) -> Pattern {
  var known = List<Size>(), bound_here = List<Size>()
  for at, slot in slots {
    if slot is :bind(variable) { bound_here.push(variable) }
    :equal(expected) = slot else continue
    if not bound_here.any(variable => expected.uses(variable)) {
      known.push(at)
    } else if expected is :arithmetic(_, _) {
      break  // This sum may stop the run, even on a fact that a later value would rule out.
    }
  }

  Pattern { kind, slots, is_new, known }
}

// The known places that come before any other.
pub fn Pattern.leading(self) -> [Size] {
  claim every at, place in result { place == at }

  var count = 0
  while @known.get(count) == count { count += 1 }
  @known[..count]
}

// Beliefs are sorted, so it takes no index to find them by their leading values.
pub fn Pattern.needs_index(self) -> Bool { @known.last() is some(last) and last >= @known.size }

// If a pattern gives no variable its value, every fact that fits leads to the same conclusions, and
// the first gives their routes. But a loop may yet add one that comes before it.
pub fn Pattern.needs_only_first_fit(self, looping: Set<Text>) -> Bool {
  not @slots.any(slot => slot is :bind(_)) and not looping.has(@kind.name)
}

pub fn lookups_in(all: [Rule]) -> List<Lookup> {
  var lookups = Set<Lookup>()
  for rule in all {
    for condition in rule.conditions {
      (:holds(pattern) | :lacks(pattern)) = condition else continue
      if pattern.needs_index() {
        _ = lookups.add(Lookup { kind: pattern.kind, places: pattern.known })
      }
    }
  }

  lookups.keys()
}

pub type Slot =
  | anything
  | bind(Size)  // The first use of a variable, which gives it its value.
  | equal(Expression)

// A symbol comes before any shorter one that it starts with, since they're tried in order.
pub table Comparison | symbol: Str {
  at_most            | "<="
  at_least           | ">="
  less               | "<"
  greater            | ">"
  different          | "!="
  same               | "="
}

pub data Conclusion { kind: Kind, values: List<Expression>, destination: Destination }

pub type Destination = here | next_round | neighbor(Expression)

pub fn Comparison.is_true_of(self, left: Value, right: Value) -> Bool {
  match self {
    :at_most => left <= right
    :at_least => left >= right
    :less => left < right
    :greater => left > right
    :different => left != right
    :same => left == right
  }
}

// A rule runs in round 1, and then once in each period.
pub fn Rule.is_due(self, round: Round) -> Bool { (round - 1) % @period == 0 }

// Says whether one of its premises is of a kind with one of these names.
pub fn Rule.matches_any(self, looping: Set<Text>) -> Bool {
  @conditions.any(each => each is :holds(pattern) and looping.has(pattern.kind.name))
}

// Says that it concludes one of these kinds, and that more facts of them never undo a conclusion.
pub fn Rule.can_loop_over(self, looping: Set<Text>) -> Bool {
  looping.has(@conclusion.kind.name)
    and (@pick is none or not @matches_any(looping))
    and not @conditions.any(each => each is :lacks(pattern) and looping.has(pattern.kind.name))
}

// Returns the pattern of a condition that's met by a fact being there.
pub fn Condition.premise(self) -> Pattern? {
  match self {
    :holds(pattern) => pattern
    :lacks(_) | :compare(_, _, _) => none
  }
}
