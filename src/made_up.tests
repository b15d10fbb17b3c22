// Makes up protocols that use all of the rule language. It has none of the program's code, so that
// a model can be written on top of it.
import random { Rng }

// Each slot and variable is for one sort of value, so that no arithmetic is done on a name.
pub type Sort = number | name

pub table Kind | label: Str | lifetime: Int {
  alarm        | "alarm"    | 2
  calm         | "calm"     | 1
  cost         | "cost"     | 3
  level        | "level"    | 1
  neighbor     | "neighbor" | 1
  offer        | "offer"    | 2
}

fn Kind.sorts(self) -> List<Sort> {
  match self {
    :alarm | :calm => []
    :cost | :level => [:number]
    :neighbor => [:name]
    :offer => [:name, :number]
  }
}

pub const declared: List<Kind> = [:alarm, :calm, :cost, :level, :offer]

pub table Variable | text: Str | sort: Sort {
  m                | "M"       | :name
  n                | "N"       | :name
  x                | "X"       | :number
  y                | "Y"       | :number
}

// A number has no name, so it sorts first.
pub data Value { name: Text = "", number: Int = 0 }

Value is Ordered

pub fn Value.written(self) -> Text {
  if @name.is_empty() { "{@number}" } else { @name }
}

pub type Term = anything | constant(Value) | variable(Variable) | one_more(Variable) | me | now

fn Term.written(self) -> Text {
  match self {
    :anything => "_"
    :constant(value) => value.written()
    :variable(variable) => variable.text
    :one_more(variable) => "{variable.text} + 1"
    :me => "me"
    :now => "now"
  }
}

pub data Pattern { kind: Kind, terms: List<Term> }

fn Pattern.written(self) -> Text { written_fact(@kind, @terms.map(term => term.written())) }

pub fn written_fact(kind: Kind, values: [Text]) -> Text {
  if values.is_empty() { kind.label } else { "{kind.label}({values.join(", ")})" }
}

pub type Condition = holds(Pattern) | is_new(Pattern) | lacks(Pattern) | compare(Term, Text, Term)
pub data Preference { is_highest: Bool, term: Term }
pub type Ending = here | next_round | send(Term)

pub data Rule {
  name: Text,
  period: Int,
  conditions: List<Condition>,
  preferences: List<Preference>,  // It has no `pick` if this is empty.
  per: List<Term>,
  conclusion: Pattern,
  ending: Ending,
}

fn Rule.written(self) -> Text {
  conditions = @conditions.map(condition => match condition {
    :holds(pattern) => pattern.written()
    :is_new(pattern) => "new {pattern.written()}"
    :lacks(pattern) => "not {pattern.written()}"
    :compare(left, symbol, right) => "{left.written()} {symbol} {right.written()}"
  })

  preferences = @preferences.map(
    each => "{if each.is_highest { "highest" } else { "lowest" }} {each.term.written()}"
  )

  var text = "rule {@name} every {@period}:"
  if not conditions.is_empty() { text += " if {conditions.join(", ")}" }
  if not preferences.is_empty() { text += " pick {preferences.join(", ")}" }
  if not @per.is_empty() { text += " per {@per.map(term => term.written()).join(", ")}" }
  match @ending {
    :here => "{text} then {@conclusion.written()}\n"
    :next_round => "{text} then next {@conclusion.written()}\n"
    :send(to) => "{text} send {@conclusion.written()} to {to.written()}\n"
  }
}

pub fn rules_text(rules: [Rule]) -> Text {
  var text = ""
  for kind in declared {
    text += "fact {written_fact(kind, kind.sorts().map(sort => copy sort.name))} lasts {kind.lifetime}\n"
  }

  text + rules.map(rule => rule.written()).join("")
}

pub fn one_of<T: Copy>(edit rng: Rng, choices: [T]) -> T { choices[rng.below(choices.size)] }

pub const places: List<Text> = ["a", "b", "c", "d"]

fn draw_value(edit rng: Rng, sort: Sort) -> Value {
  if sort == :name {
    Value { name: one_of(edit rng, places) }
  } else {
    Value { number: rng.below(3) }
  }
}

pub fn draw_values(edit rng: Rng, kind: Kind) -> List<Value> {
  kind.sorts().map(sort => draw_value(edit rng, sort))
}

// Returns a term whose value is known, once these variables have been matched.
fn draw_term(edit rng: Rng, sort: Sort, matched: [Variable]) -> Term {
  if rng.choice(matched.filter(each => each.sort == sort)) is some(variable) and rng.chance(0.8) {
    return if sort == :number and rng.chance(0.3) {
      :one_more(variable)
    } else {
      :variable(variable)
    }
  }

  if rng.chance(0.7) { return :constant(draw_value(edit rng, sort)) }
  if sort == :name { :me } else { :now }
}

fn draw_any_term(edit rng: Rng, matched: [Variable]) -> Term {
  draw_term(edit rng, one_of(edit rng, Sort.all), matched)
}

fn draw_premise(edit rng: Rng, kind: Kind, edit matched: List<Variable>) -> Pattern {
  terms = kind.sorts().map(sort => {
    if rng.chance(0.15) { return Term.anything }
    if rng.chance(0.2) { return draw_term(edit rng, sort, matched) }
    variable = one_of(edit rng, Variable.all.filter(each => each.sort == sort))
    _ = matched.push_unique(variable)
    Term.variable(variable)
  })

  Pattern { kind, terms }
}

fn draw_condition(edit rng: Rng, edit matched: List<Variable>) -> Condition {
  kind = one_of(edit rng, Kind.all)
  match rng.below(if matched.is_empty() { 7 } else { 9 }) {
    0..=4 => :holds(draw_premise(edit rng, kind, edit matched))
    5 => :is_new(draw_premise(edit rng, kind, edit matched))
    6 => :lacks(Pattern {
      kind,
      terms: kind.sorts().map(sort => if rng.chance(0.4) {
        Term.anything
      } else {
        draw_term(edit rng, sort, matched)
      }),
    })
    else => :compare(
      :variable(one_of(edit rng, matched)),
      one_of(edit rng, ["<", "<=", "=", "!=", ">=", ">"]),
      draw_any_term(edit rng, matched),
    )
  }
}

pub fn draw_rule(edit rng: Rng, name: Str) -> Rule {
  var matched = List<Variable>()
  var conditions = List.filled_by(
    one_of(edit rng, [0, 1, 1, 1, 2, 2, 2, 3]),
    _ => draw_condition(edit rng, edit matched),
  )

  ending: Ending = match rng.below(8) {
    0..=3 => :here
    4 => :next_round
    5 => :send(draw_any_term(edit rng, matched))
    else => {
      conditions.push(:holds(Pattern { kind: :neighbor, terms: [:variable(:n)] }))
      _ = matched.push_unique(:n)
      :send(:variable(:n))
    }
  }

  var preferences = List<Preference>(), per = List<Term>()
  if not matched.is_empty() and rng.chance(0.35) {
    preferences = List.filled_by(1 + rng.below(2), _ => {
      Preference { is_highest: rng.chance(0.5), term: draw_any_term(edit rng, matched) }
    })

    per = List.filled_by(rng.below(3), _ => draw_any_term(edit rng, matched))
  }

  kind = one_of(edit rng, declared)
  terms = kind.sorts().map(sort => draw_term(edit rng, sort, matched))
  period = one_of(edit rng, [1, 1, 1, 2, 3])
  Rule { name, period, conditions, preferences, per, conclusion: Pattern { kind, terms }, ending }
}
