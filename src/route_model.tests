// Makes up rules of every shape, and checks the routes that are printed for their conclusions.
import ./helpers { output }

// A made-up rule has just one match, at the mill, in which each variable has this value.
table Variable | text: Str | value: Str {
  n            | "N"       | "barn"
  x            | "X"       | "1"
  y            | "Y"       | "2"
}

// N is a name, so it can't be in a sum.
type Term = alone(Variable) | x_in_a_sum | y_in_a_sum | constant
type Terms = List<Term> where it.size <= 3

fn Term.variable(self) -> Variable? {
  match self {
    :alone(variable) => variable
    :x_in_a_sum => :x
    :y_in_a_sum => :y
    :constant => none
  }
}

fn Term.value(self) -> Text { @variable()?.value else "0" }

// A variable that no fact has matched yet is written as its value.
fn Term.written(self, matched: Set<Variable>) -> Text {
  if @variable() is not some(variable) or not matched.has(variable) { return @value() }
  if self is :alone(_) { variable.text } else { "{variable.text} + 0" }
}

type Hops = Int where 0 <= it <= 3
type Draft = fact(Terms, Hops) | new_fact(Terms, Hops) | neighbor | absent
type Drafts = List<Draft> where it.size <= 5
type Destination = here | next_round | barn

// A fact that the rule matches. `senders` are the nodes that it came through to reach the mill.
type Premise { kind: Text, terms: List<Term>, senders: List<Text> }

fn Premise.fact(self) -> Text { fact(@kind, @terms.map(term => term.value())) }

fn fact(kind: Str, values: [Text]) -> Text {
  if values.is_empty() { kind } else { "{kind}({values.join(", ")})" }
}

fn Premise.gives(self, concluded: [Term]) -> Int {
  Variable.all.count(variable => {
    @terms.has(:alone(variable)) and concluded.any(term => term.variable() == variable)
  })
}

// The rule that README.md gives, as a series of eliminations.
fn followed(premises: [Premise], concluded: [Term]) -> Premise? {
  var left = highest(premises, each => if each.kind == "neighbor" { 0 } else { 1 })
  travelled = left.filter(each => each.gives(concluded) >= 1 and each.senders.size >= 1)
  if not travelled.is_empty() { left = travelled }
  left = highest(left, each => each.gives(concluded))
  if left.all(each => each.gives(concluded) >= 1) {
    left = highest(left, each => each.senders.size)
  }

  left.first()
}

fn highest(premises: [Premise], score: fn(Premise) -> Int) -> List<Premise> {
  premises.filter(each => premises.all(rival => score(rival) <= score(each)))
}

// The parts of the two files.
type Setup {
  rules: Text = "fact absent lasts 1\n",
  script: Text = "link mill barn\n",
  gifts: List<Text> = ["", "", "", ""],  // What the script gives before each of four rounds.
  conditions: List<Text> = ["me = mill", "now = 4"],
  matched: Set<Variable> = Set(),
  premises: List<Premise> = [],
}

fn Setup.declare(edit self, kind: Str, terms: [Term]) {
  @rules += "fact {fact(kind, terms.map(_ => copy "value"))} lasts 1\n"
}

fn Setup.add_condition(edit self, prefix: Str, premise: Premise) {
  var slots = List<Text>()
  for term in premise.terms {
    if term is :alone(variable) { _ = @matched.add(variable) }
    slots.push(term.written(@matched))
  }

  @conditions.push(prefix + fact(premise.kind, slots))
  @premises.push(premise)
}

// The fact comes along a chain of nodes of its own, and reaches the mill in round 4.
fn Setup.add_fact(edit self, prefix: Str, terms: [Term], hops: Hops) {
  kind = "fact{@premises.size}"
  premise = Premise { kind, terms, senders: List.filled_by(hops, hop => "{kind}_node{hop}") }
  @declare(kind, terms)
  @add_condition(prefix, premise)

  path = premise.senders + ["mill"]
  @gifts[3 - hops] += "give {path[0]} {premise.fact()}\n"
  for at, from in premise.senders {
    to = path[at + 1]
    @script += "link {from} {to}\n"
    @rules += "rule {from}: if me = {from}, {premise.fact()} send {premise.fact()} to {to}\n"
  }
}

fn Setup.add_rule(edit self, concluded: [Term], destination: Destination) {
  out = fact("out", concluded.map(term => term.written(@matched)))
  ending = match destination {
    :here => "then {out}"
    :next_round => "then next {out}"
    :barn => "send {out} to {Term.alone(:n).written(@matched)}"
  }

  @declare("out", concluded)
  @rules += "rule join: if {@conditions.join(", ")} {ending}\n"
}

fn compare(drafts: [Draft], concluded: [Term], destination: Destination) {
  var setup = Setup {}
  for draft in drafts {
    match draft {
      :fact(terms, hops) => setup.add_fact("", terms, hops)
      :new_fact(terms, hops) => setup.add_fact("new ", terms, hops)
      :neighbor =>
        setup.add_condition("", Premise { kind: "neighbor", terms: [:alone(:n)], senders: [] })
      :absent => setup.conditions.push("not absent")
    }
  }

  if setup.matched.has(:n) { setup.conditions.push("N = barn") }
  setup.add_rule(concluded, destination)
  if destination != :here { setup.gifts.push("") }
  rounds = setup.gifts.map(gifts => "{gifts}run 1\n").join("")
  printed = output(setup.rules, "{setup.script}watch out\n{rounds}show out\nwhy out")

  var others = copy setup.premises, path = List<Text>()
  if followed(setup.premises, concluded) is some(lead) {
    path = others.remove(others.find(lead) else panic("it's one of them")).senders
  }

  path.push("mill")
  if destination == :barn { path.push("barn") }
  route = path.join(" > ")
  out = fact("out", concluded.map(term => term.value()))
  named = others.map(other => other.fact()).join(", ")
  expect printed.contains(if path.size == 1 { "gains {out}\n" } else { "gains {out} by {route}\n" })
  expect printed.contains("  join  {route}\n")
  expect printed.ends_with(if named.is_empty() { "by join\n" } else { "by join with {named}\n" })
}

test "`watch`, `show` and `why` follow the fact that the model chooses" (
  drafts: Drafts,
  concluded: Terms,
  destination: Destination,
) {
  compare(drafts, concluded, destination)

  // Facts compete most when the conclusion uses every variable.
  compare(drafts, [:alone(:n), :alone(:x), :y_in_a_sum], destination)
}

// The rest of this file knows nothing of how the fact is chosen. It traces a value that only the
// school is told through protocols whose rules have many matches, and read each other's
// conclusions.
type Kind = news | local | mixed
type Pair { kind: Kind, first: Variable, second: Variable }
type Join { premises: [Pair; 2], conclusion: Pair, destination: Destination }
type Joins = List<Join> where it.size <= 4

fn Pair.written(self, matched: Set<Variable>) -> Text {
  fact(@kind.name, [@first, @second].map(variable => Term.alone(variable).written(matched)))
}

fn Join.written(self) -> Text {
  var matched = Set<Variable>()
  for pair in @premises { matched.extend([pair.first, pair.second]) }
  conditions = @premises.map(pair => pair.written(matched)).join(", ")
  conclusion = @conclusion.written(matched)
  match @destination {
    :here => "if {conditions} then {conclusion}"
    :next_round => "if {conditions} then next {conclusion}"
    :barn => "if {conditions} send {conclusion} to barn"
  }
}

test "a belief with a value from another node is never shown as never having travelled" (
  joins: Joins,
) {
  var rules_text = """
    fact news(a, b) lasts 2  fact local(a, b) lasts 1  fact mixed(a, b) lasts 2
    rule announce: if me = school, news(X, Y) send news(X, Y) to mill

    """
  for at, join in joins { rules_text += "rule join{at}: {join.written()}\n" }
  script_text = """
    link school mill barn
    give school news(1, secret)
    keep mill local(1, 2)
    keep mill mixed(2, 1)
    keep barn local(1, 1)

    """
  printed = output(rules_text, script_text + "run 1\nshow at mill, barn\n".repeat(5))
  expect printed.contains("secret")
  for line in printed.lines() {
    if line.contains("secret") { expect line.contains(" > ") }
  }
}
