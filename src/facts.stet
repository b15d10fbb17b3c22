// Facts, and the values in them.

// A whole number or a name. It's a record because a variant can't be ordered. A number's `name` is
// empty, so numbers come before names.
pub type Value { name: Text = "", number: Int = 0 }

Value is Ordered

pub fn Value.of_number(number: Int) -> Value { Value { number } }

pub fn Value.of_name(name: Str) -> Value {
  require not name.is_empty()

  Value { name }
}

pub fn Value.as_number(self) -> Int? {
  if @name.is_empty() { @number } else { none }
}

pub fn Value.as_name(self) -> Str? {
  if @name.is_empty() { none } else { @name }
}

pub spec fn Value.written(self) -> [u8] {
  if @name.is_empty() { signed_decimal(@number) } else { @name.bytes }
}

pub Value is Shown {
  fn text(self) -> Text {
    claim result.bytes == @written()

    if @name.is_empty() { "{@number}" } else { @name }
  }
}

// Rounds count from 1. Round 0 is the time before the first.
pub type Round = Int where it >= 0

// How many rounds a fact is held for, counting the one in which it was last refreshed.
pub type Lifetime = Int where it >= 1

// What a declaration such as `fact route(via, hops) lasts 3` says.
pub data Kind { name: Text, value_count: Size, lifetime: Lifetime }

Kind is Ordered

// A fact doesn't say where it lives. It belongs to the node whose memory it's in.
pub data Fact { kind: Kind, values: List<Value> = [] }

Fact is Ordered

pub fn Fact.starts_with(self, start: Fact) -> Bool {
  claim result == (@kind == start.kind and start.values.is_prefix_of(@values))

  @kind == start.kind and @values.first_items(start.values.size) == start.values
}

pub Fact is Shown {
  fn text(self) -> Text {
    if @values.is_empty() { return @kind.name }
    "{@kind.name}({@values.map(value => value.text()).join(", ")})"
  }
}

test "a fact prints as it's written" {
  route = Kind { name: "route", value_count: 2, lifetime: 1 }
  values: List<Value> = [Value.of_name("mill"), Value.of_number(-2)]
  expect Fact { kind: route, values }.text() == "route(mill, -2)"
  expect Fact { kind: Kind { name: "uplink", value_count: 0, lifetime: 1 } }.text() == "uplink"
}

expect Value.of_number(9) < Value.of_number(10) < Value.of_name("a") < Value.of_name("b")
