// The values that a rule works out, such as `Hops + 1`.
import scan { Scanner }
import ./facts { Round, Value }
import ./spec/meaning
import ./syntax

pub type Expression =
  | constant(Value)
  | variable(Size)  // Its position among the rule's variables, in the order of their first use.
  | me
  | now
  | arithmetic(Expression, List<Operation>)  // This is worked out from left to right.

pub data Operation { operator: Operator, operand: Expression }

pub table Operator | symbol: Str {
  add              | "+"
  subtract         | "-"
  multiply         | "*"
  divide           | "/"
}

// All that an expression can see.
pub data Scope { me: Value, now: Round, variables: List<Value> = [] }

// Arithmetic that has no answer. The message shows the sum and says why.
pub data BadArithmetic { message: Text }

pub fn Expression.value(self, scope: Scope) -> Value {
  spec meant = meaning.value_of(self, meaning.bindings(scope))
  claim if succeeds { meant == result } else { meant is none }

  match self {
    :constant(value) => value
    :variable(position) => scope.variables[position]
    :me => scope.me
    :now => Value.of_number(scope.now)
    :arithmetic(first, operations) => {
      var total = first.value(scope)
      for at, operation in operations {
        invariant meaning.total_from(total, operations, at, meaning.bindings(scope)) == meant

        total = operation.operator.apply(total, operation.operand.value(scope))
      }

      total
    }
  }
}

pub fn Expression.uses(self, variable: Size) -> Bool {
  claim result == meaning.mentions(self, variable)

  match self {
    :constant(_) | :me | :now => false
    :variable(position) => position == variable
    :arithmetic(first, operations) =>
      first.uses(variable) or operations.any(each => each.operand.uses(variable))
  }
}

fn Operator.apply(self, left: Value, right: Value) -> Value {
  spec meant = meaning.answer_of(left, self, right)
  claim if succeeds { meant == result } else { meant is none }

  (some(a), some(b)) = (left.as_number(), right.as_number())
    else fail BadArithmetic { message: "{left} {@symbol} {right} does arithmetic on a name" }

  answer = match self {
    :add => a.checked_add(b)
    :subtract => a.checked_sub(b)
    :multiply => a.checked_mul(b)
    :divide if b == 0 => fail BadArithmetic { message: "{a} / 0 divides by zero" }
    :divide => a.checked_div(b)
  }

  Value.of_number(answer
    else fail BadArithmetic { message: "{a} {@symbol} {b} doesn't fit in 64 bits" })
}

type Context { variables: [Text], is_in_pick: Bool }

// `variables` has the names of those that have a value at this point in the rule.
pub fn parse(edit input: Scanner, variables: [Text], is_in_pick: Bool = false) -> Expression {
  parse_sum(edit input, Context { variables, is_in_pick }) catch TooDeep(_) {
    fail input.error("these parentheses are nested too deeply")
  }
}

fn parse_sum(edit input: Scanner, context: Context) -> Expression {
  max_depth 200  // Without a limit, a file could overflow the stack.

  first = parse_product(edit input, context)
  var operations = List<Operation>()
  while eat_operator(edit input, [:add, :subtract]) is some(operator) {
    operations.push(Operation { operator, operand: parse_product(edit input, context) })
  }

  if operations.is_empty() { first } else { :arithmetic(first, operations) }
}

fn parse_product(edit input: Scanner, context: Context) -> Expression {
  first = parse_operand(edit input, context)
  var operations = List<Operation>()
  while eat_operator(edit input, [:multiply, :divide]) is some(operator) {
    operations.push(Operation { operator, operand: parse_operand(edit input, context) })
  }

  if operations.is_empty() { first } else { :arithmetic(first, operations) }
}

fn eat_operator(edit input: Scanner, operators: [Operator]) -> Operator? {
  for operator in operators {
    if input.eat_token(operator.symbol) { return operator }
  }

  none
}

fn parse_operand(edit input: Scanner, context: Context) -> Expression {
  if input.eat_token("(") {
    inner = parse_sum(edit input, context)
    input.expect_token(")")
    return inner
  }

  if syntax.eat_keyword(edit input, "me") { return :me }
  if syntax.eat_keyword(edit input, "now") { return :now }

  start = syntax.token_start(edit input)
  if not syntax.is_at_variable(edit input) {
    value = syntax.value(edit input)
    if context.is_in_pick and value.as_name() is not none {
      fail input.error_at(
        start,
        "`{value}` is a fixed name, so `pick` can't tell matches apart by it. A variable starts with a capital",
      )
    }

    return :constant(value)
  }

  name = syntax.word(edit input)
  :variable(
    context.variables.find(name) else fail input.error_at(
      start,
      "`{name}` has no value here. An earlier condition has to match it in a fact",
    )
  )
}
