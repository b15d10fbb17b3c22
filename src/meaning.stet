// What rules mean, for the claims about the code that runs them. None of this is built.
import ./expressions { Expression, Operation, Operator, Scope }
import ./facts { Round, Value }

// A Scope, as a proof holds it.
pub spec data Bindings { me: Value, now: Round, variables: List<Value> }

pub spec fn bindings(scope: Scope) -> Bindings {
  Bindings { me: scope.me, now: scope.now, variables: scope.variables }
}

// Returns none if its arithmetic has no answer.
pub spec fn value_of(expression: Expression, known: Bindings) -> Value? {
  match expression {
    :constant(value) => value
    :variable(position) => known.variables.get(position)
    :me => known.me
    :now => Value.of_number(known.now)
    :arithmetic(first, operations) => total_from(try value_of(first, known), operations, 0, known)
  }
}

// Carries on from `total` with the operations from `at` on.
pub spec fn total_from(total: Value, operations: [Operation], at: Int, known: Bindings) -> Value? {
  if at < 0 or at >= operations.size { return total }
  operand = try value_of(operations[at].operand, known)
  total_from(try answer_of(total, operations[at].operator, operand), operations, at + 1, known)
}

pub spec fn answer_of(left: Value, operator: Operator, right: Value) -> Value? {
  (a, b) = (try left.as_number(), try right.as_number())
  exact = match operator {
    :add => a + b
    :subtract => a - b
    :multiply => a * b
    :divide if b == 0 => return none
    :divide => a / b
  }

  if Int.min_value() <= exact <= Int.max_value() { Value.of_number(exact) } else { none }
}
