import ./facts { Kind }

const a_to_b = Direction { from: "a", to: "b" }
const b_to_a = Direction { from: "b", to: "a" }

fn hello(direction: Direction, rule: Str = "greet") -> Message {
  fact = Fact { kind: Kind { name: "hello", value_count: 0, lifetime: 1 } }
  Message { direction, fact, reason: Reason { rule, lead: none } }
}

test "a message arrives only if its link works when it's sent and when it's due" {
  when_sent = each(LinkState.all)
  when_due = each(LinkState.all)
  var radio = Radio.new()
  radio.set_link(a_to_b, when_sent)
  radio.send(hello(a_to_b))
  radio.set_link(a_to_b, when_due)
  if when_sent == :working and when_due == :working {
    expect radio.deliver() == [hello(a_to_b)]
    expect radio.tally("greet") == Tally { sent: 1, arrived: 1 }
  } else {
    expect radio.deliver().is_empty()
    expect radio.tally("greet") == Tally { sent: 1, lost: 1 }
  }

  // It's never delivered twice, or after the link is restored.
  radio.set_link(a_to_b, :working)
  expect radio.deliver().is_empty()
}

test "each direction and each rule is counted by itself" {
  var radio = Radio.new()
  radio.set_link(a_to_b, :cut)
  radio.set_link(b_to_a, :working)
  radio.send(hello(a_to_b))
  radio.send(hello(b_to_a, "answer"))
  radio.send(hello(Direction { from: "a", to: "c" }))
  expect radio.deliver() == [hello(b_to_a, "answer")]
  expect radio.tally("greet") == Tally { sent: 2, lost: 1, no_link: 1 }
  expect radio.tally("answer") == Tally { sent: 1, arrived: 1 }
}
