import ./facts { Kind }

const a_to_b = Direction { from: "a", to: "b" }
const b_to_a = Direction { from: "b", to: "a" }

fn hello(direction: Direction, rule: Str = "greet") -> Message {
  fact = Fact { kind: Kind { name: "hello", value_count: 0, lifetime: 1 } }
  Message { direction, fact, reason: Reason { rule, lead: none }, rule_at: 0 }
}

test "a message arrives only if its link works when it's sent and when it's due" {
  when_sent = each(LinkState.all)
  when_due = each(LinkState.all)
  var radio = Radio.new()
  radio.set_link(a_to_b, when_sent)
  radio.send(hello(a_to_b))
  radio.set_link(a_to_b, when_due)
  if when_sent == :working and when_due == :working {
    expect radio.deliver() == [hello(a_to_b)]
    expect radio.tally("greet") == Tally { sent: 1, arrived: 1 }
  } else {
    expect radio.deliver().is_empty()
    expect radio.tally("greet") == Tally { sent: 1, lost: 1 }
  }

  // It's never delivered twice, or after the link is restored.
  radio.set_link(a_to_b, :working)
  expect radio.deliver().is_empty()
}

test "each direction and each rule is counted by itself" {
  var radio = Radio.new()
  radio.set_link(a_to_b, :cut)
  radio.set_link(b_to_a, :working)
  radio.send(hello(a_to_b))
  radio.send(hello(b_to_a, "answer"))
  radio.send(hello(Direction { from: "a", to: "c" }))
  expect radio.deliver() == [hello(b_to_a, "answer")]
  expect radio.tally("greet") == Tally { sent: 2, lost: 1, no_link: 1 }
  expect radio.tally("answer") == Tally { sent: 1, arrived: 1 }
}

// Returns how many messages arrive in each of the next rounds.
fn Radio.arrivals(edit self, rounds: Size) -> List<Int> {
  List.filled_by(rounds, _ => @deliver().size)
}

test "a message arrives once, after the delay that it set out with" {
  (delay, later_delay) = (each(1, 2, 3, 1000), each(1, 2, 1000))
  var radio = Radio.new()
  radio.set_link(a_to_b, :working)
  radio.set_delay(a_to_b, delay)
  radio.send(hello(a_to_b))
  radio.set_delay(a_to_b, later_delay)
  expect radio.arrivals(delay - 1).sum() == 0 and radio.tally("greet").in_the_air() == 1
  expect radio.deliver() == [hello(a_to_b)]
  expect radio.arrivals(later_delay).sum() == 0
  expect radio.tally("greet") == Tally { sent: 1, arrived: 1 }
}

test "a slow message is lost as soon as a round finds its direction cut" {
  cut_in = each(1..=3)
  var radio = Radio.new()
  for direction in [a_to_b, b_to_a] {
    radio.set_link(direction, :working)
    radio.set_delay(direction, 3)
  }

  radio.send_all([hello(a_to_b), hello(b_to_a, "answer")])
  for round in 1..=4 {
    radio.set_link(a_to_b, if round == cut_in { :cut } else { :working })
    expect radio.deliver() == if round == 3 { [hello(b_to_a, "answer")] } else { [] }
    expect radio.tally("greet") == Tally { sent: 1, lost: if round < cut_in { 0 } else { 1 } }
  }
}

test "a slow link that's cut and restored with no round in between loses nothing" {
  var radio = Radio.new()
  radio.set_link(a_to_b, :working)
  radio.set_delay(a_to_b, 3)
  radio.send(hello(a_to_b))
  radio.set_link(a_to_b, :cut)
  radio.set_link(a_to_b, :working)
  expect radio.arrivals(4) == [0, 0, 1, 0]
}
