import ./facts { Kind, Lifetime }

fn ping(lifetime: Lifetime) -> Fact {
  Fact { kind: Kind { name: "ping", value_count: 0, lifetime } }
}

test "a fact is held for exactly its lifetime" {
  lifetime = each(1, 2, 7)
  var memory = Memory.new()
  memory.begin_round()
  memory.learn(ping(lifetime), :script)
  for _ in 0..lifetime {
    expect memory.beliefs.get(ping(lifetime))?.expiry() == 1 + lifetime
    memory.begin_round()
  }

  expect memory.beliefs.is_empty()
}

test "the longest lifetime doesn't overflow" {
  var memory = Memory.new()
  memory.begin_round()
  memory.learn(ping(Int.max_value()), :script)
  memory.begin_round()
  expect memory.beliefs.get(ping(Int.max_value()))?.expiry() == 9_223_372_036_854_775_808
}

test "a fact is held just when it was refreshed in the last 3 rounds" (refreshes: List<Bool>) {
  var memory = Memory.new()
  for at, is_refreshed in refreshes {
    memory.begin_round()
    if is_refreshed { memory.learn(ping(3), :script) }
    expect memory.beliefs.has(ping(3)) == refreshes[..at + 1].last_items(3).has(true)
  }
}

test "a belief keeps the first cause of its latest round" {
  var memory = Memory.new()
  memory.begin_round()
  memory.learn(ping(3), :script)
  memory.begin_round()
  memory.learn(ping(3), :link)
  memory.learn(ping(3), :script)
  expect memory.beliefs.get(ping(3)) is some(belief) and belief.last_refresh.cause is :link
}
