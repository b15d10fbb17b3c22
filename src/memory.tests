import random
import ./facts { Kind, Lifetime, Value }

fn ping(lifetime: Lifetime) -> Fact {
  Fact { kind: Kind { name: "ping", value_count: 0, lifetime } }
}

test "a fact is held for exactly its lifetime" {
  lifetime = each(1, 2, 7)
  var memory = Memory.new([])
  memory.begin_round()
  memory.learn(ping(lifetime), :script)
  for _ in 0..lifetime {
    expect memory.beliefs.get(ping(lifetime))?.expiry() == 1 + lifetime
    memory.begin_round()
  }

  expect memory.beliefs.is_empty()
}

test "the longest lifetime doesn't overflow" {
  var memory = Memory.new([])
  memory.begin_round()
  memory.learn(ping(Int.max_value()), :script)
  memory.begin_round()
  expect memory.beliefs.get(ping(Int.max_value()))?.expiry() == 9_223_372_036_854_775_808
}

test "a fact is held just when it was refreshed in the last 3 rounds" (refreshes: List<Bool>) {
  var memory = Memory.new([])
  for at, is_refreshed in refreshes {
    memory.begin_round()
    if is_refreshed { memory.learn(ping(3), :script) }
    expect memory.beliefs.has(ping(3)) == refreshes[..at + 1].last_items(3).has(true)
  }
}

test "a belief keeps the first cause of its latest round" {
  var memory = Memory.new([])
  memory.begin_round()
  memory.learn(ping(3), :script)
  memory.begin_round()
  memory.learn(ping(3), :link)
  memory.learn(ping(3), :script)
  expect memory.beliefs.get(ping(3)) is some(belief) and belief.last_refresh.cause is :link
}

test "what's held, gained and lost matches a table of dates, whether few expire or most" (
  seed: u64,
) {
  var rng = random.new(seed), gone_in = Map<Fact, Int>()
  kinds = [1, 2, 30].map(lifetime => Kind { name: "log", value_count: 2, lifetime })
  var memory = Memory.new(kinds.map(kind => Lookup { kind, places: [1] }))
  for round in 1..=50 {
    had = Set.of(gone_in.keys())
    memory.begin_round()
    gone_in.retain((_, gone) => round < gone)
    for _ in 0..rng.below(12) {
      kind = kinds[rng.below(3)]
      values = [rng.below(2 * kind.lifetime), rng.below(2)].map(number => Value.of_number(number))
      fact = Fact { kind, values }
      memory.learn(fact, :script)
      gone_in[fact] = round + kind.lifetime
    }

    has = Set.of(gone_in.keys())
    expect memory.beliefs.keys() == has.keys().sorted()
    expect Set.of(memory.gained.keys()) == has.difference(had)
    expect memory.lost == had.difference(has)

    // An index keeps nothing for a key whose facts have all gone.
    for index in memory.indexes {
      of_kind = memory.beliefs.keys().filter(fact => fact.kind == index.lookup.kind)
      expect Map.of_pairs(index.groups.map((key, group) => (copy key[0], group.keys())))
        == of_kind.group_by(fact => copy fact.values[1])
    }
  }
}
