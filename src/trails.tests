import ./facts { Kind }

fn step(round: Round, take cause: Cause) -> Frozen<Step> {
  Frozen.of(Step(Fact { kind: Kind { name: "news", value_count: 0, lifetime: 1 } }, round, cause))
}

test "a route names each node once for each hop, and not for its own conclusions" {
  given = step(1, :script)
  heard = step(2, :received("school", Reason { rule: "tell", lead: given }))
  thought = step(2, :concluded(Reason { rule: "think", lead: heard }))
  relayed = step(3, :received("church", Reason { rule: "tell", lead: thought }))
  expect route(given, "school") == ["school"]
  expect route(relayed, "mill") == ["school", "church", "mill"]
  expect relayed.hops == 2
  expect steps_to(relayed) == [given, heard, thought, relayed]
}
