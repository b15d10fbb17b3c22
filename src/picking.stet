// Carries out a rule's `pick`.
import ./facts { Value }
import ./matching { Match, ways_of }
import ./rules { Pick, Preference }
import ./spec/meaning

// A tie goes to the first match. Matches are in the order of their facts, and not of their arrival,
// and the winners stay in that order.
pub fn picked(take candidates: List<Match>, rule_pick: Pick?) -> List<Match> {
  spec all = ways_of(old candidates)
  claim if succeeds {
    ways_of(result) == if rule_pick is some(pick) { meaning.winners(all, pick) } else { all }
  }

  claim if succeeds {
    every winner in result {
      any each in old candidates { identical(each, winner) }
    }
  }

  pick = rule_pick else return candidates
  winning = winning_positions(candidates, pick)
  var winners = List<Match>()
  for at, each in take candidates {
    invariant ways_of(winners) == meaning.winners_before(all, at, pick)

    if winning.has(at) { winners.push(each) }
  }

  winners
}

// Returns where the best match of each group is.
fn winning_positions(candidates: [Match], pick: Pick) -> Set<Int> {
  spec all = ways_of(candidates)
  claim if succeeds {
    every at in 0..all.size { result.has(at) == meaning.wins(all, at, pick) }
  }

  var best = Map<List<Value>, (List<Value>, Int)>()
  for at, each in candidates {
    invariant every done in 0..at { best.has(all[done].values(pick.per)) }
    invariant every group, (keys, leader) in best {
      meaning.wins(all[..at], leader, pick)
        and group == all[leader].values(pick.per)
        and keys == all[leader].keys(pick)
    }

    prove every leader in 0..at {
      if meaning.wins(all[..at], leader, pick) {
        meaning.wins(
          all[..at + 1],
          if all[at].is_rival_of(all[leader], pick) and all[at].beats(all[leader], pick) {
            at
          } else {
            leader
          },
          pick,
        )
      }
    } by {
      meaning.meets_the_winner(all[..at + 1], leader, pick)
    }

    group = each.values(pick.per)
    keys = pick.preferences.map(preference => preference.key.value(each.scope))
    prove keys == all[at].keys(pick)
    if best.get(group) is some((best_keys, _))
        and not is_better(keys, best_keys, pick.preferences) {
      continue
    }

    best[group] = (keys, at)
  }

  Set.of(best.map((_, (_, at)) => at))
}

fn is_better(keys: [Value], rival: [Value], preferences: [Preference]) -> Bool {
  require keys.size == rival.size == preferences.size
  claim result == meaning.beats(keys, rival, preferences)

  for at, preference in preferences {
    if keys[at] != rival[at] { return (keys[at] > rival[at]) == preference.is_highest }
  }

  false
}
