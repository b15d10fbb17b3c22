// Narrows a memory down to the beliefs that may fit a pattern, by the values that are known
// already.
import sorted { SortedMap }
import ./beliefs { Beliefs, Steps, facts_in, starting_with }
import ./expressions { Scope }
import ./facts { Fact, Value }
import ./indexes
import ./memory { Memory }
import ./rules { Pattern }
import ./spec/meaning { Way, bindings }
import ./spec/shortcuts

// Gives the last step of each belief that may fit, in order. A bad sum in one of the pattern's
// leading places stops the run here, even if there's no such belief.
pub fn candidates_for(pattern: Pattern, scope: Scope, memory: Memory) -> Steps {
  spec outlook = memory.outlook()
  claim if succeeds {
    every way: Way {
      if way.known == bindings(scope) {
        way.with_each(pattern, result.remaining().map(step => step.fact), outlook.held_before)
          == way.with_each(pattern, outlook.held, outlook.held_before)
      }
    }
  }

  claim if succeeds {
    every step in result.remaining() { memory.has_step(step) and step.fact.kind == pattern.kind }
  }

  start = Fact { kind: pattern.kind, values: values_at(pattern.leading(), pattern, scope) }
  prove every fact: Fact {
    if indexes.has_key(fact, pattern.leading(), start.values) {
      start.values.is_prefix_of(fact.values)
    }
  }

  listed = shortlist(pattern, scope, memory)
  spec found = facts_in(listed).filter(fact => fact.starts_with(start))

  prove every way: Way {
    if way.known == bindings(scope) {
      way.with_each(pattern, found, outlook.held_before)
        == way.with_each(pattern, outlook.held, outlook.held_before)
    }
  } by {
    shortcuts.only_fits_matter(way, pattern, found, outlook.held, outlook.held_before)
  }

  starting_with(listed, start)
}

const no_beliefs: Beliefs = SortedMap.new()

// Returns the smallest part of a memory that's sure to have every belief that fits. Even after
// `new`, that may be a group from an index, which has old facts too.
fn shortlist(pattern: Pattern, scope: Scope, memory: Memory) -> read Beliefs {
  claim result.is_valid()
  claim every fact: Fact {
    if result.has(fact) {
      identical(result.get(fact), memory.beliefs.get(fact))
    } else {
      not (if pattern.is_new { memory.gained } else { memory.beliefs }).has(fact)
        or fact.kind != pattern.kind
        or meaning.fitted(bindings(scope), pattern.slots, fact.values, 0) is none
    }
  }

  all = if pattern.is_new { memory.gained } else { memory.beliefs }
  if not pattern.needs_index() { return all }
  index = memory.indexes.first_where(
    each => each.lookup.kind == pattern.kind and each.lookup.places == pattern.known
  ) else panic("a memory is made with its program's lookups")
  key = key_for(pattern, scope) else return all
  group = index.groups.get(key) else return no_beliefs
  if group.size < all.size { group } else { all }
}

// Returns the values that a fact needs in all of a pattern's known places. If one is a bad sum,
// there's no key to go by, and the sum is left to fail when a fact is compared with it.
pub fn key_for(pattern: Pattern, scope: Scope) -> List<Value>? {
  claim if result is some(key) { is_key_for(key, pattern, pattern.known, bindings(scope)) }

  values_at(pattern.known, pattern, scope) catch _ { return none }
}

fn values_at(places: [Size], pattern: Pattern, scope: Scope) -> List<Value> {
  claim if succeeds { is_key_for(result, pattern, places, bindings(scope)) }

  var values = List<Value>()
  for at, place in places {
    :equal(known) = pattern.slots[place] else panic("a known place has an expression")
    values.push(known.value(scope))
    prove every fact: Fact {
      if meaning.fitted(bindings(scope), pattern.slots, fact.values, 0) is not none {
        fact.values.get(place) == values[at]
      }
    } by {
      shortcuts.has_the_known_value(
        bindings(scope),
        pattern.slots,
        fact.values,
        0,
        place,
        values[at],
      )
    }
  }

  values
}

// Says that any fact that fits has these values in these places.
pub spec fn is_key_for(
  key: [Value],
  pattern: Pattern,
  places: [Size],
  known: meaning.Bindings,
) -> Bool {
  every fact: Fact {
    if meaning.fitted(known, pattern.slots, fact.values, 0) is not none {
      indexes.has_key(fact, places, key)
    }
  }
}
