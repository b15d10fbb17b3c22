// Finds a node's beliefs by values other than their first, for which their order is no help.
import sorted { SortedMap }
import ./beliefs { Belief, Beliefs }
import ./facts { Fact, Kind, Value }

// A search for facts of this kind, by their values in these places.
pub data Lookup { kind: Kind, places: List<Size> }

pub fn key_of(fact: Fact, places: [Size]) -> List<Value> {
  claim has_key(fact, places, result)

  places.map(place => copy fact.values[place])
}

pub spec fn has_key(fact: Fact, places: [Size], key: [Value]) -> Bool {
  key.size == places.size and every at, place in places { fact.values.get(place) == key[at] }
}

pub type Index {
  pub readonly lookup: Lookup,
  pub readonly groups: Map<List<Value>, Beliefs> = Map(),
}
  claim every _, group in @groups { group.is_valid() }

pub fn Index.new(lookup: Lookup) -> Index { Index { lookup } }

pub spec fn Index.get(self, key: List<Value>, fact: Fact) -> Belief? {
  (try @groups.get(key)).get(fact)
}

pub spec fn Index.files(self, fact: Fact, key: List<Value>) -> Bool {
  fact.kind == @lookup.kind and has_key(fact, @lookup.places, key)
}

// Says that each group has just those of these beliefs that have its key.
pub spec fn Index.is_of(self, beliefs: Beliefs) -> Bool {
  every key: List<Value> {
    every fact: Fact {
      identical(@get(key, fact), if @files(fact, key) { beliefs.get(fact) } else { none })
    }
  }
}

// `before` and `after` are the beliefs that the indexes are of.
pub fn put_in_each(
  edit all: List<Index>,
  fact: Fact,
  belief: Belief,
  before: ProofOnly<Beliefs>,
  after: ProofOnly<Beliefs>,
) {
  proved require every index in all { index.is_of(before) }
  proved require every other: Fact {
    identical(after.get(other), if other == fact { some(belief) } else { before.get(other) })
  }

  claim every index in all { index.is_of(after) }

  for at in 0..all.size { all[at].put(fact, belief) }
}

pub fn remove_from_each(
  edit all: List<Index>,
  ended: Set<Fact>,
  before: ProofOnly<Beliefs>,
  after: ProofOnly<Beliefs>,
) {
  proved require every index in all { index.is_of(before) }
  proved require every fact: Fact {
    identical(after.get(fact), if ended.has(fact) { none } else { before.get(fact) })
  }

  claim every index in all { index.is_of(after) }

  for at in 0..all.size {
    invariant all.size == old all.size and every other, index in all {
      if other < at { index.is_of(after) } else { index.is_of(before) }
    }

    all[at].remove_all(ended)
  }
}

fn Index.put(edit self, fact: Fact, belief: Belief) {
  claim @lookup == old @lookup
  claim every key: List<Value> {
    every other: Fact {
      identical(
        @get(key, other),
        if other == fact and @files(fact, key) { some(belief) } else { (old self).get(key, other) },
      )
    }
  }

  if fact.kind != @lookup.kind { return }
  _ = @groups.get_or_insert(key_of(fact, @lookup.places), SortedMap.new()).put(fact, belief)
}

fn Index.remove_all(edit self, ended: Set<Fact>) {
  claim @lookup == old @lookup
  claim every key: List<Value> {
    every fact: Fact {
      identical(
        @get(key, fact),
        if ended.has(fact) and @files(fact, key) { none } else { (old self).get(key, fact) },
      )
    }
  }

  for each in ended {
    invariant every key: List<Value> {
      every fact: Fact {
        identical(
          @get(key, fact),
          if ended.has(fact) and not _rest.has(fact) and @files(fact, key) {
            none
          } else {
            (old self).get(key, fact)
          },
        )
      }
    }

    @remove(each)
  }
}

fn Index.remove(edit self, fact: Fact) {
  claim @lookup == old @lookup
  claim every key: List<Value> {
    every other: Fact {
      identical(
        @get(key, other),
        if other == fact and @files(fact, key) { none } else { (old self).get(key, other) },
      )
    }
  }

  if fact.kind != @lookup.kind { return }
  key = key_of(fact, @lookup.places)
  edit group = @groups.get(key) else return
  _ = group.remove(fact)
  if group.is_empty() { _ = @groups.swap_remove(key) }
}
