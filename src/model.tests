// examples/hops.rules, written out by hand from the spec's words, with none of the program's code.
// The model never forgets anything. It logs each offer, and works out what's held from the dates.
import ./helpers { output }

const hops_rules: Str = embed "../examples/hops.rules"
const offer_lifetime = 3

type Place = a | b | c | d
type Rounds = Int where 1 <= it <= 6

type Event =
  | cut(Place, Place)
  | restore(Place, Place)
  | delay(Place, Place, Rounds)
  | toggle_uplink(Place)
  | one_round
  | four_rounds

// `path` runs from the gateway to the node that the offer is for.
type Offer { rule: Text, path: List<Place>, sent: Int, due: Int }

fn Offer.to(self) -> Place { @path[@path.size - 1] }
fn Offer.via(self) -> Place { @path[@path.size - 2] }
fn Offer.hops(self) -> Int { @path.size - 1 }
fn Offer.values(self) -> (Text, Text, Int) { ("{@path[0]}", "{@via()}", @hops()) }

// Every pair is linked but a and d.
fn are_linked(x: Place, y: Place) -> Bool { x != y and (x, y) is not (:a, :d) | (:d, :a) }

type Model {
  round: Int = 0,
  uplinks: Set<Place> = Set(),
  cut: Set<(Place, Place)> = Set(),
  outages: Set<(Int, Place, Place)> = Set(),
  delays: Map<(Place, Place), Int> = Map(),
  offers: List<Offer> = [],
}

fn Model.is_lost(self, offer: Offer) -> Bool {
  for round in offer.sent..=offer.due {
    if @outages.has((round, offer.via(), offer.to())) { return true }
  }

  false
}

fn Model.has_arrived(self, offer: Offer) -> Bool { offer.due <= @round and not @is_lost(offer) }

// The latest copy of each offer that's held, in the order in which they're shown.
fn Model.held(self, place: Place) -> List<Offer> {
  var live = @offers.filter(offer => {
    offer.to() == place and @has_arrived(offer) and @round < offer.due + offer_lifetime
  })

  live.sort_by(offer => (offer.values(), -offer.due, -offer.sent))
  live.dedup_by(offer => offer.values())
  live
}

fn Model.best(self, place: Place) -> Offer? {
  if @uplinks.has(place) { return none }
  @held(place).sorted_by(offer => offer.hops()).first()
}

fn Model.play(edit self) {
  @round += 1
  for (from, to) in copy @cut { _ = @outages.add((@round, from, to)) }
  for from in Place.all {
    for to in Place.all.filter(other => are_linked(from, other)) {
      due = @round + (@delays.get((from, to)) else 1)
      if @uplinks.has(from) {
        @offers.push(Offer { rule: "announce", path: [from, to], sent: @round, due })
      }

      if @best(from) is some(best) and best.hops() < 8 and to != best.via() {
        @offers.push(Offer { rule: "relay", path: best.path + [to], sent: @round, due })
      }
    }
  }
}

fn row(kind: Str, offer: Offer, expiry: Int, rule: Str) -> Text {
  (gateway, via, hops) = offer.values()
  "{kind}({gateway}, {via}, {hops}) {expiry} {rule} {offer.path.map(place => "{place}").join(" > ")}"
}

fn Model.report(self) -> Text {
  var text = "Beliefs after round {@round} node belief gone in round from route"
  for place in Place.all {
    var rows =
      @held(place).map(offer => row("offer", offer, offer.due + offer_lifetime, offer.rule))
    if @best(place) is some(best) { rows.push(row("route", best, @round + 1, "choose")) }
    if @uplinks.has(place) { rows.push("uplink {@round + 1} (script) {place}") }
    text += " {place} {if rows.is_empty() { "(nothing)" } else { rows.join(" ") }}"
  }

  text += " Messages up to round {@round} rule sent arrived lost no link in the air"
  for rule in ["announce", "relay", "(all)"] {
    sent = @offers.filter(offer => rule == offer.rule or rule == "(all)")
    arrived = sent.count(offer => @has_arrived(offer))
    lost = sent.count(offer => @is_lost(offer))
    in_the_air = sent.count(offer => offer.due > @round and not @is_lost(offer))
    text += " {rule} {sent.size} {arrived} {lost} 0 {in_the_air}"
  }

  text
}

// The words of the tables, without their alignment or the lines that repeat the script.
fn table_words(printed: Str) -> Text {
  tables = printed.lines().filter(line => not line.starts_with("before round")).join(" ")
  tables.words().list().join(" ")
}

fn compare(events: [Event], seed: u64) {
  var model = Model {}, expected = List<Text>(), script = "link d c b a c\nlink b d\n"
  for event in [Event.toggle_uplink(:a)] + events + [Event.one_round] {
    match event {
      :cut(from, to) => if are_linked(from, to) {
        _ = model.cut.add((from, to))
        script += "cut {from} > {to}\n"
      }
      :restore(from, to) => if are_linked(from, to) {
        _ = model.cut.swap_remove((from, to))
        script += "restore {from} > {to}\n"
      }
      :delay(from, to, rounds) => if are_linked(from, to) {
        model.delays[(from, to)] = rounds
        script += "delay {from} > {to} {rounds}\n"
      }
      :toggle_uplink(place) => if model.uplinks.swap_remove(place) {
        script += "stop {place} uplink\n"
      } else {
        _ = model.uplinks.add(place)
        script += "keep {place} uplink\n"
      }
      :one_round | :four_rounds => for _ in 0..if event == :one_round { 1 } else { 4 } {
        model.play()
        expected.push(model.report())
        script += "run 1\nshow\ntraffic\n"
      }
    }
  }

  expect table_words(output(hops_rules, script, seed)) == expected.join(" ")
}

type Events = List<Event> where it.size <= 24

test "beliefs, expiry, routes and traffic match the model in every round" (
  events: Events,
  seed: u64,
) {
  compare(events, seed)
}

test "they match while offers count up to their limit and die out" {
  var events: List<Event> = [:four_rounds, :toggle_uplink(:a)]
  events.grow_by(9, :four_rounds)
  compare(events, 1)
}
