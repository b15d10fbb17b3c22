// Carries out a script's commands.
import random
import ./following { Follower }
import ./report
import ./rules { Program }
import ./script { Change, Checking, Command, Selection }
import ./village { Village }

// With a seed, the nodes take their turns in a new random order in each round.
pub fn run<E>(program: Program, commands: [Command], seed: u64?, print: fn(Str) fails E) {
  var village = Village.new(program)
  var shuffler = seed.map(number => random.new(number))
  var page = Page {}
  var watched: Selection? = none, follower: Follower? = none
  for command in with_a_report(commands) {
    match command {
      :change(change, written) => {
        apply(edit village, change)
        if village.round > 0 {
          print(page.event("before round {village.round + 1}: {written}"))
        }
      }
      :run(rounds) => for _ in 0..rounds {
        var order = List.filled_by(village.roofs.size, at => at)
        if edit shuffler is some(rng) { rng.shuffle(edit order) }
        village = village.after_round(program, order)
        if edit follower is some(active) { active.check(village) }
        if watched is some(selection) {
          var lines = report.changes(village, selection)
          if follower is some(active) { lines.append(report.state_changes(active, selection)) }
          for line in lines { print(page.event(line)) }
        }
      }
      :show(selection) => print(page.section(report.beliefs(village, selection)))
      :why(selection) => print(page.section(report.explanations(village, selection)))
      :watch(selection) => watched = selection
      :unwatch => watched = none
      :traffic => print(page.section(report.traffic(village, program)))
      :follow(follow) => follower = Follower.new(follow, village.round)
      :reach(selection) => print(page.section(report.reach(started(follower).latest, selection)))
      :outages(selection) => print(page.section(report.outages(started(follower), selection)))
    }
  }
}

fn started(follower: Follower?) -> read Follower {
  follower else panic("a script that reports on next hops before a `follow` is refused")
}

// A script that asks for nothing gets the beliefs and the traffic at its end, and then
// whatever its last `follow` has found.
fn with_a_report(commands: [Command]) -> List<Command> {
  var all = copy commands
  if commands.all(command => command is :change(_, _) | :run(_) | :unwatch | :follow(_)) {
    all.append([:show(Selection {}), :traffic])
    var checking = Checking.not_following
    for command in commands { checking = checking.after(command) }
    if checking == :checked { all.append([:reach(Selection {}), :outages(Selection {})]) }
  }

  all
}

fn apply(edit village: Village, change: Change) {
  match change {
    :add_node(name) => village.add_node(name)
    :set_links(directions, state) => for direction in directions {
      village.set_link(direction, state)
    }
    :set_delays(directions, delay) => for direction in directions {
      village.set_delay(direction, delay)
    }
    :give(name, fact) => village.give(name, fact)
    :keep(name, fact) => village.keep(name, fact)
    :stop(name, fact) => village.stop(name, fact)
  }
}

// Puts a blank line between a section and whatever is next to it.
type Page { last: Printed = :nothing }
type Printed = nothing | event | section

fn Page.event(edit self, line: Str) -> Text {
  if replace(edit @last, :event) == :section { "\n{line}\n" } else { "{line}\n" }
}

fn Page.section(edit self, text: Str) -> Text {
  if replace(edit @last, :section) == :nothing { text } else { "\n{text}" }
}
