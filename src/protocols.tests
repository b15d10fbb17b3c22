// Makes up protocols from a pool of rules, and checks what has to hold for any of them.
import ./helpers { output }

const declarations = """
  fact seed lasts 2
  fact heard(from) lasts 3
  fact cost(n) lasts 2
  fact best(n) lasts 1
  fact lonely lasts 1
  fact tick(n) lasts 1

  """

table Part | rule: Str {
  greet    | "rule greet every 2: if neighbor(N) send heard(me) to N"
  offer    | "rule offer: if seed, heard(N) send cost(1) to N"
  flood    | "rule flood: if new seed, neighbor(N) send seed to N"
  choose   | "rule choose: if cost(C) pick lowest C then best(C)"
  relay    | "rule relay: if best(C), C < 4, neighbor(N) send cost(C + 1) to N"
  worry    | "rule worry: if not best(_), not seed then lonely"
  rally    | "rule rally: if new lonely then next seed"
  start    | "rule start: if new heard(_) then tick(0)"
  count    | "rule count: if tick(T), T < 2 then next tick(T + 1)"
  spend    | "rule spend: if tick(T) then cost(T)"
  shout    | "rule shout: if seed send cost(9) to far"
}

table Event  | line: Str {
  seed_a     | "give a seed"
  seed_c     | "give c seed"
  cut_ab     | "cut a b"
  restore_ab | "restore a b"
  cut_bc     | "cut b > c"
  restore_bc | "restore b > c"
  slow_ab    | "delay a b 3"
  quick_ab   | "delay a > b 1"
  wait       | "run 2"
}

type Events = List<Event> where it.size <= 16

// The protocol has every rule but those that are left out, so that most are busy ones.
fn rule_lines(left_out: [Part]) -> List<Text> {
  Part.all.filter(part => not left_out.has(part)).map(part => "{part.rule}\n")
}

fn script_of(events: [Event], after_each: Str) -> Text {
  "link a b c a\nlink c far\n{events.map(event => "{event.line}\nrun 1\n{after_each}\n").join("")}"
}

test "the order of the nodes changes nothing that's printed" (
  left_out: List<Part>,
  events: Events,
  seed: u64,
) {
  rules_text = declarations + rule_lines(left_out.first_items(3)).join("")
  script_text = script_of(events, "show\nwhy\ntraffic")
  expect output(rules_text, script_text, seed) == output(rules_text, script_text)
}

test "following changes no belief, route, expiry or traffic" (
  left_out: List<Part>,
  events: Events,
) {
  rules_text = declarations + rule_lines(left_out.first_items(3)).join("")
  script_text = script_of(events, "show\nwhy\ntraffic")
  expect output(rules_text, "follow heard(From) to seed\n{script_text}")
    == output(rules_text, script_text)
}

// Returns each gain and loss, without its route.
fn changes(lines: [Text], events: [Event]) -> List<Text> {
  printed = output(declarations + lines.join(""), "watch\n{script_of(events, "")}")
  printed.lines().map(line => copy line.cut_text(" by ").0)
}

test "the order of the rules doesn't change what's believed" (
  left_out: List<Part>,
  events: Events,
) {
  lines = rule_lines(left_out.first_items(3))
  expect changes(lines, events) == changes(lines.reversed(), events)
}

test "a node that can't hear anyone believes the same, whatever happens elsewhere" (
  left_out: List<Part>,
  events: Events,
) {
  rules_text = declarations + rule_lines(left_out.first_items(3)).join("")
  deaf = "link a b c a\nlink c far\ncut c > far\nwatch at far\n"
  busy = deaf + events.map(event => "{event.line}\nrun 1\n").join("")
  quiet = deaf + events.map(event => if event == :wait { "run 3\n" } else { "run 1\n" }).join("")
  expect gains_and_losses(output(rules_text, busy)) == gains_and_losses(output(rules_text, quiet))
}

fn gains_and_losses(printed: Str) -> List<Text> {
  printed.lines().filter(line => line.starts_with("round")).map(line => copy line)
}
