// `follow`, written out from README.md's words, with none of the program's code. The model walks
// every path in full, logs every check, and works out the counts from its log.
import random { Rng }
import ./helpers { output }
import ./made_up { one_of }

const rules_text = "fact route(rank, via) lasts 3  fact uplink(rank) lasts 3  fact unused lasts 1"
const lifetime = 3
const places: List<Text> = ["a", "b", "c", "d", "e"]

// A fact that the script gave. It's an uplink if it has no `via`.
data Gift { node: Text, round: Int, rank: Int, via: Text? }
data Check { round: Int, node: Text, state: Text, path: List<Text> }

type Model {
  script: Text = "watch unused\n",
  expected: Text = "",
  round: Int = 0,
  nodes: Set<Text> = Set(),
  is_working: Map<(Text, Text), Bool> = Map(),
  gifts: List<Gift> = [],
  route_rank: Text = "_",
  uplink_rank: Text = "_",
  first_round: Int = 1,
  log: List<Check> = [],
}

fn Model.held(self, node: Str, rank: Str) -> List<Gift> {
  @gifts.filter(gift => {
    gift.node == node and @round < gift.round + lifetime and (rank == "_" or rank == "{gift.rank}")
  })
}

fn Model.next_hop(self, node: Str) -> Text? {
  routes = @held(node, @route_rank).filter_map(gift => (-gift.round, gift.rank, copy try gift.via))
  (try routes.sorted().first()).2
}

fn Model.walk(self, start: Str) -> (Text, List<Text>) {
  var path: List<Text> = [start]
  loop {
    here = path[path.size - 1]
    if @held(here, @uplink_rank).any(gift => gift.via is none) { return ("online", path) }
    hop = @next_hop(here) else return ("no route", path)
    was_on_path = path.has(hop)
    path.push(hop)
    is_working = @is_working.get((here, hop)) else return ("no link", path)
    if not is_working { return ("cut", path) }
    if was_on_path { return ("loop", path) }
  }
}

fn Model.follow(edit self, edit rng: Rng) {
  @route_rank = one_of(edit rng, ["_", "_", "0", "1"])
  @uplink_rank = one_of(edit rng, ["_", "_", "0", "1"])
  @first_round = @round + 1
  @log.clear()
  @script += "follow route({@route_rank}, Via) to uplink({@uplink_rank})\n"
}

fn Model.change(edit self, edit rng: Rng) {
  (node, other) = (one_of(edit rng, places), one_of(edit rng, places))
  if @nodes.add(node) { @script += "node {node}\n" }
  if node != other and rng.chance(0.4) {
    if @is_working.has((node, other)) {
      is_working = rng.chance(0.5)
      @is_working[(node, other)] = is_working
      @script += "{if is_working { "restore" } else { "cut" }} {node} > {other}\n"
    } else {
      _ = @nodes.add(other)
      @is_working[(node, other)] = true
      @is_working[(other, node)] = true
      @script += "link {node} {other}\n"
    }

    return
  }

  rank = rng.below(2)
  via: Text? = match rng.below(10) {
    0 => none
    1 => "7"
    else => other
  }

  @gifts.push(Gift { node, round: @round + 1, rank, via })
  fact = if via is some(hop) { "route({rank}, {hop})" } else { "uplink({rank})" }
  @script += "give {node} {fact}\n"
}

fn Model.run(edit self) {
  @round += 1
  @script += "run 1\n"
  for node in @nodes.keys().sorted() {
    (state, path) = @walk(node)
    if @log.last_where(check => check.node == node)?.state != state {
      status = if state == "online" { "online" } else { "offline ({state})" }
      @expected += "round {@round}: {node} is {status}: {path.join(" > ")}\n"
    }

    @log.push(Check { round: @round, node, state, path })
  }
}

fn Model.counts(self, node: Str) -> List<Int> {
  checks = @log.filter(check => check.node == node)
  offline = checks.filter(check => check.state != "online")
  timeline = checks.map(check => if check.state == "online" { " " } else { "x" }).join("")
  outages = timeline.words().map(outage => Int(outage.size))
  misled = offline.count(check => check.path.size > 1)
  [checks.size - offline.size, offline.size, misled, outages.size, outages.max() else 0]
}

fn Model.report(edit self, edit rng: Rng) {
  chosen = @nodes.keys().filter(_ => rng.chance(0.3))
  at = if chosen.is_empty() { "" } else { " at {chosen.join(", ")}" }
  @script += "reach{at}\noutages{at}\n"
  listed =
    @log.filter(check => check.round == @round and (chosen.is_empty() or chosen.has(check.node)))
  @expected += "Reach after round {@round}\nnode state path\n"
  for check in listed {
    @expected += "{check.node} {check.state} {check.path.join(" > ")}\n"
  }

  var rows = listed.map(check => (copy check.node, @counts(check.node)))
  sums = List.filled_by(4, column => rows.sum(row => row.1[column]))
  longest = rows.map(row => row.1[4]).max() else 0
  rows.push(("(all)", sums + [longest]))
  @expected += "Outages in rounds {@first_round} to {@round}\n"
  @expected += "node online offline misled outages longest\n"
  for (label, counts) in rows {
    @expected += "{label} {counts.map(count => "{count}").join(" ")}\n"
  }
}

// The lines of the reports, without their alignment.
fn reports(printed: Str) -> Text {
  lines = printed.lines().filter(line => not line.is_empty() and not line.starts_with("before"))
  lines.map(line => "{line.words().list().join(" ")}\n").join("")
}

test "`reach`, `outages` and `watch` match the model, while nodes join and links are cut" (
  seed: u64,
) {
  var rng = random.new(seed), model = Model {}
  model.follow(edit rng)
  for _ in 0..rng.between(1, 20) {
    if rng.chance(0.1) { model.follow(edit rng) }
    model.run()
    for _ in 0..rng.below(9) { model.change(edit rng) }
    if rng.chance(0.4) { model.report(edit rng) }
  }

  expect reports(output(rules_text, model.script, seed)) == model.expected
}
