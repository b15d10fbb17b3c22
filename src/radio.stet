// The links between nodes, the messages that are crossing them, and the count of those messages.
part spec/journeys

import ./facts { Fact }
import ./spec/meaning { Sending }
import ./trails { Reason }

// One direction of a link. The two can be cut separately, as radio links often fail one way.
pub data Direction { from: Text, to: Text }

pub type LinkState = working | cut

// How many rounds after it's sent a message arrives.
pub type Delay = Int where 1 <= it <= longest_delay

pub const longest_delay = 1000

pub data Message {
  direction: Direction,
  fact: Fact,
  reason: Reason,
  rule_at: Size,  // How many rules are above its own in the file.
}

pub spec fn without_routes(messages: [Message]) -> [Sending] {
  messages.map(message => {
    Sending {
      rule: message.reason.rule,
      from: message.direction.from,
      to: message.direction.to.bytes,
      fact: message.fact,
    }
  })
}

// What became of one rule's messages.
pub data Tally {
  sent: Int = 0,
  arrived: Int = 0,
  lost: Int = 0,     // The link was cut.
  no_link: Int = 0,  // It wasn't addressed to a neighbor.
}

pub fn Tally.in_the_air(self) -> Int { @sent - @arrived - @lost - @no_link }

pub type Radio {
  pub readonly links: Map<Direction, LinkState> = Map(),
  delays: Map<Direction, Delay> = Map(),

  // The messages that are due in the next round, those that are due in the one after, and so on.
  // Each round's are in the order in which they were sent.
  in_the_air: List<List<Message>> = [],

  // Only a round that follows a cut has to go over all that's in the air.
  has_new_cut: Bool = false,
  pub readonly tallies: Map<Text, Tally> = Map(),
}
  // Each message that a rule has sent is counted in exactly one way.
  claim every rule: Text {
    is_balanced(tally_in(@tallies, rule), @in_the_air.sum(due => count_of(due, rule)))
  }

  claim @in_the_air.size <= longest_delay

  // So a message that doesn't arrive once it's in the air was on a link, and that link was cut.
  claim every due in @in_the_air {
    every message in due {
      @links.get(message.direction) is some(state) and (state == :working or @has_new_cut)
    }
  }

spec fn is_balanced(tally: Tally, in_the_air: Int) -> Bool {
  tally.sent == tally.arrived + tally.lost + tally.no_link + in_the_air
}

spec fn count_of(messages: [Message], rule: Text) -> Int {
  messages.count(message => message.reason.rule == rule)
}

// How many of a rule's messages are for a link in this state, or with none, for no link at all.
spec fn Radio.count_for(self, messages: [Message], rule: Text, state: LinkState?) -> Int {
  messages.count(message => message.reason.rule == rule and @links.get(message.direction) == state)
}

pub spec fn Radio.over_working_links(self, messages: [Message]) -> [Message] {
  messages.filter(message => @links.get(message.direction) == :working)
}

// The messages that are going to arrive this many rounds from now, unless their links are cut.
pub spec fn Radio.due_in(self, rounds: Int) -> [Message] { @in_the_air.get(rounds - 1) else [] }

// Those of these messages that would set out with this delay, if they were sent now.
spec fn Radio.setting_out(self, messages: [Message], delay: Int) -> [Message] {
  @over_working_links(messages).filter(message => (@delays.get(message.direction) else 1) == delay)
}

// How many of a rule's messages are on their way over links that have just been cut.
spec fn Radio.count_cut_off(self, rule: Text) -> Int {
  @in_the_air.sum(due => @count_for(due, rule, :cut))
}

// Says that this is the radio `before`, once these messages have been sent.
pub spec fn Radio.has_sent(self, before: Radio, sent: [Message]) -> Bool {
  identical(@links, before.links)
    and identical(@delays, before.delays)
    and (every rounds: Delay {
      identical(@due_in(rounds), before.due_in(rounds) + before.setting_out(sent, rounds))
    })
    and every rule: Text {
      (was, now) = (before.tally(rule), @tally(rule))
      now.sent == was.sent + count_of(sent, rule)
        and now.arrived == was.arrived
        and now.lost == was.lost + before.count_for(sent, rule, :cut)
        and now.no_link == was.no_link + before.count_for(sent, rule, none)
    }
}

// Says that this is the radio `before` at the end of a round in which these messages were sent.
// Whatever was on its way over a working link is a round closer.
pub spec fn Radio.is_after(self, before: Radio, sent: [Message]) -> Bool {
  identical(@links, before.links)
    and identical(@delays, before.delays)
    and (every rounds: Delay {
      identical(
        @due_in(rounds),
        before.over_working_links(before.due_in(rounds + 1)) + before.setting_out(sent, rounds),
      )
    })
    and every rule: Text {
      (was, now) = (before.tally(rule), @tally(rule))
      now.sent == was.sent + count_of(sent, rule)
        and now.arrived == was.arrived + before.count_for(before.due_in(1), rule, :working)
        and now.lost == was.lost + before.count_cut_off(rule) + before.count_for(sent, rule, :cut)
        and now.no_link == was.no_link + before.count_for(sent, rule, none)
    }
}

pub proof fn adds_only_what_was_sent(before: Radio, sent: [Message], after: Radio) {
  require after.is_after(before, sent)
  claim every rounds: Delay {
    every message in after.due_in(rounds) {
      (any earlier in before.due_in(rounds + 1) { identical(earlier, message) })
        or any new in sent { identical(new, message) }
    }
  }
}

// The messages that a node is going to receive at the start of the next round.
pub spec fn Radio.inbox(self, name: Text) -> [Message] {
  @over_working_links(@due_in(1)).filter(message => message.direction.to == name)
}

pub fn Radio.new() -> Radio { Radio {} }

pub fn Radio.tally(self, rule: Text) -> Tally { tally_in(@tallies, rule) }

fn tally_in(tallies: Map<Text, Tally>, rule: Text) -> Tally { tallies.get(rule) else Tally {} }

// Adds one direction of a link, or cuts or restores it.
pub fn Radio.set_link(edit self, direction: Direction, state: LinkState) {
  claim @has_set(old self, direction, state)

  @links[direction] = state
  if state == :cut { @has_new_cut = true }
}

pub spec fn Radio.has_set(self, before: Radio, direction: Direction, state: LinkState) -> Bool {
  @links.get(direction) == state
    and (every other: Direction {
      other == direction or @links.get(other) == before.links.get(other)
    })
    and identical(@delays, before.delays)
    and identical(@in_the_air, before.in_the_air)
    and identical(@tallies, before.tallies)
}

// Sets the delay of the messages that are sent in one direction from now on.
pub fn Radio.set_delay(edit self, direction: Direction, delay: Delay) {
  claim @has_set_delay(old self, direction, delay)

  @delays[direction] = delay
}

pub spec fn Radio.has_set_delay(self, before: Radio, direction: Direction, delay: Delay) -> Bool {
  @delays.get(direction) == delay
    and (every other: Direction {
      other == direction or @delays.get(other) == before.delays.get(other)
    })
    and identical(@links, before.links)
    and identical(@in_the_air, before.in_the_air)
    and identical(@tallies, before.tallies)
}

// Puts a message in the air if its link is working, and otherwise loses it.
fn Radio.send(edit self, take message: Message) {
  claim @has_sent(old self, [old message])

  edit tally = @tallies.get_or_insert(message.reason.rule, Tally {})
  tally.sent += 1
  match @links.get(message.direction) {
    some(:working) => {
      delay = @delays.get(message.direction) else 1
      @in_the_air.grow_to(delay, [])
      @in_the_air[delay - 1].push(message)
    }
    some(:cut) => tally.lost += 1
    none => tally.no_link += 1
  }
}

pub fn Radio.send_all(edit self, take messages: List<Message>) {
  claim @has_sent(old self, old messages)

  for message in take messages { @send(message) }
}

// Begins a round. It loses all that's on a cut link, and returns the other messages that are due.
pub fn Radio.deliver(edit self) -> List<Message> {
  claim @is_after(old self, [])
  claim identical(result, @over_working_links((old self).due_in(1)))

  @lose_cut_off()
  if @in_the_air.is_empty() { return [] }
  arrived = @in_the_air.remove(0)
  count_arrivals(arrived, edit @tallies)
  arrived
}

fn count_arrivals(arrived: [Message], edit tallies: Map<Text, Tally>) {
  claim every rule: Text {
    tally_in(tallies, rule).has_gained(tally_in(old tallies, rule), count_of(arrived, rule), 0)
  }

  for message in arrived {
    tallies.get_or_insert(message.reason.rule, Tally {}).arrived += 1
  }
}

spec fn Tally.has_gained(self, before: Tally, arrived: Int, lost: Int) -> Bool {
  @sent == before.sent
    and @arrived == before.arrived + arrived
    and @lost == before.lost + lost
    and @no_link == before.no_link
}

// Loses the messages that are on cut links, however far they still have to go.
fn Radio.lose_cut_off(edit self) {
  spec before = old self
  claim identical(@links, before.links) and identical(@delays, before.delays)
  claim @in_the_air.size == before.in_the_air.size
  claim every at, due in @in_the_air {
    identical(due, before.over_working_links(before.in_the_air[at]))
  }

  claim every rule: Text {
    @tally(rule).has_gained(before.tally(rule), 0, before.count_cut_off(rule))
  }

  if not @has_new_cut { return }
  for at in 0..@in_the_air.size {
    invariant every index, due in before.in_the_air {
      identical(@in_the_air[index], if index < at { before.over_working_links(due) } else { due })
    }

    invariant every rule: Text {
      lost = before.in_the_air[..at].sum(due => before.count_for(due, rule, :cut))
      tally_in(@tallies, rule).has_gained(before.tally(rule), 0, lost)
    }

    lose_from(edit @in_the_air[at], @links, edit @tallies)
  }

  @has_new_cut = false
}

fn lose_from(
  edit due: List<Message>,
  links: Map<Direction, LinkState>,
  edit tallies: Map<Text, Tally>,
) {
  claim identical(due, (old due).filter(message => links.get(message.direction) != :cut))
  claim every rule: Text {
    lost = (old due).count(
      message => message.reason.rule == rule and links.get(message.direction) == :cut
    )
    tally_in(tallies, rule).has_gained(tally_in(old tallies, rule), 0, lost)
      and count_of(due, rule) == count_of(old due, rule) - lost
  }

  messages = replace(edit due, [])
  for message in take messages {
    if links.get(message.direction) == :cut {
      tallies.get_or_insert(message.reason.rule, Tally {}).lost += 1
    } else {
      due.push(message)
    }
  }
}

// Says that two radios differ in nothing but the routes of the messages that are in the air.
pub spec fn Radio.is_like(self, other: Radio) -> Bool {
  identical(@links, other.links)
    and identical(@delays, other.delays)
    and (every rounds: Delay {
      without_routes(@due_in(rounds)) == without_routes(other.due_in(rounds))
    })
    and every rule: Text { @tally(rule) == other.tally(rule) }
}

pub proof fn inboxes_are_alike(one: Radio, other: Radio, name: Text) {
  require one.is_like(other)
  claim without_routes(one.inbox(name)) == without_routes(other.inbox(name))

  fares_alike(one, one.due_in(1), other, other.due_in(1), name)
}

pub proof fn stays_alike(
  one: Radio,
  sent: [Message],
  first: Radio,
  other: Radio,
  also_sent: [Message],
  second: Radio,
) {
  require one.is_like(other), without_routes(sent) == without_routes(also_sent)
  require first.is_after(one, sent), second.is_after(other, also_sent)
  claim first.is_like(second)

  prove every rounds: Delay {
    without_routes(first.due_in(rounds)) == without_routes(second.due_in(rounds))
  } by {
    fares_alike(one, one.due_in(rounds + 1), other, other.due_in(rounds + 1), "")
    sets_out_alike(one, sent, other, also_sent, rounds)
  }

  prove every rule: Text { first.tally(rule) == second.tally(rule) } by {
    fares_alike(one, sent, other, also_sent, rule)
    fares_alike(one, one.due_in(1), other, other.due_in(1), rule)
    loses_alike(one, other, rule, longest_delay)
  }
}

proof fn loses_alike(one: Radio, other: Radio, rule: Text, rounds: Size) {
  require one.is_like(other), rounds <= longest_delay
  claim one.in_the_air.first_items(rounds).sum(due => one.count_for(due, rule, :cut))
    == other.in_the_air.first_items(rounds).sum(due => other.count_for(due, rule, :cut))

  if rounds > 0 {
    fares_alike(one, one.due_in(rounds), other, other.due_in(rounds), rule)
    loses_alike(one, other, rule, rounds - 1)
  }
}

proof fn sets_out_alike(
  one: Radio,
  messages: [Message],
  other: Radio,
  others: [Message],
  delay: Delay,
) {
  require identical(one.links, other.links), identical(one.delays, other.delays)
  require without_routes(messages) == without_routes(others)
  claim without_routes(one.setting_out(messages, delay))
    == without_routes(other.setting_out(others, delay))

  if messages.size > 0 {
    last = messages.size - 1
    prove without_routes(messages)[last] == without_routes(others)[last]
    prove messages[last].direction == others[last].direction
    sets_out_alike(one, messages[..last], other, others[..last], delay)
  }
}

// `name` may be that of a node or of a rule.
proof fn fares_alike(one: Radio, messages: [Message], other: Radio, others: [Message], name: Text) {
  require identical(one.links, other.links), without_routes(messages) == without_routes(others)
  claim without_routes(one.over_working_links(messages))
    == without_routes(other.over_working_links(others))
  claim without_routes(
    one.over_working_links(messages).filter(message => message.direction.to == name)
  )
    == without_routes(
      other.over_working_links(others).filter(message => message.direction.to == name)
    )
  claim count_of(messages, name) == count_of(others, name)
  claim every state: LinkState? {
    one.count_for(messages, name, state) == other.count_for(others, name, state)
  }

  if messages.size > 0 {
    last = messages.size - 1
    prove without_routes(messages)[last] == without_routes(others)[last]
    prove messages[last].direction == others[last].direction
    fares_alike(one, messages[..last], other, others[..last], name)
  }
}
