// The links between nodes, the messages that are crossing them, and the count of those messages.
import ./facts { Fact }
import ./meaning { Sending }
import ./trails { Reason }

// One direction of a link. The two can be cut separately, as radio links often fail one way.
pub data Direction { from: Text, to: Text }

pub type LinkState = working | cut

pub data Message { direction: Direction, fact: Fact, reason: Reason }

pub spec fn without_routes(messages: [Message]) -> [Sending] {
  messages.map(message => {
    Sending {
      rule: message.reason.rule,
      from: message.direction.from,
      to: message.direction.to.bytes,
      fact: message.fact,
    }
  })
}

// What became of one rule's messages.
pub data Tally {
  sent: Int = 0,
  arrived: Int = 0,
  lost: Int = 0,     // The link was cut.
  no_link: Int = 0,  // It wasn't addressed to a neighbor.
}

pub type Radio {
  pub readonly links: Map<Direction, LinkState> = Map(),
  pub readonly in_the_air: List<Message> = [],
  pub readonly tallies: Map<Text, Tally> = Map(),
}
  // Each message that a rule has sent is counted in exactly one way.
  claim every rule: Text {
    is_balanced(tally_in(@tallies, rule), count_of(@in_the_air, rule))
  }

  // So a message that doesn't arrive once it's in the air was on a link, and that link was cut.
  claim every message in @in_the_air { @links.has(message.direction) }

spec fn is_balanced(tally: Tally, in_the_air: Int) -> Bool {
  tally.sent == tally.arrived + tally.lost + tally.no_link + in_the_air
}

spec fn count_of(messages: [Message], rule: Text) -> Int {
  messages.count(message => message.reason.rule == rule)
}

// How many of a rule's messages are for a link in this state, or with none, for no link at all.
spec fn Radio.count_for(self, messages: [Message], rule: Text, state: LinkState?) -> Int {
  messages.count(message => message.reason.rule == rule and @links.get(message.direction) == state)
}

pub spec fn Radio.over_working_links(self, messages: [Message]) -> [Message] {
  messages.filter(message => @links.get(message.direction) == :working)
}

// Says that this is the radio `before`, once the messages that were `due` have had their chance to
// arrive and the others have been `sent`.
pub spec fn Radio.has_counted(self, before: Radio, due: [Message], sent: [Message]) -> Bool {
  every rule: Text {
    (was, now) = (before.tally(rule), @tally(rule))
    now.sent == was.sent + count_of(sent, rule)
      and now.arrived == was.arrived + before.count_for(due, rule, :working)
      and now.lost
        == was.lost + before.count_for(due, rule, :cut) + before.count_for(sent, rule, :cut)
      and now.no_link == was.no_link + before.count_for(sent, rule, none)
  }
}

// Says that this is the radio `before` at the end of a round in which these messages were sent.
pub spec fn Radio.is_after(self, before: Radio, sent: [Message]) -> Bool {
  identical(@links, before.links)
    and identical(@in_the_air, before.over_working_links(sent))
    and @has_counted(before, before.in_the_air, sent)
}

// The messages that a node is going to receive at the start of the next round.
pub spec fn Radio.inbox(self, name: Text) -> [Message] {
  @over_working_links(@in_the_air).filter(message => message.direction.to == name)
}

pub fn Radio.new() -> Radio { Radio {} }

pub fn Radio.tally(self, rule: Text) -> Tally { tally_in(@tallies, rule) }

fn tally_in(tallies: Map<Text, Tally>, rule: Text) -> Tally { tallies.get(rule) else Tally {} }

// Adds one direction of a link, or cuts or restores it.
pub fn Radio.set_link(edit self, direction: Direction, state: LinkState) {
  claim @has_set(old self, direction, state)

  @links[direction] = state
}

pub spec fn Radio.has_set(self, before: Radio, direction: Direction, state: LinkState) -> Bool {
  @links.get(direction) == state
    and (every other: Direction {
      other == direction or @links.get(other) == before.links.get(other)
    })
    and identical(@in_the_air, before.in_the_air)
    and identical(@tallies, before.tallies)
}

// Puts a message in the air if its link is working, and otherwise loses it.
fn Radio.send(edit self, take message: Message) {
  claim identical(@links, old @links)
  claim identical(@in_the_air, old @in_the_air + @over_working_links([old message]))
  claim @has_counted(old self, [], [old message])

  edit tally = @tallies.get_or_insert(message.reason.rule, Tally {})
  tally.sent += 1
  match @links.get(message.direction) {
    some(:working) => @in_the_air.push(message)
    some(:cut) => tally.lost += 1
    none => tally.no_link += 1
  }
}

pub fn Radio.send_all(edit self, take messages: List<Message>) {
  claim identical(@links, old @links)
  claim identical(@in_the_air, old @in_the_air + @over_working_links(old messages))
  claim @has_counted(old self, [], old messages)

  for message in take messages { @send(message) }
}

// Empties the air, and returns the messages whose links are still working.
pub fn Radio.deliver(edit self) -> List<Message> {
  claim identical(@links, old @links) and @in_the_air.is_empty()
  claim identical(result, @over_working_links(old @in_the_air))
  claim @has_counted(old self, old @in_the_air, [])

  due = replace(edit @in_the_air, [])
  var arrived = List<Message>()
  for at, message in due {
    invariant identical(@links, old @links) and @in_the_air.is_empty()
    invariant identical(arrived, (old self).over_working_links(due[..at]))
    invariant every rule: Text {
      (was, now) = ((old self).tally(rule), tally_in(@tallies, rule))
      now.sent == was.sent
        and now.no_link == was.no_link
        and now.arrived == was.arrived + (old self).count_for(due[..at], rule, :working)
        and now.lost == was.lost + (old self).count_for(due[..at], rule, :cut)
        and is_balanced(now, count_of(due, rule) - count_of(due[..at], rule))
    }

    edit tally = @tallies.get_or_insert(message.reason.rule, Tally {})
    if @links.get(message.direction) == :working {
      tally.arrived += 1
      arrived.push(message)
    } else {
      tally.lost += 1
    }
  }

  arrived
}

// Says that two radios differ in nothing but the routes of the messages that are in the air.
pub spec fn Radio.is_like(self, other: Radio) -> Bool {
  identical(@links, other.links)
    and without_routes(@in_the_air) == without_routes(other.in_the_air)
    and every rule: Text { @tally(rule) == other.tally(rule) }
}

pub proof fn inboxes_are_alike(one: Radio, other: Radio, name: Text) {
  require one.is_like(other)
  claim without_routes(one.inbox(name)) == without_routes(other.inbox(name))

  fares_alike(one, one.in_the_air, other, other.in_the_air, name)
}

pub proof fn stays_alike(
  one: Radio,
  sent: [Message],
  first: Radio,
  other: Radio,
  also_sent: [Message],
  second: Radio,
) {
  require one.is_like(other), without_routes(sent) == without_routes(also_sent)
  require first.is_after(one, sent), second.is_after(other, also_sent)
  claim first.is_like(second)

  fares_alike(one, sent, other, also_sent, "")
  prove every rule: Text { first.tally(rule) == second.tally(rule) } by {
    fares_alike(one, sent, other, also_sent, rule)
    fares_alike(one, one.in_the_air, other, other.in_the_air, rule)
  }
}

// `name` may be that of a node or of a rule.
proof fn fares_alike(one: Radio, messages: [Message], other: Radio, others: [Message], name: Text) {
  require identical(one.links, other.links), without_routes(messages) == without_routes(others)
  claim without_routes(one.over_working_links(messages))
    == without_routes(other.over_working_links(others))
  claim without_routes(
    one.over_working_links(messages).filter(message => message.direction.to == name)
  )
    == without_routes(
      other.over_working_links(others).filter(message => message.direction.to == name)
    )
  claim count_of(messages, name) == count_of(others, name)
  claim every state: LinkState? {
    one.count_for(messages, name, state) == other.count_for(others, name, state)
  }

  if messages.size > 0 {
    last = messages.size - 1
    prove without_routes(messages)[last] == without_routes(others)[last]
    prove messages[last].direction == others[last].direction
    fares_alike(one, messages[..last], other, others[..last], name)
  }
}
