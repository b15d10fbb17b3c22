// The links between nodes, the messages that are crossing them, and the count of those messages.
import ./facts { Fact }
import ./trails { Reason }

// One direction of a link. The two can be cut separately, as radio links often fail one way.
pub data Direction { from: Text, to: Text }

pub type LinkState = working | cut

pub data Message { direction: Direction, fact: Fact, reason: Reason }

// What became of one rule's messages.
pub data Tally {
  sent: Int = 0,
  arrived: Int = 0,
  lost: Int = 0,     // The link was cut.
  no_link: Int = 0,  // It wasn't addressed to a neighbor.
}

pub type Radio {
  pub readonly links: Map<Direction, LinkState> = Map(),
  pub readonly in_the_air: List<Message> = [],
  pub readonly tallies: Map<Text, Tally> = Map(),
}
  // Each message that a rule has sent is counted in exactly one way.
  claim every rule: Text {
    is_balanced(tally_in(@tallies, rule), count_of(@in_the_air, rule))
  }

spec fn is_balanced(tally: Tally, in_the_air: Int) -> Bool {
  tally.sent == tally.arrived + tally.lost + tally.no_link + in_the_air
}

spec fn count_of(messages: [Message], rule: Text) -> Int {
  messages.count(message => message.reason.rule == rule)
}

pub fn Radio.new() -> Radio { Radio {} }

pub fn Radio.tally(self, rule: Text) -> Tally { tally_in(@tallies, rule) }

fn tally_in(tallies: Map<Text, Tally>, rule: Text) -> Tally { tallies.get(rule) else Tally {} }

// Adds one direction of a link, or cuts or restores it.
pub fn Radio.set_link(edit self, direction: Direction, state: LinkState) {
  claim @links.get(direction) == state
  claim every other: Direction {
    other == direction or @links.get(other) == (old @links).get(other)
  }

  claim identical(self, Radio { ..old self, links: @links })

  @links[direction] = state
}

// Puts a message in the air if its link is working, and otherwise loses it.
pub fn Radio.send(edit self, take message: Message) {
  claim identical(@links, old @links)
  claim @in_the_air
    == if @links.get(old message.direction) == :working {
      old @in_the_air + [old message]
    } else {
      old @in_the_air
    }

  claim every rule: Text {
    @tally(rule).sent
      == (old self).tally(rule).sent + if rule == old message.reason.rule { 1 } else { 0 }
  }

  edit tally = @tallies.get_or_insert(message.reason.rule, Tally {})
  tally.sent += 1
  match @links.get(message.direction) {
    some(:working) => @in_the_air.push(message)
    some(:cut) => tally.lost += 1
    none => tally.no_link += 1
  }
}

// Empties the air, and returns the messages whose links are still working.
pub fn Radio.deliver(edit self) -> List<Message> {
  claim identical(@links, old @links) and @in_the_air.is_empty()
  claim result == (old @in_the_air).filter(message => @links.get(message.direction) == :working)
  claim every rule: Text { @tally(rule).sent == (old self).tally(rule).sent }
  claim every rule: Text {
    @tally(rule).arrived == (old self).tally(rule).arrived + count_of(result, rule)
  }

  due = replace(edit @in_the_air, [])
  var arrived = List<Message>()
  for at, message in due {
    invariant identical(@links, old @links) and @in_the_air.is_empty()
    invariant arrived == due[..at].filter(each => @links.get(each.direction) == :working)
    invariant every rule: Text {
      tally_in(@tallies, rule).sent == (old self).tally(rule).sent
        and tally_in(@tallies, rule).arrived
          == (old self).tally(rule).arrived + count_of(arrived, rule)
        and is_balanced(tally_in(@tallies, rule), count_of(due, rule) - count_of(due[..at], rule))
    }

    edit tally = @tallies.get_or_insert(message.reason.rule, Tally {})
    if @links.get(message.direction) == :working {
      tally.arrived += 1
      arrived.push(message)
    } else {
      tally.lost += 1
    }
  }

  arrived
}
