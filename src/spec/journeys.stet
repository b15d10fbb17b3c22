// Proves when a message arrives, over a whole run in which links and delays may change at any time.
part of radio

// The radio as a round began and ended, and what the nodes sent in it.
pub spec data Played { start: Radio, sent: List<Message>, end: Radio }

// A run begins with nothing in the air, and the script's changes leave the air alone.
pub spec fn is_run(run: [Played]) -> Bool {
  every at, round in run {
    round.end.is_after(round.start, round.sent)
      and identical(round.start.in_the_air, if at == 0 { [] } else { run[at - 1].end.in_the_air })
  }
}

// A round delivers one copy of a message for each time that it was sent just its delay earlier, if
// its link has worked ever since. So none is early, late or repeated, and none crosses a cut.
pub proof fn arrives_once_and_on_time(run: [Played], message: Message, due: Size) {
  require is_run(run), due < run.size
  claim copies(run[due].start.over_working_links(run[due].start.due_in(1)), message)
    == sent_to_arrive(run, message, due, due)

  is_on_its_way(run, message, due, due)
}

pub spec fn copies(messages: [Message], message: Message) -> Int {
  messages.count(each => identical(each, message))
}

// How many of the copies that were sent before the round `now` ought to arrive in the round `due`.
pub spec fn sent_to_arrive(run: [Played], message: Message, now: Int, due: Int) -> Int {
  at = now - 1
  if at < 0 or at >= run.size { return 0 }
  delay = run[at].start.delays.get(message.direction) else 1
  arrives = at + delay == due and works_throughout(run, message.direction, at, due)
  sent_to_arrive(run, message, at, due) + if arrives { copies(run[at].sent, message) } else { 0 }
}

spec fn works_throughout(run: [Played], direction: Direction, first: Int, last: Int) -> Bool {
  every at, round in run {
    if first <= at <= last { round.start.links.get(direction) == :working }
  }
}

proof fn is_on_its_way(run: [Played], message: Message, now: Size, due: Size) {
  require is_run(run), now <= due < run.size
  claim sent_to_arrive(run, message, now, due)
    == if works_throughout(run, message.direction, now, due) {
      copies(run[now].start.due_in(due - now + 1), message)
    } else {
      0
    }

  if now > 0 {
    is_on_its_way(run, message, now - 1, due)
    comes_closer(run[now - 1], message, due - now + 1)
  }
}

proof fn comes_closer(round: Played, message: Message, rounds: Int) {
  require round.end.is_after(round.start, round.sent), rounds >= 1

  spec delay = round.start.delays.get(message.direction) else 1
  claim copies(round.end.due_in(rounds), message)
    == if round.start.links.get(message.direction) == :working {
      copies(round.start.due_in(rounds + 1), message)
        + if delay == rounds { copies(round.sent, message) } else { 0 }
    } else {
      0
    }
}
