import ./fixtures { no_limits }

fn Mailbox.post_for(edit self, due: Hour, rank: Rank, card: Int) {
  @post(Letter { rank, entry_index: 0, card, reached_at: @now, due })
}

fn Mailbox.post_now(edit self, rank: Rank, card: Int) { @post_for(@now, rank, card) }

fn deliver_all(edit mailbox: Mailbox) {
  while not mailbox.pending.is_empty() { _ = mailbox.deliver() }
}

test "after quiet hours the higher priority goes first, though it came later" {
  var mailbox = Mailbox(Policy { ..no_limits, quiet_from: 21, quiet_until: 8 }, none)
  mailbox.post_now(2, 20)
  expect mailbox.deliver() is none
  mailbox.post_now(0, 10)
  deliver_all(edit mailbox)

  expect mailbox.sent.map(message => (message.letter.card, message.at)) == [(10, 8), (20, 9)]
  expect mailbox.sent[1].letter.holds
    == [Hold { since: 0, obstacle: :quiet_hours }, Hold { since: 8, obstacle: :outranked(0) }]
}

test "the cap counts the last seven days, and doesn't start over on Monday" {
  var mailbox = Mailbox(Policy { ..no_limits, weekly_cap: 2 }, none)
  for hour in [150, 160, 170] {
    mailbox.skip_to(hour)
    mailbox.post_now(0, 1)
    deliver_all(edit mailbox)
  }

  expect mailbox.sent.map(message => message.at) == [150, 160, 150 + week]
  expect mailbox.sent[2].letter.holds == [Hold { since: 170, obstacle: :cap_reached }]
}

test "an earlier hour's cap goes by the week before it, whatever has been sent since" {
  var mailbox = Mailbox(Policy { ..no_limits, weekly_cap: 2 }, none)
  for hour in [10, 20, 178, 400] {
    mailbox.skip_to(hour)
    mailbox.post_now(0, 1)
    deliver_all(edit mailbox)
  }

  full_hours = List.filled_by(401, hour => hour).filter(hour => mailbox.is_full(hour))
  expect full_hours == List.filled_by(157, i => 21 + i) + List.filled_by(9, i => 179 + i)
  expect mailbox.cap_fillers(177).map(message => message.at) == [10, 20]
  expect mailbox.cap_fillers(179).map(message => message.at) == [20, 178]
}

test "a cap of zero lets nothing through" {
  var mailbox = Mailbox(Policy { ..no_limits, weekly_cap: 0 }, none)
  mailbox.post_now(0, 1)
  expect mailbox.deliver() is none
}

test "nothing is sent in the very hour of unsubscribing" {
  var mailbox = Mailbox(no_limits, 1)
  mailbox.post_now(0, 1)
  mailbox.post_now(1, 2)
  expect mailbox.deliver() == 0
  expect mailbox.deliver() is none
}

test "a withdrawn letter makes way for the next" {
  var mailbox = Mailbox(no_limits, none)
  mailbox.post_now(1, 2)
  mailbox.post_now(0, 1)
  mailbox.withdraw(0, :worked_out)
  expect mailbox.deliver() == 1
  expect mailbox.dropped.map(drop => (drop.letter.card, drop.reason)) == [(1, :worked_out)]
}

test "a letter that isn't due is neither held up nor in anyone's way" {
  var mailbox = Mailbox(Policy { ..no_limits, quiet_until: 2 }, none)
  mailbox.post_for(5, 0, 10)
  mailbox.post_now(1, 20)
  mailbox.post_for(4, 2, 30)
  deliver_all(edit mailbox)
  expect mailbox.sent.map(message => (message.letter.card, message.at, message.letter.holds.size))
    == [(20, 2, 1), (30, 4, 0), (10, 5, 0)]
}

test "hours are skipped only until a letter comes due" {
  var mailbox = Mailbox(no_limits, none)
  mailbox.post_for(17, 0, 10)
  for (wanted, reached) in [(9, 9), (99, 17), (99, 17)] {
    mailbox.skip_to(wanted)
    expect mailbox.now == reached
  }
}
