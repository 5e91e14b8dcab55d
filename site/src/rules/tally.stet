// Adds up the members' stories.
import ./clock { day, run_days }
import ./entry { Entry }
import ./mailbox { Rank }
import ./plan { Outlet }
import ./story { Story }

// All but `entry_count` count people, each by their latest entry.
pub type Ledger {
  pub readonly entered: Int,
  pub readonly entry_count: Int,
  pub readonly waiting: Int,
  pub readonly finished: Int,
  pub readonly removed: Int,
}
  // Everyone who entered a campaign is counted exactly once.
  claim @entered == @waiting + @finished + @removed

pub fn ledger(stories: [Story], rank: Rank) -> Ledger {
  require stories.all(story => rank < story.entries_by_rank.size)
  claim result.entered == stories.count(story => not story.entries_by_rank[rank].is_empty())
  claim result.entry_count == stories.sum(story => story.entries_by_rank[rank].size)
  claim result.waiting
    == stories.count(story => story.entries_by_rank[rank].last()?.status == :waiting)
  claim result.finished
    == stories.count(story => story.entries_by_rank[rank].last()?.status == :finished)
  claim result.removed
    == stories.count(story => story.entries_by_rank[rank].last()?.status == :removed)

  var entered = 0, entry_count = 0, waiting = 0, finished = 0, removed = 0
  for story in stories {
    entry = story.entries_by_rank[rank].last() else continue
    entered += 1
    entry_count += story.entries_by_rank[rank].size
    match entry.status {
      :waiting => waiting += 1
      :finished => finished += 1
      :removed => removed += 1
    }
  }

  Ledger { entered, entry_count, waiting, finished, removed }
}

// What happened at one card, over every entry. `delayed` counts the sent messages that went late.
pub data Flow {
  passed_next: Int = 0,
  passed_otherwise: Int = 0,
  waiting: Int = 0,
  removed: Int = 0,
  sent: Int = 0,
  delayed: Int = 0,
  dropped: Int = 0,
}

pub fn Flow.passed(self) -> Int { @passed_next + @passed_otherwise }

pub fn Flow.arrived(self) -> Int { @passed() + @waiting + @removed }

pub type Traffic { flows: Map<Int, Flow> = Map() }

pub fn Traffic.new(stories: [Story]) -> Traffic {
  var traffic = Traffic {}
  for story in stories {
    for entries in story.entries_by_rank { traffic.add_entries(entries) }
    traffic.add_messages(story)
  }

  traffic
}

pub fn Traffic.at(self, card: Int) -> Flow { @flows.get(card) else Flow {} }

pub fn Traffic.through(self, outlet: Outlet) -> Int {
  flow = @at(outlet.card)
  if outlet.branch == :next { flow.passed_next } else { flow.passed_otherwise }
}

fn Traffic.add_entries(edit self, entries: [Entry]) {
  for entry in entries {
    for outlet in entry.trail {
      edit flow = @flows.get_or_insert(outlet.card, Flow {})
      if outlet.branch == :next { flow.passed_next += 1 } else { flow.passed_otherwise += 1 }
    }

    edit last = @flows.get_or_insert(entry.card, Flow {})
    if entry.status == :waiting { last.waiting += 1 }
    if entry.status == :removed { last.removed += 1 }
  }
}

fn Traffic.add_messages(edit self, story: Story) {
  for message in story.mailbox.sent {
    edit flow = @flows.get_or_insert(message.letter.card, Flow {})
    flow.sent += 1
    if message.is_late() { flow.delayed += 1 }
  }

  for drop in story.mailbox.dropped { @flows.get_or_insert(drop.letter.card, Flow {}).dropped += 1 }
}

// For each day of the run, how many messages each campaign sent.
pub fn sent_by_day(stories: [Story], campaign_count: Size) -> List<List<Int>> {
  var days = List.filled(run_days, List.filled(campaign_count, 0))
  for story in stories {
    for message in story.mailbox.sent { days[message.at / day][message.letter.rank] += 1 }
  }

  days
}
