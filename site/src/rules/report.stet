// Runs the whole crowd through a plan, and gathers all that the page shows about it.
import ./clock { Hour }
import ./entry { entry_hour }
import ./mailbox { Rank, Sent }
import ./member { Member }
import ./plan { Campaign, Plan }
import ./story { Story, run }
import ./tally { Ledger, Traffic }
import ./verdict { Mood, Tolerance, Verdict, judge }

pub data Totals { pestered: Int, forgotten: Int, sent: Int, delayed: Int, dropped: Int }

// `campaigns` and `ledgers` go by rank, and `stories` and `verdicts` are in the members' order.
pub data Report {
  campaigns: List<Campaign>,
  ledgers: List<Ledger>,
  stories: List<Story>,
  verdicts: List<Verdict>,
  traffic: Traffic,
}

pub fn Report.new(plan: Plan, members: [Member], tolerance: Tolerance, until: Hour) -> Report {
  require plan.is_sound()

  // Each member's mailbox keeps this plan's limits, and knows when that member unsubscribes.
  claim result.stories.size == members.size
  claim every index, story in result.stories {
    story.mailbox.policy == plan.policy
      and story.mailbox.unsubscribed_at == members[index].unsubscribed_at
  }

  // Each story is its own member's, and runs right up to `until`.
  claim every index, story in result.stories {
    story.member == members[index] and story.until == until and story.mailbox.now == max(until, 0)
  }

  // A member has an entry in just the campaigns whose triggers have fired for them.
  claim result.campaigns == plan.campaigns()
  claim every story in result.stories { story.entries_by_rank.size == result.campaigns.size }
  claim every index, story in result.stories {
    every rank, campaign in result.campaigns {
      story.entries_by_rank[rank].first()?.entered_at
        == entry_hour(campaign.trigger.event, members[index], until)
    }
  }

  // Each story keeps the rules that story.stet spells out.
  claim every story in result.stories { story.repeats_when_due(result.campaigns) }
  claim every story in result.stories { story.repeats_within_limits(result.campaigns) }
  claim every story in result.stories { story.drops_for_cause(plan, result.campaigns) }
  claim every story in result.stories { story.drops_as_a_last_resort() }
  claim every story in result.stories { story.sends_in_time(plan, result.campaigns) }
  claim every story in result.stories { story.keeps_set_times(plan) }
  claim every story in result.stories { story.posts_as_wired(plan, result.campaigns) }
  claim every story in result.stories { story.has_true_statuses(plan, result.campaigns) }

  // Each campaign's ledger accounts for just the members who entered it, each under the status of
  // their latest entry.
  claim result.ledgers.size == plan.campaigns().size
  claim every rank, ledger in result.ledgers {
    ledger.waiting
        == result.stories.count(story => story.entries_by_rank[rank].last()?.status == :waiting)
      and ledger.finished
        == result.stories.count(story => story.entries_by_rank[rank].last()?.status == :finished)
      and ledger.removed
        == result.stories.count(story => story.entries_by_rank[rank].last()?.status == :removed)
  }

  claim every rank, ledger in result.ledgers {
    ledger.waiting + ledger.finished + ledger.removed
      == result.stories.count(story => not story.entries_by_rank[rank].is_empty())
  }

  claim every rank, ledger in result.ledgers {
    ledger.entry_count == result.stories.sum(story => story.entries_by_rank[rank].size)
  }

  campaigns = plan.campaigns()
  stories = members.map(member => run(plan, member, until))
  ledgers = List.filled_by(campaigns.size, rank => tally.ledger(stories, rank))
  verdicts = stories.map(story => judge(story, tolerance))
  traffic = Traffic(stories)

  Report { campaigns, ledgers, stories, verdicts, traffic }
}

pub fn Report.totals(self) -> Totals {
  Totals {
    pestered: @verdicts.count(verdict => verdict.mood.is_pestered()),
    forgotten: @verdicts.count(verdict => verdict.mood.is_forgotten()),
    sent: @stories.sum(story => story.mailbox.sent.size),
    delayed: @stories.sum(story => story.mailbox.sent.count(message => message.is_late())),
    dropped: @stories.sum(story => story.mailbox.dropped.size),
  }
}

pub fn Report.has_repeats(self) -> Bool { @campaigns.any(campaign => campaign.trigger.repeats()) }

pub fn Report.members_who_are(self, mood: Mood) -> List<Size> {
  var indexes = List<Size>()
  for index, verdict in @verdicts {
    if verdict.mood == mood { indexes.push(index) }
  }

  indexes
}

// The campaigns that most often make up a pestered member's worst burst, and for how many members.
pub fn Report.usual_collision(self) -> (List<Rank>, Int)? {
  var counts = Map<List<Rank>, Int>()
  for verdict in @verdicts {
    if not verdict.mood.is_pestered() { continue }
    var ranks = List<Rank>()
    for message in verdict.burst {
      if not ranks.has(message.letter.rank) { ranks.push(message.letter.rank) }
    }

    counts.get_or_insert(ranks.sorted(), 0) += 1
  }

  most_common(counts)
}

// The card whose message forgotten members most often got last before their silence, and for how
// many members. The card is none for those who had heard nothing.
pub fn Report.usual_last_word(self) -> (Int?, Int)? {
  var counts = Map<Int?, Int>()
  for index, verdict in @verdicts {
    if not verdict.mood.is_forgotten() { continue }
    last: read Sent? =
      @stories[index].mailbox.sent.last_where(message => message.at <= verdict.silence.from)
    counts.get_or_insert(last?.letter.card, 0) += 1
  }

  most_common(counts)
}

fn most_common<K: Key + Copy>(counts: Map<K, Int>) -> (K, Int)? {
  counts.map((choice, count) => (choice, count)).max_by(((_, count)) => count)
}
