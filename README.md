# Member Message Journeys

A fitness startup's welcome, comeback and renewal campaigns were each designed alone, and alone none
of them pesters anyone. This page runs 300 made-up members through all of them at once, for eight
weeks, and shows who gets pestered and who is forgotten. Every change runs them again.

It's written in Stet, and has no server. Stet's pages are experimental, and this one has been tried
only in Chromium.

    stet run --watch    # serves it at http://127.0.0.1:8080, and needs Node 22.15 or later
    stet test           # needs Chromium too
    stet prove
    stet release        # writes the site to site/dist

## Using it

- **Wire campaigns on the canvas.** Click a card to change it. Drag from the dot beneath a card to
  wire it to another, or to a new one. A wire's number is how many passed, and clicking it adds a
  card there or cuts the wire.
- **Let a campaign repeat** by giving its trigger more than one entry.
- **Pick a message's hour** with "Send at" on its card.
- **Set the shared rules:** the order of priority, quiet hours and the weekly cap.
- **Open an inbox** by a face, or by a name under Members. It gives the reasons for each delayed or
  dropped message, and the canvas shows the way that the member took.
- **Members** lists everyone's Sent, Delayed, Dropped and Silence. The headings stay in view, and in a
  narrow window each figure has its label beside it.
- **Replay** the eight weeks, or drag along the chart to stop the whole page on one day.
- **Examples** has a better plan to compare with. The browser keeps just one plan, so the page asks
  before it replaces yours, and then offers yours there as "My replaced plan". A plan can be
  downloaded and opened again.
- **Keys:** Ctrl+Z undoes, and Escape cancels a drag or typing. Delete or Backspace removes the
  selected card and says so, but not while a menu or a question is open, or under Members. The arrows
  move the card that has the focus, or the view if the canvas has it.

## The rules that it keeps

### Proved

These hold for every run that the page makes, with any plan and any members. An *entry* is one
member's trip through one campaign, and the rules hold across all of a member's entries. The claims
are in `site/src/rules`, and `Report.new` is the place to start reading them.

Sending:

- No member gets a message in or after the hour when they unsubscribe.
- No member gets a message during quiet hours.
- No member gets more messages than the cap in any seven days.
- The higher priority wins. A message never goes while one of higher priority is due to that member.
- A message with a time never goes before that time has come round, counting from when the member
  reached its card. It comes due at that time, at most a day after they reached the card. A message
  with no time comes due in the hour when they reach it, or the next.
- A message is never held for longer than its card allows, counting from when it came due.
- A message is dropped only when its last hour comes and it still can't go, or the member
  unsubscribes, or a workout ends its entry.
- Each hour that a message is held has a true reason noted: quiet hours, a full cap, or a higher
  priority that went in that hour.
- A message whose hold runs out has a true reason for that last hour too: the cap if it was full, else
  quiet hours, else the campaign that went instead. That claim is on `inbox.lines`.

Entering and leaving:

- A member first enters a campaign in the first hour when its trigger applies to them, if they're
  still subscribed. They enter again in the first hour that "Entering a campaign again" allows, and at
  no other time.
- Nobody is in a campaign twice at once, or enters it before their rest is over, or more often than
  it allows. Nobody enters twice by joining or renewing.
- An entry starts at its campaign's trigger, and moves only along wires. Each message that it reaches
  has that campaign's priority, and is counted exactly once as sent, dropped, still held or scheduled.
- A member is removed in the first hour when they do something that ends their entry, and it sends
  them nothing from then on. A workout in the very hour of entering doesn't end it.
- Everyone who entered a campaign is counted exactly once, by their latest entry, as waiting, finished
  or removed. Those who are waiting are at a wait or a message. The campaign's count of entries has
  every entry once.
- Each member's run comes to an end, and doesn't panic unless a sum of hours overflows 64 bits.

These rules have two gaps, which only tests cover:

- A member should go on from each card at the right time and by the right wire, and finish only where
  the wires end. That isn't proved, so the rules would still hold if an entry finished too soon or
  waited too long, and its later messages never came.
- The hour of each entry, and that a workout ends it on time, are proved only for a member whose
  workouts are in order and don't come before joining. The invented members are tested for that.

A plan is *sound* if its cards have ids of their own, no wire dangles, loops or enters a trigger, and
only conditions have a wire for No. These are proved too:

- The page's check for soundness accepts every sound plan, and no other.
- A plan that's read from the browser or a file is sound.
- Adding, inserting, wiring, changing, moving, reordering, tidying and removing cards each keep a
  sound plan sound. That they make the change that was asked for is only tested.

On the canvas, every wire's number and every end flag is given room that no other shares, however the
cards lie. That's in `site/src/canvas/labels.stet`. That each is drawn within its room is only tested.

### Checked as the page runs

Nothing proves that the page changes a plan only by those edits. So it checks that a plan is sound
before it saves a change, and before each run. If it isn't, that change or run ends in a panic.

### Only tested

- How long a member stays on a card and which wire they leave it by, including a condition's answer.
  That decides when they reach the next card, and when an entry finishes and its rest begins. Also
  whether a message that's reached in its very hour is due at once or a day later. Whole stories are
  compared with a separate hour-by-hour model, for eight members on each of 300 random plans, 300
  more that repeat and 300 with set times, and with examples worked out by hand.
- That plans with no times give the same figures as before there were times. The totals of "Designed
  alone" and of 40 random plans are compared with those that the earlier version gave.
- The counts on wires and cards, the totals, the chart, and who counts as pestered or forgotten.
  These are compared with the same model on 180 plans, of which half repeat and a third have times.
- The words in an inbox, including who used the cap, what is scheduled, and who is resting or has
  used all their entries. Those for a last hour are checked on 80 random plans.
- That each number and end flag touches its own wire, and covers no card. That's tried on every plan
  that comes of leading one of an example's wires to another card, tidied or not.
- That a saved plan reads back the same, and an older one with one entry for each campaign and no
  times.
- That work isn't lost to an example, another tab, a reload or a change of layout, and that bringing
  back a replaced plan asks before it overwrites any. Two tabs take random turns at that.
- That the page runs the current plan up to the chosen day, and all that it draws. Page tests work
  the controls by mouse, finger and keys. They read back the figures and drawings, and what each
  field says when it refuses a value. Of the labels under Members in a narrow window, they can check
  only that there's room for them.

## Entering a campaign again

- The triggers "Stops working out" and "Reaches a workout count" have **Most entries** (1 to 10, at
  first 1) and **Days of rest** (1 to 30, at first 7). Other values are refused. A campaign *repeats*
  if it allows more than one entry, and its trigger's card then says so. A plan from before these
  settings opens with one entry for each campaign.
- Joining and renewing happen once, so those triggers never repeat, whatever a file says. Changing a
  trigger to one of them puts both settings back to their first values.
- A member enters again in the first hour when all of these are true:
  - They're subscribed, and have entries left.
  - Their last entry finished or was removed at least the days of rest ago, counted to the hour.
  - For "Stops working out", they've worked out since the hour of their last entering, and have now
    gone the trigger's days without a workout. For "Reaches a workout count", they've logged that
    many more since that hour. A workout in that very hour doesn't count, and one in the present hour
    does.
- Each entry starts afresh at the trigger, with the campaign's priority, and shares the member's cap.
- "Entered this campaign before?" says Yes from the second entry on. On a shared card, it asks about
  the campaign that brought the member there.
- A campaign's entered, waiting, finished and removed count people, each by their latest entry as of
  the day shown. Its entries are shown too, where there are more of those. Wires, cards and end flags
  count every pass, and the page says so when any campaign repeats.
- An inbox lists each entry, and marks a later entry's messages, as in "Comeback, 2nd time". If a
  subscribed member is out of a campaign that repeats, it says that they've used all their entries,
  or else until when they're resting, if they are. The canvas shows every way that they took.

## Sending at a set time

- A message has **Send at**, which is "Any time" at first, or a whole hour from 00:00 to 23:00. Its
  card shows the time, if it has one. It's saved, downloaded and undone like any other setting, and a
  plan from before it opens with no times and gives the same figures as it did.
- A message with a time comes due at that time on the day when the member reaches its card, or on the
  next day if it has passed. Reaching the card in that very hour sends it at once.
- Until its time, the message isn't due:
  - The member counts as waiting on its card. Whatever follows starts from when they leave that card.
  - Their inbox lists it as "Scheduled", with its day and time.
  - Those hours aren't a delay, and don't use up "Hold for at most".
  - If the member is removed meanwhile, or in the hour itself, it's dropped in that hour, with the
    usual reason.

The owner has settled these too:

- A time doesn't outrank quiet hours, the cap or a higher priority. Once due, the message is held like
  any other, and goes in the first hour that it can, without waiting for its time to come round
  again. So one set to 22:00, with quiet hours from 21:00 to 08:00, goes at 08:00 as "Delayed".
- Whenever a campaign's message goes at 17:00, whether or not it was set to, that hour is used up. So
  a message for 17:00 that comes straight after it is due the next day, and not at 18:00.
- Of two in a row with the same time, the second is due when that time next comes round. That's a day
  later if the first went on time, and can be the day when a held first one goes.

## Where a wire's number goes

- A number goes at the middle of its wire, and an end flag at the tip of its stub. If a card or
  another number is in the way, it moves along the wire, or else to just beside it. The shortest
  wires choose first.
- **The limit.** A number needs a clear place of about 42 by 20 that touches its wire, and an end flag
  up to about 130 by 20, where a card is 164 by 66. Where cards are piled too closely for that, the
  rule is that a number may cover a card, but never another number. So if other numbers have filled
  its whole wire, it goes in the first free place straight below. It's then off its wire, and you may
  have to move the view to see it, until you move the cards apart or tidy up.

## Rules and limits that the owner has settled

- The cap keeps no room for a message that isn't due yet. So a low priority can use the week's last
  place on Monday, and a high one be held or dropped on Tuesday. The inbox says which campaigns used
  the cap.
- A shared card writes once for each campaign, and each entry, that brings a member through it.
- "Other messages" counts only those already sent, and ignores all of the asking campaign's own
  entries. So a campaign that asks in the hour when another's message comes due is told No.
- A message may go in the last hour that its card allows.
- A burst is pestering only if its first and last messages are less than 72 hours apart.
- "Invent new members" can't be undone.
- A card shows its dropped, delayed, waiting and removed figures whenever they aren't zero.
- A figure of a thousand or more on a wire, a card or an end flag has its comma, as in 2,026.
- The browser keeps one plan. A browser that's killed can lose its last minute of saves, and a saved
  plan that can't be read is set aside where the page doesn't offer it.
- Until it's closed or reloaded, a tab keeps the last plan of your own that it replaced, as "My
  replaced plan" under Examples. A plan is your own unless it's just the same as an example. It opens
  like any other, so it asks before replacing your work, and can be undone.

## Where the brief was silent

- A member gets at most one message an hour. The cap counts the last 168 hours, and not a calendar
  week. Everyone is in one time zone.
- A blocked message is held for at most the time set on its card, and is dropped if it still can't
  go then. The member stays on that card until it's sent or dropped, and goes on either way.
- Unsubscribing removes a member from all campaigns, and a campaign can also remove them when they
  work out. Wires can't loop, but campaigns can share cards.
- *Pestered* is three or more messages in less than 72 hours. *Forgotten* is 21 days with no workout
  and no message, while still subscribed. The three and the 21 can be changed on the page.
- Work that "My replaced plan" replaces takes its place under Examples, and Undo swaps the two back.
  Undo goes back at most 200 steps, and not past another tab's change.
- If another tab changes the plan while the question is open, "Replace" goes ahead and keeps that
  newest plan.
- A span's unit can change by itself, since a whole number of days is always shown in days. So in
  "Wait for", the up arrow goes from 23 hours to 1 day, and then to 2 days.
- A time inside quiet hours with a short hold can drop every message, and the field gives no warning.
  Set "We miss you" to 05:00 with a hold of 2 hours, and all 260 are dropped.
- Histories are fixed, so no message makes anyone work out or unsubscribe. The page shows what would
  be sent, and not whether it would work.

## The code

In `site/src`, `rules/` has the simulation, with no vars or views, and `state/` has the plan, the run
and the selection. `canvas/` and `panels/` draw them. `rules/proofs/` has the longer invariants and
lemmas.

It uses Stet's look, icons, avatar, data_table, sortable, panes, gestures, undo, dialog, toasts, tabs,
menus, tooltips, shortcuts and uploads. These parts were left out:

- zoomable is for a picture with edges, and its guide sends an endless canvas to gestures.
- combobox isn't needed, since the table already searches the members.
