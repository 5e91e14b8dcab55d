# Member Message Journeys

This page is for a fitness startup's marketer, whose welcome, comeback and renewal campaigns were
each designed alone. Alone, none of them pesters anyone. The page runs 300 made-up members through
all of them at once, for eight weeks, and shows who gets pestered and who is forgotten. You wire the
campaigns on a canvas, and every change runs the members again.

It's written in Stet, and has no server. Stet's pages are experimental, and this one has been tried
only in Chromium.

## An example

The page's five totals are pestered, forgotten, sent, delayed and dropped, in that order.

1. Run `stet run --watch` in this folder, which needs Node 22.15 or later. Open
   http://127.0.0.1:8080 in a window that's at least 1,150 pixels wide. A first visit shows the plan
   "Designed alone", and its totals on the right are **50, 43, 1,334, 305 and 72**.
2. Click the first face under "Pestered only" to open Ada Costa's inbox. It says "Pestered with 3
   messages in 2 days." All three campaigns wrote to her between days 20 and 22, so "Save your
   streak" was "Held 22 hours by the weekly cap, after 2 from Welcome, 1 from Comeback and 1 from
   Renewal." It was dropped when she worked out.
3. Comeback starts too soon. Click its trigger, which is the top card in the middle, change "Days
   without a workout" from 4 to 10, and press Enter. Her inbox now says "Neither pestered nor
   forgotten." Click "Everyone", and the totals are **52, 33, 1,217, 178 and 33**. Fewer messages
   are dropped, but Comeback now piles up with Renewal.
4. Under Examples, choose "Designed together", and then "Replace". In this plan Comeback gives way
   when another campaign has just written, and spreads its messages over weeks. The totals are
   **4, 0, 1,085, 141 and 0**.
5. Click the "Wait 2 days" above "Last renewal reminder", change "Wait for" to 3, and press Enter.
   The totals are **0, 0, 1,079, 142 and 0**, so nobody is pestered or forgotten, and no message is
   dropped.

A test in `site/src/app.tests` takes these steps on the page, and checks these figures.

## Using the page

- Click a card to change it. Drag from the dot beneath a card to wire it to another, or to a new
  one. A wire's number is how many passed, and clicking it adds a card there or cuts the wire.
- While no card is selected, the left panel sets what the campaigns share, which is their order of
  priority, the quiet hours and the weekly cap.
- Open an inbox by a face, or by a name under Members. It gives the reasons for each delayed or
  dropped message, and the canvas shows every way that the member took.
- Replay the eight weeks, or drag along the chart to stop the whole page on one day.
- The buttons at the top download the plan, and open a downloaded one.
- Ctrl+Z undoes, and Escape cancels a drag or what you're typing. The arrows move the card that has
  the focus, or the view if the canvas has it.
- Delete or Backspace removes the selected card and says so, but not while a menu or a question is
  open, or under Members.

## What is proved, and what is only tested

It's proved that nobody gets a message after unsubscribing, during quiet hours or beyond the cap,
that the higher priority wins, and that everyone who entered a campaign is counted exactly once. A
proved rule holds for every run that the page makes, with any plan and any members.

It's only tested that a member goes on from each card at the right time and by the right wire, and
finishes only where the wires end. So the proved rules would still hold if a member finished too
soon or waited too long, and their later messages never came. All that the page draws and says is
only tested too.

The next section gives each rule once, and says which kind it is. These are the main tests:

- Members' whole runs are compared with a separate hour-by-hour model, for eight members on each of
  300 random plans, 300 more that repeat and 300 with set times. Others are worked out by hand.
- The counts on wires and cards, the totals, the chart, and who is pestered or forgotten are
  compared with the same model on 180 plans.
- An inbox's words for why a hold ran out are checked on 80 random plans.
- Page tests work the controls by mouse, finger and keys. They read back the figures and drawings
  for the current plan and the chosen day, and what each field says when it refuses a value. In one
  of them, two tabs take random turns at changing and replacing the plan.

## The rules

### Members

Everyone is in one time zone. Histories are fixed, so no message makes anyone work out or
unsubscribe. The page shows what would be sent, and not whether it would work.

It's proved that each member's run comes to an end, and doesn't panic unless a sum of hours
overflows 64 bits. These are only tested:

- A member is *pestered* if they get three or more messages, of which the first and last are less
  than 72 hours apart. They're *forgotten* if they go 21 days with no workout and no message, while
  still subscribed. The three and the 21 can be changed on the page.
- "Invent new members" can't be undone.

### Entering and leaving a campaign

An *entry* is one member's trip through one campaign. The triggers "Stops working out" and "Reaches
a workout count" have **Most entries** (1 to 10, at first 1) and **Days of rest** (1 to 30, at first
7). A campaign *repeats* if it allows more than one entry.

These are proved:

- A member first enters a campaign in the first hour when its trigger applies to them, if they're
  still subscribed.
- They enter again in the first hour when all of these are true, and at no other time:
  - They're subscribed, and have entries left.
  - Their last entry finished or was removed at least the days of rest ago, counted to the hour. So
    nobody is in a campaign twice at once.
  - For "Stops working out", they've worked out since the hour of their last entering, and have now
    gone the trigger's days without a workout. For "Reaches a workout count", they've logged that
    many more since that hour. A workout in that very hour doesn't count, and one in the present
    hour does.
- Nobody enters twice by joining or renewing, whatever a file says.
- Each entry starts afresh at its campaign's trigger, and moves only along wires.
- Unsubscribing removes a member from all campaigns, and a campaign can also remove them when they
  work out. They're removed in the first hour when they do such a thing, and the entry sends them
  nothing from then on. A workout in the very hour of entering doesn't end it.
- Everyone who entered a campaign is counted exactly once, by their latest entry as of the day
  shown, as waiting, finished or removed. Those who are waiting are at a wait or a message. The
  campaign's count of entries has every entry once.

The hour of each entry, and that a workout ends it on time, are proved only for a member whose
workouts are in order and don't come before joining. The invented members are tested for that.

These are only tested:

- Changing a trigger to joining or renewing puts both settings back to their first values.
- "Entered this campaign before?" says Yes from the second entry on. On a shared card, it asks about
  the campaign that brought the member there.

### Sending a message

A message that's due and can't go is *held*. Its card says how long it may be, under **Hold for at
most**, and the hour when that runs out is its *last hour*.

These are proved, across all of a member's entries:

- No member gets a message in or after the hour when they unsubscribe, or during quiet hours.
- No member gets more than one message in an hour, or more than the cap in any seven days. The cap
  counts the last 168 hours, and not a calendar week.
- The higher priority wins. A message never goes while one of higher priority is due to that member.
- Each message that an entry reaches has its campaign's priority, and is counted exactly once as
  sent, dropped, still held or scheduled. So a shared card writes once for each campaign, and each
  entry, that brings a member through it.
- A message is never held for longer than its card allows, counting from when it came due. It may
  still go in its last hour. It's dropped only if it can't go then, or the member unsubscribes, or a
  workout ends its entry.
- Each hour that a message is held has a true reason noted, which is quiet hours, a full cap, or a
  higher priority that went in that hour. If its hold runs out, it has a true reason for its last
  hour too. That's the cap if it was full, else quiet hours, else the campaign that went instead.

These are only tested:

- The member stays on a message's card until it's sent or dropped, and counts as waiting there.
  Whatever follows starts from when they leave, and they go on even if its hold ran out.
- The cap keeps no room for a message that isn't due yet. So a low priority can use the week's last
  place on Monday, and a high one be held or dropped on Tuesday.
- The condition "Other messages" counts only those already sent, and ignores all of the asking
  campaign's own entries. So a campaign that asks in the hour when another's message comes due is
  told No.

### Sending at a set time

A message's **Send at** is "Any time" at first, or a whole hour from 00:00 to 23:00.

These are proved:

- A message with a time never goes before that time has come round, counting from when the member
  reached its card. It comes due at that time, at most a day after they reached the card. A message
  with no time comes due in the hour when they reach it, or the next.
- A time doesn't outrank quiet hours, the cap or a higher priority.

These are only tested:

- A member who reaches the card in its very hour doesn't wait a day. But whenever a campaign's
  message goes at 17:00, whether or not it was set to, that hour is used up. So a message for 17:00
  that comes straight after it is due the next day, and not at 18:00.
- Of two in a row with the same time, the second is due when that time next comes round. That's a
  day later if the first went on time, and can be the day when a held first one goes.
- Until it's due, the inbox lists the message as "Scheduled", with its day and time. Those hours
  aren't a delay. If the member is removed meanwhile, or in the hour itself, it's dropped in that
  hour, with the usual reason.
- Once due, it's held like any other, and goes in the first hour that it can, without waiting for
  its time to come round again. So one set to 22:00, with quiet hours from 21:00 to 08:00, goes at
  08:00 as "Delayed".

**A limit.** A time inside quiet hours with a short hold can drop every message, and the field gives
no warning. Set "We miss you" to 05:00 with a hold of 2 hours, and all 260 are dropped.

### Figures and inboxes

These are only tested:

- Wires, cards and end flags count every pass, and the page says so when any campaign repeats. A
  figure of a thousand or more on any of them has its comma, as in 2,026.
- A card shows its dropped, delayed, waiting and removed figures whenever they aren't zero. A
  message's card shows its time, if it has one, and a trigger's says if it repeats.
- A campaign shows its entries as well as how many people entered, where there are more of those.
- An inbox says which campaigns used the cap. It lists each entry, and marks a later entry's
  messages, as in "Comeback, 2nd time". If a subscribed member is out of a campaign that repeats, it
  says that they've used all their entries, or else until when they're resting, if they are.
- Members lists everyone's Sent, Delayed, Dropped and Silence. The headings stay in view, and in a
  narrow window each figure has its label beside it. Tests can check only that there's room for
  those labels.

### Editing a plan

A plan is *sound* if its cards have ids of their own, no wire dangles, loops or enters a trigger,
and only conditions have a wire for No. Campaigns can share cards.

These are proved:

- The page's check for soundness accepts every sound plan, and no other.
- A plan that's read from the browser or a file is sound.
- Adding, inserting, wiring, changing, moving, reordering, tidying and removing cards each keep a
  sound plan sound.

Nothing proves that the page changes a plan only by those edits. So it checks that a plan is sound
before it saves a change, and before each run. If it isn't, that change or run ends in a panic.

It's only tested that each edit makes the change that was asked for, and that a number outside its
field's range is refused.

**A limit.** A span's unit can change by itself, since a whole number of days is always shown in
days. So in "Wait for", the up arrow goes from 23 hours to 1 day, and then to 2 days. Choose the unit
before you type the number: on a wait of 3 days, typing 72 and then choosing hours refuses the 72,
and leaves 3 hours.

### Where a wire's number goes

It's proved that every wire's number and every end flag is given room that no other shares, however
the cards lie. These are only tested:

- Each is drawn within its room.
- A number goes at the middle of its wire, and an end flag at the tip of its stub. If a card or
  another number is in the way, it moves along the wire, or else to just beside it. The shortest
  wires choose first.
- Each touches its own wire, and covers no card. That's tried on every plan that comes of leading
  one of an example's wires to another card, tidied or not.

**A limit.** A number needs a clear place of about 42 by 20 that touches its wire, and an end flag
up to about 130 by 20, where a card is 164 by 66. Where cards are piled too closely for that, a
number may cover a card. If other numbers have filled its whole wire, it goes in the first free
place straight below. It's then off its wire, and you may have to move the view to see it, until you
move the cards apart or tidy up.

### Saving, Undo and the replaced plan

None of this is proved. Tests check that work isn't lost to an example, another tab, a reload or a
change of layout.

- The browser keeps one plan, with all of its settings, and a saved or downloaded plan reads back
  the same. Older plans and files still open, with one entry for each campaign and no times.
- Undo goes back at most 200 steps, and not past another tab's change.
- A plan is your own unless it's just the same as an example. The page asks before it replaces a
  plan of your own with another. The tab then keeps the last one that it replaced under Examples,
  as "My replaced plan", until it's closed or reloaded.
- If another tab changes the plan while the question is open, "Replace" goes ahead and keeps that
  newest plan.
- "My replaced plan" opens like any other, so it asks before replacing your work, and can be undone.
  Work that it replaces takes its place under Examples, and Undo swaps the two back.

**Two limits.** A browser that's killed can lose its last minute of saves. A saved plan that can't
be read is set aside where the page doesn't offer it.

## The code

    stet test       # runs the tests, and needs Chromium
    stet prove      # proves the claims
    stet release    # writes the site to site/dist

The code is in `site/src`.

- `rules/` has the simulation and the edits, with no vars or views. Start reading its claims at
  `Report.new`. Those about sending are on `Mailbox` and `inbox.lines`, and `rules/proofs/` has the
  longer invariants and lemmas.
- `state/` has the plan, the run and the selection.
- `canvas/` and `panels/` draw them. The claims about wires' numbers are in `canvas/labels.stet`.
- Each file's tests are beside it. They share the page's steps in `helpers.tests`, and plans and
  members in `rules/fixtures.tests` and `rules/random_fixtures.tests`. The hour-by-hour model is in
  `rules/model.tests`, and has to stay separate from the code that it checks.

In the code, a `Story` is all that happened to one member, and has an `Entry` for each of their
trips. A `Letter` is their copy of a message. It's *pending* until it's sent or dropped, whether
it's scheduled or held, and an inbox shows it as a `Line`.

The page uses Stet's look, icons, avatar, data_table, sortable, panes, gestures, undo, dialog,
toasts, tabs, menus, tooltips, shortcuts and uploads. These parts were left out:

- zoomable is for a picture with edges, and its guide sends an endless canvas to gestures.
- combobox isn't needed, since the table already searches the members.
