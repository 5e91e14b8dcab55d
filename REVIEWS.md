# Reviews

The three bugs below have since been fixed. Of the points for the owner, those about a replaced plan
and Delete were fixed too, and README.md gives those that were settled.

## 2027-01-08, second review, of eda6305

Two bugs, both in what's drawn. No miscounted figure, panic or broken sending rule was seen. The code
hasn't changed since the review below, so its bug is still open.

### Bug 1: one wire's number can cover another's, so a wire shows the wrong count

- **Input.** Open "Designed alone" with the first members. Drag from the dot beneath Renewal's "Wait 4
  days" to Welcome's "Wait 3 days".
- **Right answer.** Comeback's wire out of "Save your streak" should show 133, since SPEC.md says that
  wires show how many passed. README.md says that clicking its number cuts that wire or adds to it.
- **What it did.** That wire shows 178, though only 139 reached the card above it. The 178 is the new
  wire's number, in Renewal's color, and none of the 133 can be seen beneath it. Clicking there and
  choosing "Cut this wire" cuts Renewal's wire, and leaves Comeback's.
- **How often.** Of the 360 ways to lead one of that plan's outlets to another card, 21 hide a number
  completely. "Tidy up" can do it too: wire "Start with 10 minutes" to Renewal's "Wait 2 days" and
  tidy, and a 99 on one of Comeback's wires is hidden by a 120.

### Bug 2: on a phone or a small tablet, the figures under Members have no labels

- **Input.** Open the page 390 or 768 pixels wide, and choose Members.
- **Right answer.** Each figure should say whether it's Sent, Delayed, Dropped or Silence, as the
  table's headings do from 769 pixels up. Otherwise a delay can't be told from a drop.
- **What it did.** Each row becomes a card with no labels in sight, and the headings are gone. Bea
  Haddad's reads "Pestered", "9", "3", "0" and "4 days", one beneath another.

### For the owner to decide

Each was seen, and each may be as you want it.

1. **Three messages in exactly 72 hours aren't pestering,** and that nearly halves the headline.
   README.md says "within 72 hours". In "Designed alone", Ada Abbott gets messages on days 47, 49 and
   50, each at 16:00, and is "Neither pestered nor forgotten". Waits in whole days make that common.
   Counting such members would give 95 pestered in place of 50, and 19 in place of 4 in "Designed
   together".
2. **Undo reaches a replaced plan for only 200 steps.** The question says that Undo brings yours back
   until the page is closed or reloaded. Replace your plan with an example, and tap the arrows 200
   times on a card. Undo now stops at the example, and your plan is gone.
3. **Delete and Backspace remove the selected card while you're busy with something else,** and no
   notice says so. Click "We miss you", click a number on one of Renewal's wires, and press Delete
   with its menu open. The card goes and the wire stays. Backspace does the same under Members, where
   the canvas is out of sight. Undo is the only way back.

### What was tried

All of it was on the built site, in Chromium, and was chosen for what the review below left out.

- **Who is forgotten, and the figures outside the inboxes.** A separate hour-by-hour simulation was
  compared with the page on both examples and 114 random plans, each on day 56 and an earlier day.
  They used three crowds, and several settings for pestered and forgotten. It covered the totals,
  all 300 faces, the counts in the two causes, wires, end flags, cards, each campaign's statuses, the
  day's count, and the table's first page with its strips. All agreed.
- **What can be seen.** Overlaps were measured after each single insertion and deletion in both
  examples, and each single rewiring of "Designed alone", with and without "Tidy up". Also dark mode,
  a phone on its side, and a refusal while a sheet is open.
- **Members.** Searching, sorting and filtering, and a filter whose members vanish on an earlier day.
- **Keys.** Reordering priorities, with an Undo halfway, and moving the day before and after a replay.
- **Storage.** A browser that blocks it, a saved plan that's cut short, and a saved seed that's out of
  range. The page went on working in each case.
- **Random use.** About 16,000 clicks, drags, keys, choices and changes of width, with no panic.

## 2027-01-08, of f47807e

One small bug, in an inbox's reasons. No wrong figure, panic or broken sending rule was seen.

### Bug: an inbox doesn't say that a message was dropped for a higher priority

- **Input.** Open "Designed alone" with the first members. On "You renew next week", set "Send at" to
  07:00 and "Hold for at most" to 1 hour. Open Ada Costa's inbox.
- **Right answer.** The message dropped on day 23 at 08:00 should say that it lost to Comeback. SPEC.md
  asks for the reasons for each dropped message, and README.md lets a message go in its last hour.
  Quiet hours are over at 08:00, and it's dropped only because "Save your streak" takes that hour.
  With Renewal dragged to the top, it goes at 08:00.
- **What it did.** It gives only "Held 1 hour by quiet hours, 21:00 to 08:00. It was dropped, since it
  may wait no longer than that." So the marketer is pointed at quiet hours, and priority isn't
  mentioned. Ada Okafor's inbox blames the cap in the same way. In this plan, 28 of the 88 dropped
  messages lose their last hour to another and don't say so. None does in "Designed alone" as it opens.

### For the owner to decide

Each was seen, and each may be as you want it.

1. **A second tab takes away the Undo for a replaced plan.** Open the page in two tabs, and replace
   your own plan with an example in one. The question says that Undo brings yours back until the page
   is closed or reloaded. Now change the cap in the other tab. The first tab's Undo is disabled with no
   notice, and neither tab can bring your plan back.
2. **"Invent new members" can't be taken back.** One click changes every figure, with no question, and
   the first members don't return by Undo, a reload or an example. Undo takes back the last change to
   the plan instead. "Designed alone" then shows 68 pestered in place of 50. A downloaded plan doesn't
   say which members it was tried on.
3. **Two in a row with the same time can go on the same day,** if the first is held overnight. In
   "Designed alone", start Renewal 14 days before renewal, and wire "You renew next week" straight to
   "Last renewal reminder". Set both, and "Welcome aboard!", to 20:00. Ada Abbott gets the two on day
   46, at 08:00 and 20:00, and 125 others get them less than a day apart too. That follows "at that
   time on the day when the member reaches the card", but not "the second goes a day after the first".
4. **A time inside quiet hours can drop every message,** a gap that README.md names in part. Set "We
   miss you" to 05:00 with a hold of 2 hours, and all 260 are dropped. The card shows that count, but
   the field's hint is the same as for any other time.
5. **A 17:00 message waits a day after one with no time that went at 17:00,** as README.md says. Wire
   "Welcome aboard!" to "Meet your coaches" at 17:00, and Amir Ito gets them on days 12 and 13. The
   ticket says that reaching the card in that very hour sends it at once.
6. **A span's unit changes by itself.** In "Wait for", the up arrow goes from 23 hours to 1 day, and
   then to 2 days. On a wait in days, typing 72 and then choosing hours refuses the 72, and turns
   3 days into 3 hours.

### What was tried

All of it was on the built site, in Chromium.

- **The proved rules, from outside.** All 300 inboxes were read off the page for about 20 plans, with
  set times, repeats, caps from 0 to 14, holds from 1 hour, and stops from day 1 to 56. A separate
  script checked quiet hours, the cap, the day of unsubscribing, set times, each held hour's reason,
  the waiting counts and every total but forgotten. All agreed.
- **Saved work.** Downloading, replacing and opening the same file twice. Files that were cut short,
  empty, deeply nested, or had a byte order mark or an hour of 24. Full storage, two tabs editing one
  card, and closing a tab while typing. Subjects with HTML, quotes, emoji and Hebrew.
- **Editing.** Loops and shared cards, inserting and deleting, Undo and Redo over several changes, keys
  inside fields and dialogs, deleting during a replay, each day of the chart, and a phone by touch.
- **Size.** Up to 420 cards in 20 repeating campaigns. No step took as much as 2 seconds.
- **The claims.** In a scratch copy, `Journey.move_on` was made to leave each card by its No outlet.
  Every entry then finishes at its trigger and nothing is sent, yet `stet prove` passes all 182
  claims. The page doesn't have that fault, and the model tests cover it. But it isn't proved that a
  member takes a wire that's there, so README.md now lists that as only tested.
