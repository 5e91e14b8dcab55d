# Reviews

## 2027-01-08, of f47807e

One small bug, in an inbox's reasons. No wrong figure, panic or broken sending rule was seen.

### Bug: an inbox doesn't say that a message was dropped for a higher priority

- **Input.** Open "Designed alone" with the first members. On "You renew next week", set "Send at" to
  07:00 and "Hold for at most" to 1 hour. Open Ada Costa's inbox.
- **Right answer.** The message dropped on day 23 at 08:00 should say that it lost to Comeback. SPEC.md
  asks for the reasons for each dropped message, and README.md lets a message go in its last hour.
  Quiet hours are over at 08:00, and it's dropped only because "Save your streak" takes that hour.
  With Renewal dragged to the top, it goes at 08:00.
- **What it did.** It gives only "Held 1 hour by quiet hours, 21:00 to 08:00. It was dropped, since it
  may wait no longer than that." So the marketer is pointed at quiet hours, and priority isn't
  mentioned. Ada Okafor's inbox blames the cap in the same way. In this plan, 28 of the 88 dropped
  messages lose their last hour to another and don't say so. None does in "Designed alone" as it opens.

### For the owner to decide

Each was seen, and each may be as you want it.

1. **A second tab takes away the Undo for a replaced plan.** Open the page in two tabs, and replace
   your own plan with an example in one. The question says that Undo brings yours back until the page
   is closed or reloaded. Now change the cap in the other tab. The first tab's Undo is disabled with no
   notice, and neither tab can bring your plan back.
2. **"Invent new members" can't be taken back.** One click changes every figure, with no question, and
   the first members don't return by Undo, a reload or an example. Undo takes back the last change to
   the plan instead. "Designed alone" then shows 68 pestered in place of 50. A downloaded plan doesn't
   say which members it was tried on.
3. **Two in a row with the same time can go on the same day,** if the first is held overnight. In
   "Designed alone", start Renewal 14 days before renewal, and wire "You renew next week" straight to
   "Last renewal reminder". Set both, and "Welcome aboard!", to 20:00. Ada Abbott gets the two on day
   46, at 08:00 and 20:00, and 125 others get them less than a day apart too. That follows "at that
   time on the day when the member reaches the card", but not "the second goes a day after the first".
4. **A time inside quiet hours can drop every message,** a gap that README.md names in part. Set "We
   miss you" to 05:00 with a hold of 2 hours, and all 260 are dropped. The card shows that count, but
   the field's hint is the same as for any other time.
5. **A 17:00 message waits a day after one with no time that went at 17:00,** as README.md says. Wire
   "Welcome aboard!" to "Meet your coaches" at 17:00, and Amir Ito gets them on days 12 and 13. The
   ticket says that reaching the card in that very hour sends it at once.
6. **A span's unit changes by itself.** In "Wait for", the up arrow goes from 23 hours to 1 day, and
   then to 2 days. On a wait in days, typing 72 and then choosing hours refuses the 72, and turns
   3 days into 3 hours.

### What was tried

All of it was on the built site, in Chromium.

- **The proved rules, from outside.** All 300 inboxes were read off the page for about 20 plans, with
  set times, repeats, caps from 0 to 14, holds from 1 hour, and stops from day 1 to 56. A separate
  script checked quiet hours, the cap, the day of unsubscribing, set times, each held hour's reason,
  the waiting counts and every total but forgotten. All agreed.
- **Saved work.** Downloading, replacing and opening the same file twice. Files that were cut short,
  empty, deeply nested, or had a byte order mark or an hour of 24. Full storage, two tabs editing one
  card, and closing a tab while typing. Subjects with HTML, quotes, emoji and Hebrew.
- **Editing.** Loops and shared cards, inserting and deleting, Undo and Redo over several changes, keys
  inside fields and dialogs, deleting during a replay, each day of the chart, and a phone by touch.
- **Size.** Up to 420 cards in 20 repeating campaigns. No step took as much as 2 seconds.
- **The claims.** In a scratch copy, `Journey.move_on` was made to leave each card by its No outlet.
  Every entry then finishes at its trigger and nothing is sent, yet `stet prove` passes all 182
  claims. The page doesn't have that fault, and the model tests cover it. But it isn't proved that a
  member takes a wire that's there, so README.md now lists that as only tested.
