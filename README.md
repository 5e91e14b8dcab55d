# Member Message Journeys

A fitness startup's welcome, comeback and renewal campaigns were each designed alone, and alone none
of them pesters anyone. This page runs 300 made-up members through all of them at once, for eight
weeks, and shows who gets pestered and who is forgotten. Every change runs them again.

It's written in Stet, and has no server. Stet's pages are experimental, and this one has been tried
only in Chromium.

    stet run --watch    # serves it at http://127.0.0.1:8080, and needs Node 22.15 or later
    stet test           # needs Chromium too
    stet prove
    stet release        # writes the site to site/dist

## Using it

- **Wire campaigns on the canvas.** Click a card to change it. Drag from the dot beneath a card to
  wire it to another, or to a new one. A wire's number is how many passed, and clicking it adds a
  card there or cuts the wire.
- **Set the shared rules:** the order of priority, quiet hours and the weekly cap.
- **Open an inbox** by a face, or by a name under Members. It gives the reasons for each delayed or
  dropped message, and the canvas shows the way that the member took.
- **Replay** the eight weeks, or drag along the chart to stop the whole page on one day.
- **Examples** has a better plan to compare with. Your plan is kept in the browser, and can be
  downloaded and opened again. Ctrl+Z undoes, Delete removes a card and Escape cancels a drag.

## The rules that it keeps

These are proved, for any plan and any members. The claims are in `site/src/rules`, mostly in
`mailbox.stet`. They cover every run that ends, and that runs end without a panic is only tested.

- No member gets a message in or after the hour when they unsubscribe.
- No member gets a message during quiet hours.
- No member gets more messages than the cap in any seven days.
- No message is sent while one of higher priority is due to the same member. That a message carries
  its own campaign's priority is only tested.
- Whenever a mailbox is asked to deliver, it sends a message that's due unless those rules forbid it.
  That it's asked in every hour that matters is only tested.
- Everyone who entered a campaign is counted exactly once, as waiting, finished or removed. When a
  trigger fires, and which of the three a member should be, are only tested.

The rest is only tested.

- Triggers, waits, conditions, removals and drops are compared with a separate hour-by-hour model on
  300 random plans, and with examples worked out by hand.
- The wires' counts add up at every card, and each hour of a delay has a reason that's true.
- No edit makes a loop or a dangling wire, and a saved plan that has one is refused.
- Who counts as pestered or forgotten is tested on examples.
- Page tests work the controls by mouse, finger and keys, and read back the figures and drawings.

## Where the brief was silent

- **Messages compete only if they're due at the same time.** The page doesn't look ahead, so a low
  priority can use the week's last place on Monday and hold up a high one on Tuesday. The inbox says
  which campaigns used the cap.
- A member gets at most one message an hour. The cap counts the last 168 hours, and not a calendar
  week. Everyone is in one time zone.
- A blocked message is held, and dropped after the time set on its card. The member stays on that
  card until then, and goes on either way.
- A member enters each campaign only once. Unsubscribing removes them from all campaigns, and a
  campaign can also remove them when they work out. Wires can't loop. Campaigns can share cards, and
  a shared wire counts a member once for each campaign that brings them through it.
- *Pestered* is three or more messages within 72 hours. *Forgotten* is 21 days with no workout and no
  message, while still subscribed. The three and the 21 can be changed on the page.
- Histories are fixed, so no message makes anyone work out or unsubscribe. The page shows what would
  be sent, and not whether it would work.

## The code

In `site/src`, `rules/` has the simulation, with no vars or views, and `state/` has the plan, the run
and the selection. `canvas/` and `panels/` draw them.

It uses Stet's look, icons, avatar, data_table, sortable, panes, gestures, undo, dialog, toasts, tabs,
menus, tooltips, shortcuts and uploads. These parts were left out:

- zoomable is for a picture with edges, and its guide sends an endless canvas to gestures.
- combobox isn't needed, since the table already searches the members.
