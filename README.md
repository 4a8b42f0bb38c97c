# Ambulance Coverage Gaps

A dispatch simulator for an invented county of 103,400 people and eight ambulances. Each time a crew
takes a call, somebody loses their nearest help. The roads shade by response time, and neighborhoods
that are more than eight minutes from a free crew turn red.

You work a shift from 14:00 to 20:00, which takes a few minutes.

- **Accept a proposed move,** or point at it first to see who gains and who loses. Some shift two
  crews a short way to spare one a long drive. The clock stops for big ones, unless you tell it not to.
- **Make a move of your own** by clicking a free crew and then a post.
- **Close a bridge or start a busy hour** to make it harder.
- **Review** the gaps, the lost breaks and the calls, and replay any minute on the map. The review
  also runs the same calls again with no moves, and with every top proposal.

Press `?` for the keys. Nothing is saved, so a reload starts day 1 again.

    stet run --watch    # serves it at http://127.0.0.1:8080
    stet test
    stet prove
    stet release        # writes the site to site/dist

It's written in Stet, whose pages are experimental. It has only been tried in Chromium. Its times
and rates are made up, so it isn't a model of any real service.

## The rules that it keeps

**Only crews free to respond count toward coverage, and each resident is counted once.**
It's proved that the coverage figure is the sum, taken once over each place, of the residents whom
some crew on standby could reach in eight minutes, and that the gaps are exactly the other places.
That rests on the driving times, which are only tested. The test compares every pair of places with a
plainer search, for every set of closed bridges.

**A crew is diverted only to a more urgent call, and its first call keeps its original waiting time.**
These are proved of every step and every order in a shift.
- A crew that's driving to a call stays with it, unless it gets a strictly more urgent one.
- A crew isn't sent to a call until it has finished with its patient.
- No call is dropped, or has its time changed. Its wait runs from when it came in, and stops only
  when a crew is treating the patient.

It's also proved that the queue's order is by urgency and then by age. That the nearest crew is the
one sent, and that no call waits while a crew is free, are only tested.

**Every proposed standby move increases coverage once completed.**
The search is a heuristic, and each of its ideas is checked before it's shown. It's proved that every
proposal uses only free crews, and that it covers more people than are covered now, and more than
would be without it. That holds at two moments: as its last crew arrives, while other free crews may
still be on the road, and once they're all at their posts. A card's figures are for the second.
Accepting checks again, and is proved either to increase that coverage or to change nothing.

The rule holds as long as the same crews stay free, the bridges stay as they are, and you order no
other move. So any of these can undo a gain, if it happens during the drive:
- A free crew takes a call, or starts a break.
- A crew comes free after a patient, restocking or a break. On day 1 with no moves, the top card at
  14:35 sends Medic 2 to Mill Lane for +25,500. Medic 3 finishes restocking meanwhile, and as Medic 2
  arrives 87,500 are covered, where 88,900 would have been without the move.
- A bridge closes or reopens.
- You accept or order another move.

That the search finds good moves, and that crews arrive when it says, are only tested. Tests also
drive out each minute's cards in running shifts, beside a copy of the shift without the move.

Breaks, the review's figures and all that's drawn are only tested. Page tests read back the panels,
the map, the chart and the lists. Most compare them with figures that were worked out separately, and
a few that need a long run compare them with a recorded day.

## What the brief left open

- **Timely** means a drive of eight minutes or less. Residents live at 58 road junctions, so a road
  can be amber between two places that are both covered.
- **Free** includes driving to a post. It doesn't include being on a call, at a hospital, restocking
  or on a break.
- **Calls get crews by themselves.** A crew is diverted only if it would beat the nearest free one by
  over two minutes.
- **Each crew is owed two breaks** of 15 minutes. It starts one after five minutes parked at its post,
  and loses it if that can't happen within 45 minutes of its falling due. A critical call can also
  cut one short, if the crew would beat the nearest free one by over four minutes.
- **A crew that comes free** returns to its post, or to the nearest vacant one if that's been taken.
- **A proposal** has to gain at least 1,000 residents. Your own moves aren't proposals, and may lose some.
- **The road over the dam never closes,** so every call can be reached in the end.
- **A busy hour** doubles the calls, and adds ten minutes at the hospital for each of its patients.
- **The review samples coverage once a minute.** A gap lasts while any of a neighborhood is exposed.

## The code

| In site/src | |
|-|-|
| rules/ | The simulation, with no vars or views. The claims are mostly in coverage, dispatch, shift, standby and advice |
| state.stet | The shift that's being worked, and its clock |
| map/ | The county's picture |
| desk/, review/ | The two screens |

It uses Stet's look, icons, data_table, zoomable, tabs, dialog, toasts, tooltips and shortcuts. It
leaves out extra/panes, since the map zooms and the panels stack on a phone, and extra/undo, since a
dispatcher can't take back time. The chart is plain SVG, as there's no part for one.
