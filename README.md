# Ambulance Coverage Gaps

A dispatch simulator for an invented county of 103,400 people and eight ambulances. Each time a crew
takes a call, somebody loses their nearest help. The roads shade by response time, and neighborhoods
that are more than eight minutes from a free crew turn red.

You work a shift from 14:00 to 20:00, which takes a few minutes.

- **Accept a proposed move,** or point at it first to see who gains and who loses. Some shift two
  crews a short way to spare one a long drive. The clock stops for big ones, unless you tell it not to.
- **Make a move of your own** by clicking a free crew and then a post.
- **Manage the breaks.** Each crew's row says when its next one is, and the cup beside it lets you start
  that now or hold it. The clock stops before a costly one, as it does for a big move.
- **Send a nearer crew** when a notice says that one could reach a call sooner. The clock stops for that too.
- **Close a bridge or start a busy hour** to make it harder.
- **Review** the gaps, the breaks lost and taken, and the calls, and replay any of it on the map. The
  review also runs the same calls again with no moves, and with every top proposal.

Press `?` for the keys. Nothing is saved, so a reload starts day 1 again. The browser asks first,
once you've begun a shift.

    stet run --watch    # serves it at http://127.0.0.1:8080
    stet test
    stet prove
    stet release        # writes the site to site/dist

It's written in Stet, whose pages are experimental. It has only been tried in Chromium. Its times
and rates are made up, so it isn't a model of any real service.

## The rules that it keeps

Several of the rules below share two limits.

- **Driving times are only tested.** The proofs take it as given that each is the shortest, and that a
  crew takes just that long. One test compares every pair of places with a plainer search, for every
  set of closed bridges.
- **What the page foresees is proved only for a shift that's left alone.** That goes for a move's gain,
  the times that Send saves and costs, and the time of a break. Left alone means that until then no call
  comes in, no bridge closes or reopens, you give no other order, and the shift doesn't end. Otherwise a
  move can end up covering fewer people than no move would, and a patient can wait longer with Send than
  without.

### Only crews free to respond count toward coverage, and each resident is counted once

It's proved that the coverage figure is the sum, taken once over each place, of the residents whom
some crew on standby could reach in eight minutes, and that the gaps are exactly the other places.

### A crew is diverted only to a more urgent call, and its first call keeps its original waiting time

These are proved of every step and every order in a shift.
- A crew that's driving to a call stays with it, unless it gets a strictly more urgent one, or is stood
  down as you send one that's over two minutes nearer. No call has two crews driving to it.
- A crew isn't sent to a call until it has finished with its patient.
- No call is dropped, or has its time changed. Its wait runs from when it came in, and stops only
  when a crew is treating the patient.
- A crew treats a patient only at the place of the call, and gets there only by driving.
- An arrival is recorded as it happens, and is never changed. The radio's record of it has the same
  time.

Calls get crews by themselves as the shift begins, after each ten-second step of the clock, and after
Send. These are proved of that.
- No call is left without a crew while one is free, or is driving to a less urgent call.
- The crew that a call gets is at least as near as any that's left free. It's over two minutes nearer
  if it was diverted, and over four if its break was called off.
- The queue's order is by urgency and then by age.

That crews are handed out in the queue's order, and that a crew is diverted or called off its break
whenever it's that much nearer, are only tested.

### A move gains exactly what the page said

A move is done when its last crew arrives. Its gain is the residents covered at that moment with it,
less those covered at that moment without it. That's worked out by running the crews ahead, so it
allows for those who'll come free or start a break during the drive. A card, the neighborhoods that it
names, the map's preview and the figures on your own moves all go by that count.

It's proved that any move, left alone, turns out just as was worked out: the coverage with it and
without it when its last crew is due, and the places gained and lost. It's also proved that each
proposal carries those figures, and gains at least 1,000. Putting them on the cards and the map is only
tested.

### Every proposed standby move increases coverage once completed

Each move that the search finds is checked before it's shown, and again as you accept it. These are
proved.
- A proposal uses only free crews. Accept orders it if it still passes that check and the shift isn't
  over, and otherwise changes nothing.
- Left alone, more people are covered when its last crew is due than when you accepted it, and more
  than would be without it.
- The crews that are free now also cover more with it than without, once they're all at their posts.

That the crews arrive just when they're due, that the search finds any moves, or good ones, and the
order of the cards are only tested. The tests drive out each minute's cards, and moves of your own, in
running shifts. They read the coverage as the last crew arrives, beside a copy of the shift without
the move.

### A lost break is blamed on a move only if the page warned that this move would lose it

A break is within reach if its crew is free and, left alone, would start it in time. It's proved that a
move gets the warning exactly when it takes one of its crew's breaks out of reach, and that no other
move is ever blamed. Working out what's within reach, showing the warning, and blaming the right thing
in every other case are only tested.

### Each crew is owed two breaks, and each starts at most once

These are proved of every step and every order.
- A day begins with two breaks for each crew, and none is ever added, dropped or moved.
- A break starts at most once, only while its crew is free, and from 30 minutes before it's due until
  45 after. By then it has been taken or lost, however it was held.
- A crew only begins to rest as one of its breaks starts.

### A hold never takes a break out of reach, and a break starts when its row says

It's proved that holding or releasing a break leaves just the same breaks within reach. It's also
proved that, left alone, a crew's "Break at" time doesn't change, and that its break is recorded as
taken at just that time. That the crew then really stops to rest, that Hold and Release take effect,
and putting the time in the row are only tested.

### Starting a break by hand lowers coverage by exactly its cost

It's proved that the order is obeyed for a free crew from 30 minutes before its next break is due,
that coverage falls at once by the cost, and that the places worked out for the preview are those
that only this crew covers. Showing the cost and the preview is only tested.

### The crew that you send arrives sooner by exactly the time shown, and has the call to itself

These are proved.
- A crew that's offered is free or driving to a less urgent call, and would save over two minutes.
- If there's such a crew for a call, one is found, and no other such crew would get there sooner.
- After Send, the call has exactly one crew driving to it, which is the one that was offered.
- Left alone until the relieved crew would have arrived, the call is reached sooner with Send than
  without by just the time that was worked out.

That time is for this call alone. If you send a crew that was driving to another, that one goes back in
the queue, and may lose more time than this one gains. It's proved that a time is worked out for it exactly
when the crew is driving to a call, and that, left alone, that call is reached later or sooner by just that
time, even if it has to wait for a crew. A time that runs past 20:00 is only tested, against a plainer model.

That every offer gets its notice, in the queue's order, the notice's words, the choice between crews that
are equally near, and where a crew goes once it's stood down are only tested. A test also checks that
three shifts without Send run and score as they did before it was added, but for Lowest.

### What else is only tested

- **Breaks.** A model written from the rules below follows each one through shifts with random moves,
  bridges, break orders and Sends, and checks the blame and the notes. Each warning is compared with a crew
  that's run on, with the move and without.
- **Notices,** and when the clock stops for them.
- **The busy hour,** and the choice of a hospital or a vacant post.
- **The review's figures.** Its reruns are compared with shifts that a test works by hand.
- **All that's drawn or written,** including the radio's lines. Page tests read back the panels, the
  map, the chart and the lists. They compare them with figures that were worked out separately, with
  a recorded day, or with the same shift run by the rules alone. They read open tooltips and previews as
  the clock runs and as the pointer and the focus move, and press the lists' replay buttons.

That a shift begins with free crews, with crews and calls numbered from 1, and with its breaks in order
and on the clock's steps, is checked at run time wherever it isn't proved. The claims are about code that finishes, and don't rule out a panic.

## Sending a nearer crew

Send is no exception to the rule that a crew is diverted only to a more urgent call. A crew that's on the
road to one is offered only for a call that's strictly more urgent than its own, and otherwise the next
nearest is, if it saves enough.

- **A notice** shows above the cards while another crew could reach a call over two minutes sooner than
  the one that's driving there. A call has one at most, and they're in the queue's order.
- **The crew that's offered** is free, or driving to a less urgent call. It's never with a patient,
  restocking or on a break. Of several it's the nearest, then a free one, then the lowest number.
- **Send** gives it the call at once. The crew that it relieves stands down: it's free where it is, and
  goes on as any crew that comes free. A call that's left without a crew takes its turn in the queue, so
  it may have to wait for one.
- **If the crew is driving to another call,** the notice says how much later or sooner that one would be
  reached. The time compares Send with no Send, both left alone, even past 20:00 or if that call must first
  wait for a crew. It speaks of that one call only. Other calls may gain or lose too, as when the one that's
  left takes their crew or their turn, and the notice doesn't say so.
- **The clock** stops as it does for a break's notice, once for each call, and Send runs it on as a break
  order does. The choices under "Managing breaks" go for these notices too.
- **In the review,** only "Your moves" replays Send, and it doesn't count as a crew moved. The call's note
  says who took over, and when.

The ticket left these open.
- **A crew that's already at the call's place** takes ten seconds to reach the patient, which is one step
  of the clock. The time shown allows for that, and so do the two minutes.
- **A crew that's stood down can be sent out again at once,** to a call of any urgency, as any free crew
  can. That isn't a diversion. It also has to park for five minutes before a break, even if it never left.
- **One crew can be offered for two calls.** These notices come before those of breaks, and there are none
  once the shift is over.

## Managing breaks

- **A crew's next break** is its first that's neither taken nor lost. Its row says "Break at" the time
  when that would start if left alone, or "Break by" the time when it would be lost if it's out of
  reach, as it is whenever the crew isn't free.
- **A break's cost** is the residents whom only that crew covers now.
- **The orders** apply to the next break, from 30 minutes before it falls due. Cards never give them,
  but a move's figures, preview and warnings allow for them.
- **Start now** is for a free crew. It stops where it is, even on the road, rests for 15 minutes, and
  then goes on as any crew that comes free. A critical call can cut the break short.
- **Hold** is for any crew. A held break starts by itself only at the last moment, 45 minutes after
  falling due, if the crew has been parked for five. Otherwise it's lost then. You can still start it,
  or **Release** it, which restores the usual rule from the clock's next step. A hold ends with its break.
- **A notice** shows while a break that isn't held would start within five minutes and costs at least
  8,000. With "Stop for big ones" on, the clock stops as it first appears, once for each break. "Not
  now" runs it on, and so does a break order, unless a big move is waiting.
- **In the review,** only "Your moves" replays your break orders, and they don't count as crews moved.
  If a hold ever kept a break from starting by itself, and its loss would be blamed on a call, the
  reason is "Held, then out on a call". "Breaks taken" has each that was begun and not cut short, with
  the note "Started by you", or else "Held" if a hold delayed it.

The ticket left these open.
- **A big move is waiting** whenever its card is on show, even one that you ran the clock past earlier.
- **A move also runs the clock on** from a notice's stop, unless a big move is left.
- **An order can bring up a notice,** as when one crew's break raises the cost of another's. That stops
  the clock too, or keeps it stopped.
- **A notice that first appears while you've paused,** or with the stops off, never stops the clock.

## What the brief left open

- **Timely** means a drive of eight minutes or less. Residents live at 58 road junctions, so a road
  can be amber between two places that are both covered.
- **Free** includes driving to a post. It doesn't include being on a call, at a hospital, restocking
  or on a break.
- **Calls get crews by themselves.** Unless you send it, a crew is diverted only if it would beat the
  nearest free one by over two minutes.
- **Each crew is owed two breaks** of 15 minutes. It starts one after five minutes parked at its post,
  and loses it if that can't happen within 45 minutes of its falling due. A critical call can also
  cut one short, if the crew would beat the nearest free one by over four minutes. Your orders, above,
  can change when one starts.
- **A break is within reach** while its crew is free and, left alone, would start it in time. A card or
  a move of your own warns of a lost break exactly when it takes one out of reach. A card warns of a
  late one exactly when that's within reach either way, and would start later with the move.
- **A lost break is blamed** on whatever last took it out of reach: a call, a standby move or the closing
  of a bridge. A crew that's sent to a call just as it comes free counts as free for that instant.
  A break that's cut short is "Called off for a critical call".
- **A crew that comes free** returns to its post, or to the nearest vacant one if that's been taken.
- **A proposal** has to gain at least 1,000 residents, and take under 40 minutes. It uses a second crew
  only if that's at least three minutes sooner. Your own moves aren't proposals, and may lose coverage.
- **A card names a crew's post** only if it's parked there. Otherwise it says "Near" and the junction
  that the crew is at, or will reach next if it's left alone.
- **Cards are ranked** by their gain, times what's left of 40 minutes when they're done.
- **A move that only softens a fall** in coverage isn't proposed.
- **A proposal's gain has to last.** With every crew that's free now at its post, it must still cover
  more than no move would, and more than now. So a move that only gets ahead of a crew that's already
  on its way gets no card, whatever its figure. Such cards would undo each other without end.
- **A move may be proposed though it ends after 20:00,** since the county goes on after the shift.
- **The figures and the check may use times that you can't see,** such as when a treatment will end.
- **A big move** gains at least 8,000. If you run the clock past one, it won't stop for another
  until a crew comes or goes, or a bridge closes or reopens.
- **The road over the dam never closes,** so every call can be reached in the end.
- **A busy hour** doubles the calls, and adds ten minutes at the hospital for each of its patients.
- **Nothing is saved,** and starting another day discards a finished review without asking.
- **The map previews** a card, a post or a "Start now" only while that has the pointer or the focus. If two
  do, it shows the one that you turned to last, but a post comes before any card. Otherwise, while the clock
  waits and no crew is picked, it draws just the top card's arrows.
- **A place's tooltip keeps up with the county.** It stays open as the clock runs, even if an ambulance
  drives under the pointer, until you move off the place, press Escape, click or turn the wheel.
- **The review's "Lowest"** is the least of every ten-second step, up to and including the present one,
  each as it stood after any orders given then. The replay opens on the first step that had yours, and its
  time has seconds when it isn't on the minute.
- **The average, the gaps, the timeline and the slider go by minutes.** A gap lasts while any of a
  neighborhood is exposed.
- **A replay button** for a call, a lost break or a break taken shows the very step at which that happened,
  after any orders given then. Its label has only the minute, so "15:03" may show 15:03:50.

## The code

| In site/src | |
|-|-|
| rules/ | The simulation, with no vars or views. The claims are mostly in coverage, crew, dispatch, work, shift, standby, advice and takeover, and in rules/proofs/ |
| state.stet | The shift that's being worked, and its clock |
| map/ | The county's picture |
| desk/, review/ | The two screens |

It uses Stet's look, icons, data_table, zoomable, tabs, menus, dialog, toasts, tooltips and shortcuts. It
leaves out extra/panes, since the map zooms and the panels stack on a phone, and extra/undo, since a
dispatcher can't take back time. A place's tooltip is drawn in widgets/floating, since one from tooltips
keeps the words that it opened with, and a hover card's label is a span, which can't be a shape on the map.
The chart is plain SVG, as there's no part for one.
