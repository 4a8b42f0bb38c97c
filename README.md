# Ambulance Coverage Gaps

This page lets a trainee dispatcher practice in an invented county of 103,400 people and eight
ambulances. Each time a crew takes a call, somebody loses their nearest help. The roads shade by response
time, and neighborhoods that are more than eight minutes from a free crew turn red. Your job is to move
the free crews so as to close those gaps, without costing them their breaks.

Its times and rates are made up, so it isn't a model of any real service.

## Running it

The page needs no server of its own. It's written in Stet, whose pages are experimental, and it has only
been tried in Chromium.

    stet run --watch    # serves it at http://127.0.0.1:8080
    stet test
    stet prove
    stet release        # writes the site to site/dist

## Working a shift

A shift runs from 14:00 to 20:00, which takes a few minutes. Calls get crews by themselves, and the clock
stops when there's something big to decide. Press `?` for the keys.

- **Accept a proposed move,** or point at its card first to see who gains and who loses. Some shift two
  crews a short way to spare one a long drive.
- **Make a move of your own** by clicking a free crew and then a post.
- **Manage the breaks.** Each crew's row says when its next one is, and the cup beside it lets you start
  that now or hold it.
- **Send a nearer crew** when a notice says that one could reach a call sooner.
- **Close a bridge or start a busy hour** to make it harder.
- **Review** the gaps, the breaks lost and taken, and the calls, and replay any of it on the map.

### An example from day 1

1. Open the page. It's 14:00, and Medic 3 has just taken a call at Guildhall. Coverage is 83.4%, with
   17,100 residents exposed in Old Town and Ropewalk.
2. The top card offers +14,200 residents for moving Medic 2 from Larch Green to Mill Lane. Click its
   **Accept**, and the clock starts. By 14:08 Medic 2 is there, and coverage is 97.1%, as the card said.
3. At 14:12 Medic 4 takes a call at Net Lofts, and coverage falls to 84.2%. The clock stops for a new card
   of +10,600, which you could accept, or turn down with **Not now**.
4. Click **Review** instead. Your moves have covered 90.2% on average, and 83.4% at the lowest. With no
   moves, the same calls would have left 83.4% on average, and 70.5% at the lowest.
5. Click **Run** to go back to the desk and carry on. The review opens by itself at 20:00.

## The rules that must always hold

Each of these says what is proved of it, and what is only tested. The proofs have three limits.

- **Driving times are only tested.** The proofs take it as given that each is the shortest, and that a
  crew takes just that long. One test compares every pair of places with a plainer search, for every
  set of closed bridges.
- **What the page foresees is proved only for a shift that's left alone.** That goes for a move's gain,
  the times that Send saves and costs, and the time of a break. Left alone means that until then no call
  comes in, no bridge closes or reopens, you give no other order, and the shift doesn't end. Otherwise a
  move can end up covering fewer people than no move would, and a patient can wait longer with Send than
  without.
- **The claims are about code that finishes,** and don't rule out a panic. That a shift begins with free
  crews, with crews and calls numbered from 1, and with its breaks in order and on the clock's steps, is
  checked at run time wherever it isn't proved.

### Only crews free to respond count toward coverage, and each resident is counted once

It's proved that the coverage figure is the sum, taken once over each place, of the residents whom
some crew on standby could reach in eight minutes, and that the gaps are exactly the other places.

### A crew is diverted only to a more urgent call, and its first call keeps its original waiting time

These are proved of every step of the clock and every order, including Send.
- A crew that's driving to a call stays with it, unless it gets a strictly more urgent one, or is stood
  down as you send one that's over two minutes nearer. No call has two crews driving to it.
- A crew isn't given a call until it has finished with its patient.
- No call is dropped, or has its time changed. Its wait runs from when it came in, and stops only
  when a crew is treating the patient.
- A crew treats a patient only at the place of the call, and gets there only by driving.
- An arrival is recorded as it happens, and is never changed. The radio's record of it has the same
  time.

### No call is left without a crew while one is free, or is driving to a less urgent call

Calls get crews as the shift begins, after each step, and after Send, and the rule is proved of each. So
are these.
- The crew that a call gets is at least as near as any that's left free. It's over two minutes nearer
  if it was diverted, and over four if its break was called off, which only a critical call can do.
- The queue's order is by urgency and then by age.

That crews are handed out in the queue's order, and that a crew is diverted or called off its break
whenever it's that much nearer, are only tested.

### Every proposed standby move increases coverage once completed

Each move that the search finds is checked before it's shown, and again as you accept it. These are
proved.
- A proposal uses only free crews. Accept orders it if it still passes that check and the shift isn't
  over, and otherwise changes nothing.
- Left alone, more people are covered when its last crew is due than when you accepted it, and more
  than would be without it.
- The gain lasts. Once the crews that are free now are all at their posts, they cover more with it than
  without, and more than they do now.

That the search finds any moves, or good ones, and the order of the cards are only tested.

### A move gains exactly what the page said

A move is done when its last crew arrives. Its gain is the residents covered at that moment with it,
less those covered at that moment without it. A card, the neighborhoods that it names, the map's preview
and the figures on your own moves all go by that count.

It's proved that any move, left alone, turns out just as was worked out: the coverage with it and
without it when its last crew is due, and the places gained and lost. It's also proved that each
proposal carries those figures, and gains at least 1,000.

That the crews arrive just when they're due, and putting the figures on the cards and the map, are only
tested. The tests drive out each minute's cards, and moves of your own, in running shifts. They read the
coverage as the last crew arrives, beside a copy of the shift without the move.

### Each crew is owed two breaks, and what the page says of them comes true

- **Each break starts at most once.** It's proved that a day begins with two for each crew, and that none
  is ever added, dropped or moved. It's proved that one starts at most once, only while its crew is free,
  and from 30 minutes before it's due until 45 after. By then it has been taken or lost, however it was
  held. It's also proved that a crew only begins to rest as one of its breaks starts.
- **A break starts when its row says.** It's proved that, left alone, a crew's "Break at" time doesn't
  change, and that its break is recorded as taken at just that time. That the crew then really stops to
  rest, and putting the time in the row, are only tested.
- **A hold never takes a break out of reach.** A break is within reach while its crew is free and, left
  alone, would start it in time. It's proved that holding or releasing one leaves just the same breaks
  within reach. Working out what's within reach, and that Hold and Release take effect, are only tested.
- **A lost break is blamed on a move only if the page warned that this move would lose it.** It's proved
  that a move, proposed or your own, gets the warning exactly when it takes one of its crew's breaks out
  of reach, and that no other move is ever blamed. Showing the warning, and blaming the right thing in
  every other case, are only tested.
- **Starting a break by hand lowers coverage by exactly its cost,** which is the residents whom only that
  crew covers now. It's proved that the order is obeyed for a free crew from 30 minutes before its next
  break is due, that coverage falls at once by the cost, and that the places worked out for the preview
  are those that only this crew covers. Showing the cost and the preview is only tested.

### The crew that you send arrives sooner by exactly the time shown, and has the call to itself

These are proved.
- A crew that's offered is free or driving to a less urgent call, and would save over two minutes.
- If there's such a crew for a call, one is found, and no other such crew would get there sooner.
- After Send, the call has exactly one crew driving to it, which is the one that was offered.
- Left alone until the relieved crew would have arrived, the call is reached sooner with Send than
  without by just the time that was worked out.
- A second time is worked out exactly when the offered crew is driving to another call. Left alone, that
  call is reached later or sooner by just that time, even if it has to wait for a crew.

A second time that runs past 20:00 is only tested, against a plainer model. That every offer gets its
notice, in the queue's order, the notice's words, the choice between crews that are equally near, and
where a crew goes once it's stood down are only tested too.

## The other rules

### Coverage, roads and crews

- **A response is timely** if its drive takes eight minutes or less. Residents live at 58 road junctions,
  so a road can be amber between two places that are both covered.
- **A crew is free** at its post, or while it's driving to one. It isn't free on a call, at a hospital,
  while restocking or on a break.
- **A crew that comes free** returns to its post, or to the nearest vacant one if that's been taken.
- **The road over the dam never closes,** so every call can be reached in the end.
- **A busy hour** doubles the calls, and adds ten minutes at the hospital for each of its patients.

### Standby moves

- **A move's figures and its check come from running the crews ahead.** So they allow for crews that will
  come free or start a break during the drive, and may use times that you can't see, such as when a
  treatment will end.
- **A proposal has to take under 40 minutes,** but it may end after 20:00, since the county goes on after
  the shift. It uses a second crew only if that's at least three minutes sooner.
- **A good figure isn't enough for a card.** A move that only softens a fall in coverage gets none. Nor does
  one that only gets ahead of a crew that's already on its way, since such cards would undo each other
  without end. The search can also miss a move.
- **Cards are ranked** by their gain, times what's left of 40 minutes when they're done.
- **A card names a crew's post** only if it's parked there. Otherwise it says "Near" and the junction
  that the crew is at, or will reach next if it's left alone.
- **Your own moves** aren't proposals, and may lose coverage.

### Breaks

- **A break lasts 15 minutes.** Once it's due, it starts when its crew has been parked at its post for five
  minutes. It's lost if that can't happen within 45 minutes of its falling due.
- **A crew's next break** is its first that's neither taken nor lost. Its row says "Break at" the time
  when that would start if left alone, or "Break by" the time when it would be lost if it's out of reach.
- **Your orders** apply to the next break, from 30 minutes before it falls due. Cards never give them,
  but a move's figures, preview and warnings allow for them.
- **Start now** is for a free crew. It stops where it is, even on the road, rests, and then goes on as any
  crew that comes free.
- **Hold** is for any crew. A held break starts by itself only at the last moment, 45 minutes after
  falling due, if the crew has been parked for five. Otherwise it's lost then. You can still start it,
  or **Release** it, which restores the usual rule from the clock's next step. A hold ends with its break.
- **A notice** shows while a break that isn't held would start within five minutes and costs at least 8,000.
- **A card warns of a late break** exactly when that's within reach either way, and would start later with
  the move.
- **A critical call can cut any break short.** It's then lost, as "Called off for a critical call".
- **Any other lost break is blamed** on whatever last took it out of reach: a call, a standby move or the
  closing of a bridge. A crew that gets a call just as it comes free counts as free for that instant. If a
  hold ever kept the break from starting by itself, and a call would be blamed, the reason is "Held, then
  out on a call".

### Sending a nearer crew

- **A notice** shows while a crew is on offer for a call, until the shift is over. A call has one at most,
  but one crew can be offered for two calls. These notices are in the queue's order, above those of breaks
  and above the cards.
- **The crew that's offered** is never with a patient, restocking or on a break. Of those that may take the
  call, it's the nearest, then a free one, then the lowest number.
- **A crew that's already at the call's place** takes one step of the clock to reach the patient. The time
  shown allows for that, and so do the two minutes.
- **Send** gives it the call at once. The crew that it relieves stands down: it's free where it is, and
  goes on as any crew that comes free. So it can get a call of any urgency at once, which isn't a
  diversion. It also has to park for five minutes before a break, even if it never left.
- **A call that Send leaves without a crew** takes its turn in the queue, so it may have to wait for one,
  and may lose more time than the other gains. The notice says how much later or sooner it would be
  reached, comparing Send with no Send, both left alone, even past 20:00.
- **Other calls may gain or lose too,** as when the one that's left takes their crew or their turn. The
  notice doesn't say so.

### The clock

- **The clock goes in steps of ten seconds.** A day begins with it waiting for you. With "Stop for big
  ones" on, it also stops by itself for a big move or a new notice.
- **A big move** gains at least 8,000. If you run the clock past one, it won't stop for another until a
  crew comes or goes, or a bridge closes or reopens.
- **A notice stops the clock as it first appears,** once for each break and once for each call. If that's
  while you've paused, or with the stops off, it never does.
- **"Not now" runs a waiting clock on.** So does a move, a break order or Send, unless the stops are on and
  a big move's card is on show, even one that you ran the clock past earlier.
- **An order can bring up a notice,** as when one crew's break raises the cost of another's. That stops
  the clock too, or keeps it stopped.

### The map

- **The map previews** a card, a post or a "Start now" only while that has the pointer or the focus. If two
  do, it shows the one that you turned to last, but a post comes before any card. Otherwise, while the clock
  waits and no crew is picked, it draws just the top card's arrows.
- **A place's tooltip keeps up with the county.** It stays open as the clock runs, even if an ambulance
  drives under the pointer, until you move off the place, press Escape, click or turn the wheel.

### The review

- **The review runs the same calls again** with no moves, and with every top proposal. Only "Your moves"
  replays your break orders and Sends, and they don't count as crews moved.
- **"Lowest"** is the least of every step, up to and including the present one, each as it stood after any
  orders given then. The replay opens on the first step that had yours, and its time has seconds when it
  isn't on the minute.
- **The average, the gaps, the timeline and the slider go by minutes.** A gap lasts while any of a
  neighborhood is exposed.
- **"Breaks taken"** has each that was begun and not cut short, with the note "Started by you", or else
  "Held" if a hold delayed it.
- **A call's note** says who was diverted from it or took it over, and when.
- **A replay button** for a call, a lost break or a break taken shows the very step at which that happened,
  after any orders given then. Its label has only the minute, so "15:03" may show 15:03:50.

### Leaving a shift

Nothing is saved, so a reload starts day 1 again. The browser asks first, once you've begun a shift.
Starting another day discards a finished review without asking.

## How the rest is tested

Whatever isn't called proved above is only tested.

- **Breaks** are followed by a model written from the rules above, through shifts with random moves,
  bridges, break orders and Sends. It checks the blame and the notes. Each warning is compared with a crew
  that's run on, with the move and without.
- **Notices, and when the clock stops,** are tested on examples and through hours of a shift.
- **The busy hour,** and the choice of a hospital or a vacant post, are tested on examples.
- **The review's reruns** are compared with shifts that a test works by hand, and three shifts without Send
  are compared with their recorded scores.
- **All that's drawn or written,** including the radio's lines, is left to page tests, which read back the
  panels, the map, the chart and the lists. They compare them with figures that were worked out separately,
  with a recorded day, or with the same shift run by the rules alone. They read open tooltips and previews
  as the clock runs and as the pointer and the focus move, and press the lists' replay buttons. One works
  through the example from day 1.

## The code

| In site/src | What it has |
|-|-|
| rules/ | The simulation, with no vars or views. The claims are mostly in coverage, crew, dispatch, work, shift, standby, advice and takeover |
| rules/shift.stet, rules/shift/ | A shift and its steps, with one part for the orders and one for Send |
| rules/proofs/ | The proofs that what the page foresees comes true in a running shift |
| rules/journal.stet | The record of what the crews did, and of how each call changed hands |
| rules/pacing.stet | When the clock stops, and when it runs on |
| rules/rerun.stet, rules/findings.stet | The review's runs, and what it finds in them |
| state.stet | The shift that's being worked, and the task that runs its clock |
| desk/ | The Dispatch screen. A control gets its preview from `Previewed`, and its guard against a double click from `OrderButton` |
| review/ | The Review screen |
| map/ | The county's picture |
| app.stet, help.stet, words.stet | The page's frame, the help and the keys, and the wording of times and figures |
| rules/helpers.tests, desk/helpers.tests, desk/twins.tests | What the tests share |

In the code's names, "send" is only the Send button, whose order is `take_over`. A free crew is "moved" to
a post, and calls get crews by "dispatch". A break may be "held", while the clock is "waiting".

The page uses Stet's look, icons, data_table, zoomable, tabs, menus, dialog, toasts, tooltips and shortcuts.
It leaves out extra/panes, since the map zooms and the panels stack on a phone, and extra/undo, since a
dispatcher can't take back time. A place's tooltip is drawn in widgets/floating, since one from tooltips
keeps the words that it opened with, and a hover card's label is a span, which can't be a shape on the map.
The chart is plain SVG, as there's no part for one.
