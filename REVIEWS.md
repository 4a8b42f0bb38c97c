# Reviews

## 2027-01-09, of 4811ea2 (a second look)

**Two bugs were found,** both in what the map shows. Neither changes a shift or its score. Each was
seen in the built page, in Chromium.

### Bugs

1. **A place's tooltip goes on naming a crew that has left on a call.**
   - **Input.** Load the page, click Run, and rest the pointer on Granary, the junction west of Medic 4.
     Leave it there for eight seconds, until the clock stops by itself at 14:12. The same happens if the
     keyboard's ring is on Granary instead.
   - **The right answer** is "Granary, Barley Flats: 800 residents. Medic 1 is 15:20 away." Medic 4 has
     just taken a call at Net Lofts, and SPEC.md says that only crews free to respond count. The page
     gives that answer if she points away and back.
   - **What it did.** The tooltip still said "Medic 4 is 2:50 away", over a place that was hatched as a
     gap. It said so ten seconds later too, with the clock stopped, and after a small move of the pointer.
     It isn't only Granary: one that's opened on Cannery at 14:20 still says "Medic 6 is 3:50 away" at
     14:27, when Medic 6 is on a call and the answer is "Medic 8 is 8:40 away".
2. **The map can preview another crew's card in place of the move that she's choosing.**
   - **Input.** On day 1, turn "Stop for big ones" off, which runs the clock. Tab to the Accept of the
     card for West Circle, and don't press it. That card goes by 14:17, and another for West Circle is
     there at 14:35. Keep the pointer off the cards' panel, and don't pause. At 14:36 pick Medic 8, and
     point at Observatory or Tab to it.
   - **The right answer** is Medic 8's route to Observatory, with nothing gained and seven places lost,
     from Airfield to Lighthouse. That's the −7,600 on the post's label, and README.md says that the
     preview and the figures go by the same count. The page shows just that if the Accept never had the
     focus.
   - **What it did.** It drew Medic 4's move from Barley End to West Circle, which had neither the pointer
     nor the focus. Oxley Cross, Guildhall, St. Bride's and Chandlers Row showed as gained, and Windmill,
     West Quay, Heron Creek and Oyster Hard as lost. Pointing at Cider Press, which shows +9,400, gave
     the same picture. So the move that loses 7,600 looks like one that helps Old Town.

### What was tried

The last review tried the rules hard, so this one looked at what's on the screen while time passes.

- **Things left open or focused as the clock runs:** tooltips, the keyboard's ring, a card that's
  withdrawn and a button that's disabled. Also dragging off the timeline, and the lengths of the lists.
- **9,038 random clicks, keys and waits in Chromium,** through 20 finished shifts. After each, the
  percentage, the hatched gaps, the free crews and the calls' pins agreed with one another. Nothing
  panicked or went blank.
- **Five window sizes,** from 320 to 1,060 pixels wide, including a phone on its side.
- **Speed.** At 600× a shift takes its 36 seconds even with the processor slowed four times, and the
  review then opens in half a second.
- **19,316 cards over 20 days,** each followed until the next call or for an hour. None cost a break to
  a crew that it didn't move.
- **The cards beside every move of one crew,** each minute of 15 days, with no moves and with every top
  proposal. Also the review's samples beside every step of 60 days.

### For the owner to decide

These follow from rules or gaps that README.md names. Each is with no orders and "Stop for big ones" off.
The last review's six questions are still open.

1. **"No move is worth proposing just now" can be said while a big one is there.** On day 8 at 18:11 there's
   no card, yet as her own move Medic 2 to West Quay shows +13,100, and it passes a proposal's check. In
   4,759 minutes with no card, 126 had such a move of at least 1,000, and 8 had a big one. The search is
   allowed to miss moves, but should the words say only that it found none?
2. **The review's "Lowest" can be higher than what she saw.** On day 36 the desk shows 0.0% at 14:49:30,
   and the review's lowest is 8.6%, since it samples once a minute. They differed on 6 days of 60.
   Should that figure use every step?
3. **A call's replay button can show a map without the call.** That's so for 87 of 1,350 calls. Most are
   reached before the next sample, as at Market Square on day 1 at 15:03:50. One that comes after the last
   sample goes back to before it came in, as at Tannery Row on day 6 at 19:59:20. Should the replay show it?
4. **A break that's cut short is lost, however much of it was had or could still be.** On day 4 Medic 4
   is called off at 15:30 after 20 seconds, with nearly 45 minutes of its window left. On day 23 Medic 3
   is called off at 17:59 with only 20 seconds to go. Each counts against her as one break lost. Should the
   first be owed again, or the second count as taken?

## 2027-01-09, of c841fb6 (after Send)

**No bug was found.**

### What was tried

- **The built page in Chromium,** on a laptop's screen and a phone's, by mouse, touch and keys. That
  took in a whole shift with every bridge closed and a busy hour, and then its review and lists. It also
  took in double clicks on Send, on posts and on ambulances under a post's label, the zoomed map, keys
  behind a menu and a dialog, and leaving a shift that had begun.
- **300 shifts with 18,671 random orders,** of which 435 were Sends. None panicked, or left a call
  without a crew while one was free. Each Send left its call one crew and the right note. Each review
  replayed its shift exactly, and accounted for all 16 breaks and all the gaps.
- **5,747 cards over 30 days,** each driven out beside a copy of the shift without it. All 3,426 that
  met no new call gave just the figures that they showed.
- **Send's offers over 60 days,** each followed with Send and without, on plain days, with busy hours
  and with each bridge closed.

### For the owner to decide

These follow from rules or gaps that README.md names, but each could mislead a trainee. Orders are on
the minute, with "Stop for big ones" off and no orders but those given.

1. **A notice doesn't say that its crew is on another call, or what Send would cost that patient.** On
   day 7, start a busy hour at 14:00 and again on every hour. At 19:38 "Medic 1 could reach Sawmill
   3 min 30 s sooner than Medic 8". Medic 1 is under three minutes from a routine call at Elm Park,
   which waits 8:30 if she doesn't send. If she does, it loses two more crews to new calls, and is still
   waiting at 19:59, after 27:10. Should the notice name the call that would lose its crew?
2. **The call that a sent crew leaves doesn't always get another at once.** On day 4, with the same
   busy hours, close Harbor Bridge at 18:59 and send Medic 1 to Lighthouse. Medic 4 is stood down and
   takes an older call, so Cathedral Close, which Medic 1 left, shows "no crew yet". That's the queue's
   order, and so is "the usual way". But the ticket and README.md say "at once", and the help says that
   the call "then gets another crew". Should it go first, or should the words change?
3. **Send can take a crew from one call to a less urgent one.** In that same case, Medic 4 goes from an
   urgent call to a routine one in an instant. README.md says that this isn't a diversion, since the
   crew was stood down between them. Does SPEC.md's rule allow it? This goes with README.md's open
   question on Send.
4. **A new call can turn a card's gain into a loss,** though SPEC.md and the help promise a gain with no
   exception. On day 16 at 14:23, accept the move to West Circle, which shows +17,300. It's completed,
   but calls come in meanwhile, and at 14:33 coverage is 46.5%, against 54.5% without it. Two cards in
   five meet a new call, though only 15 of 9,988 top cards were completed at such a loss. Should the
   page say that its figures suppose no new call?
5. **A new call can make a patient wait longer for Send.** On day 42 at 19:17, "Medic 2 could reach Larch
   Green 6 min 40 s sooner than Medic 7". It's sent and then diverted, and the call waits 23:20, against
   22:20 without Send. That happened for 3 of 108 offers on 60 plain days. The question is the same.
6. **A finished review is lost by one click** on "Try this day again" or the next day's button, with no
   question and no way back. So she can't compare two tries at a day. Should the page ask, or keep it?
