# Reviews

## 2027-01-09, of c841fb6 (after Send)

**No bug was found.**

### What was tried

- **The built page in Chromium,** on a laptop's screen and a phone's, by mouse, touch and keys. That
  took in a whole shift with every bridge closed and a busy hour, and then its review and lists. It also
  took in double clicks on Send, on posts and on ambulances under a post's label, the zoomed map, keys
  behind a menu and a dialog, and leaving a shift that had begun.
- **300 shifts with 18,671 random orders,** of which 435 were Sends. None panicked, or left a call
  without a crew while one was free. Each Send left its call one crew and the right note. Each review
  replayed its shift exactly, and accounted for all 16 breaks and all the gaps.
- **5,747 cards over 30 days,** each driven out beside a copy of the shift without it. All 3,426 that
  met no new call gave just the figures that they showed.
- **Send's offers over 60 days,** each followed with Send and without, on plain days, with busy hours
  and with each bridge closed.

### For the owner to decide

These follow from rules or gaps that README.md names, but each could mislead a trainee. Orders are on
the minute, with "Stop for big ones" off and no orders but those given.

1. **A notice doesn't say that its crew is on another call, or what Send would cost that patient.** On
   day 7, start a busy hour at 14:00 and again on every hour. At 19:38 "Medic 1 could reach Sawmill
   3 min 30 s sooner than Medic 8". Medic 1 is under three minutes from a routine call at Elm Park,
   which waits 8:30 if she doesn't send. If she does, it loses two more crews to new calls, and is still
   waiting at 19:59, after 27:10. Should the notice name the call that would lose its crew?
2. **The call that a sent crew leaves doesn't always get another at once.** On day 4, with the same
   busy hours, close Harbor Bridge at 18:59 and send Medic 1 to Lighthouse. Medic 4 is stood down and
   takes an older call, so Cathedral Close, which Medic 1 left, shows "no crew yet". That's the queue's
   order, and so is "the usual way". But the ticket and README.md say "at once", and the help says that
   the call "then gets another crew". Should it go first, or should the words change?
3. **Send can take a crew from one call to a less urgent one.** In that same case, Medic 4 goes from an
   urgent call to a routine one in an instant. README.md says that this isn't a diversion, since the
   crew was stood down between them. Does SPEC.md's rule allow it? This goes with README.md's open
   question on Send.
4. **A new call can turn a card's gain into a loss,** though SPEC.md and the help promise a gain with no
   exception. On day 16 at 14:23, accept the move to West Circle, which shows +17,300. It's completed,
   but calls come in meanwhile, and at 14:33 coverage is 46.5%, against 54.5% without it. Two cards in
   five meet a new call, though only 15 of 9,988 top cards were completed at such a loss. Should the
   page say that its figures suppose no new call?
5. **A new call can make a patient wait longer for Send.** On day 42 at 19:17, "Medic 2 could reach Larch
   Green 6 min 40 s sooner than Medic 7". It's sent and then diverted, and the call waits 23:20, against
   22:20 without Send. That happened for 3 of 108 offers on 60 plain days. The question is the same.
6. **A finished review is lost by one click** on "Try this day again" or the next day's button, with no
   question and no way back. So she can't compare two tries at a day. Should the page ask, or keep it?
