# Reviews

## 2027-01-08, at 70bf4e3

I read all the rules and the views that feed them, and tried the page in Chromium: two tabs, a
double tap, Undo, starting over, midnight, a change of the clocks, odd and repeated names, full
storage, a save cut short, printing, and six pets with every step on a 340-pixel screen. Through the
rules, I tapped −5 min, and +5 min then −5 min, at every minute of 3,000 random visits of two to
four dogs. No tap was refused, and no −5 min ended a visit later. I found one bug.

Each case begins on a fresh page at 9:00 AM. *A new house* means Next house, Just clear the pets and
Fill to 200 L. *Agree* means Show quote and Go ahead. Each dog has only the service that's named.

### Bug: taking back a stray +5 min can leave pets 41 minutes later than agreed

**Input.** At a new house, add these four dogs and agree. At 9:15, tap +5 min and then −5 min.

| | Size, coat and service | Agreed | After both taps |
|-|-|-|-|
| Dog 1 | Large, double, De-shed | 11:12 | **11:53** |
| Dog 2 | Small, double, Tidy-up | 11:34 | **12:15** |
| Dog 3 | Medium, double, Bath and brush | 10:12 | 10:12 |
| Dog 4 | Large, double, Full haircut | 12:15 | **11:34** |

**The right answer** is the agreed times, with no "was". The ticket asks for −5 min so that she can
"take back a stray tap on +5 min", and in its case 3, taps that cancel out leave no "was". Here
every step has its first minutes again, nothing more has begun, and the agreed plan still ends
soonest.

**What it did.** The run sheet has no mark, but the quote has three changed times, and she's now to
fetch Dog 4 next in place of Dog 1. Nothing is gained: both plans end at 12:15, and keep the dogs in
the van for 320 minutes in all.

Times stayed changed after 2,601 of the 340,740 pairs of taps, though never with the example. A
smaller case is a large smooth Tidy-up, a medium smooth De-shed and a medium smooth Bath and brush,
with the van's power switched off and both taps at 9:09. Dog 2 goes from 9:53 to 10:03.

### For the owner to decide

These follow README.md, or fall in a gap that it names, but each could hurt.

1. **May −5 min bring a pet back much later, to end the visit a little sooner?** At a new house,
   agree a medium wiry Flea bath, and a giant long Full haircut that's dried by hand. Tap −5 min at
   9:26. The visit ends 2 minutes sooner, but Dog 1, who is dry at 9:48, is back at 10:47 (was
   9:51). Some pet came back later after 5,460 of the 340,740 taps.
2. **Should Go ahead take off a bath that ended before she gave the level?** At 10:00, enter 9:00 as
   the start and 100 in Liters left, and agree. Liters left shows 43, though she has just measured
   100 with Biscuit's bath already over.
3. **Should "Start from now" be the main button once an agreed visit has ended?** Agree the example
   with 150 L, and press Show quote at 11:41. That button turns 55 L back into 150, and she isn't
   asked for a level. The question does say that the water goes back.
4. **Should an agreement outlast all of its pets?** Agree the example, and remove the three dogs
   before 9:01. Next house is then disabled. Add a dog at 11:00, and its owner's quote says "From
   9:00 AM", "Dropped: Biscuit, Mochi, Pickle" and "$58 (was $301)". Now and Start over clear that.
5. **Should a stray tap under way be final?** In the example, "Won't go in the dryer" for Mochi at
   10:12 adds $13 and 25 minutes, and switching it off at once is refused. A dog that's added at
   11:45 can't be removed at 11:46. Only starting over undoes either.
6. **Should a clock that's put back reopen finished work?** Agree the example with 150 L, and at
   9:50 open it in a time zone that's an hour behind. It's no longer under way, 93 L is 150 again,
   and Biscuit, who has been bathed, can be removed from the bill.
7. **Should she be warned when a saved plan no longer fits?** I tapped +5 min twice at 9:20, and at
   10:30 altered one stage's minutes in the save, as a new menu would. All three times went back 10
   minutes with no notice, and +5 min was refused with "That would change Biscuit's bath, which is
   over."
