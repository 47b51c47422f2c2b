# Reviews

## 2027-01-08, at 70bf4e3

I read all the rules and the views that feed them, and tried the page in Chromium: two tabs, a
double tap, Undo, starting over, midnight, a change of the clocks, odd and repeated names, full
storage, a save cut short, printing, and six pets with every step on a 340-pixel screen. Through the
rules, I tapped −5 min, and +5 min then −5 min, at every minute of 3,000 random visits of two to
four dogs. No tap was refused, and no −5 min ended a visit later. I found one bug.

Each case begins on a fresh page at 9:00 AM. *A new house* means Next house, Just clear the pets and
Fill to 200 L. *Agree* means Show quote and Go ahead. Each dog has only the service that's named.

### Bug: taking back a stray +5 min can leave pets 41 minutes later than agreed

**Input.** At a new house, add these four dogs and agree. At 9:15, tap +5 min and then −5 min.

| | Size, coat and service | Agreed | After both taps |
|-|-|-|-|
| Dog 1 | Large, double, De-shed | 11:12 | **11:53** |
| Dog 2 | Small, double, Tidy-up | 11:34 | **12:15** |
| Dog 3 | Medium, double, Bath and brush | 10:12 | 10:12 |
| Dog 4 | Large, double, Full haircut | 12:15 | **11:34** |

**The right answer** is the agreed times, with no "was". The ticket asks for −5 min so that she can
"take back a stray tap on +5 min", and in its case 3, taps that cancel out leave no "was". Here
every step has its first minutes again, nothing more has begun, and the agreed plan still ends
soonest.

**What it did.** The run sheet has no mark, but the quote has three changed times, and she's now to
fetch Dog 4 next in place of Dog 1. Nothing is gained: both plans end at 12:15, and keep the dogs in
the van for 320 minutes in all.

Times stayed changed after 2,601 of the 340,740 pairs of taps, though never with the example. A
smaller case is a large smooth Tidy-up, a medium smooth De-shed and a medium smooth Bath and brush,
with the van's power switched off and both taps at 9:09. Dog 2 goes from 9:53 to 10:03.

### For the owner to decide

These follow README.md, or fall in a gap that it names, but each could hurt.

1. **May −5 min bring a pet back much later, to end the visit a little sooner?** At a new house,
   agree a medium wiry Flea bath, and a giant long Full haircut that's dried by hand. Tap −5 min at
   9:26. The visit ends 2 minutes sooner, but Dog 1, who is dry at 9:48, is back at 10:47 (was
   9:51). Some pet came back later after 5,460 of the 340,740 taps.
2. **Should Go ahead take off a bath that ended before she gave the level?** At 10:00, enter 9:00 as
   the start and 100 in Liters left, and agree. Liters left shows 43, though she has just measured
   100 with Biscuit's bath already over.
3. **Should "Start from now" be the main button once an agreed visit has ended?** Agree the example
   with 150 L, and press Show quote at 11:41. That button turns 55 L back into 150, and she isn't
   asked for a level. The question does say that the water goes back.
4. **Should an agreement outlast all of its pets?** Agree the example, and remove the three dogs
   before 9:01. Next house is then disabled. Add a dog at 11:00, and its owner's quote says "From
   9:00 AM", "Dropped: Biscuit, Mochi, Pickle" and "$58 (was $301)". Now and Start over clear that.
5. **Should a stray tap under way be final?** In the example, "Won't go in the dryer" for Mochi at
   10:12 adds $13 and 25 minutes, and switching it off at once is refused. A dog that's added at
   11:45 can't be removed at 11:46. Only starting over undoes either.
6. **Should a clock that's put back reopen finished work?** Agree the example with 150 L, and at
   9:50 open it in a time zone that's an hour behind. It's no longer under way, 93 L is 150 again,
   and Biscuit, who has been bathed, can be removed from the bill.
7. **Should she be warned when a saved plan no longer fits?** I tapped +5 min twice at 9:20, and at
   10:30 altered one stage's minutes in the save, as a new menu would. All three times went back 10
   minutes with no notice, and +5 min was refused with "That would change Biscuit's bath, which is
   over."

## 2027-01-08, at 1dcdcbe

The first review went deepest into the rules, so this one tried the fields, a key at a time, on the
built page in Chromium: entries that are refused, repeated, half typed, or typed as a bath ends. I
also tried typing and then tapping on a touch screen, dark mode, five time zones, a browser that was
really killed, and a save and an open tab from the last version. After each of 1,125 random taps in
25 visits under way, the total and the level matched sums of my own, no two pets clashed, and no
stage that had begun had moved. I found four bugs, all in typing, and tried no real phone or its
time picker.

Each case begins on a fresh page, at 9:00 AM unless it says otherwise. *Agree* means Show quote and
Go ahead. To *enter* is to type over a field on a keyboard, and press Enter.

### Bug 1: an entry that's refused twice counts as giving a level

**Input.** Tap Teeth, so that the example is changed. Enter `40,5` in Liters left, which is refused
with a notice. Without leaving the field, enter `40,5` again. Press Show quote.

**The right answer** is "How many liters are left?", as it is after one refusal. README.md says that
only an accepted entry gives a level, and that until then no visit that needs water is quoted. This
one needs 95 L, and she has 40.

**What it did.** It refused the entry again, but then opened the quote on the assumed 150 L, which
she never gave. She isn't asked after a reload either. `40 liters` twice does the same. So does
entering nothing, and then typing 8 and rubbing it out, which shows no notice at all and stops the
question at the next house too.

### Bug 2: entering the start that's shown may not fix it

**Input.** At 8:57, Start follows the clock and shows 9:00 AM. Enter `9:00A` there, click elsewhere,
and look again at 9:06.

**The right answer** is a start of 9:00 and an end of 11:40, as when it's entered at 8:50. README.md
says that the start follows the clock "until you press Go ahead or enter one".

**What it did.** The start is 9:10 and the end 11:50, with no notice. In the same way, if
yesterday's start was a typed 9:00, entering `900A` at 8:50 leaves it on yesterday. With a leading
zero, as in `0900A`, both work.

### Bug 3: entering the agreed start again forgets the agreement

**Input.** At 9:57, Fill to 200 L and agree, which starts at 10:00. Tap Teeth. Enter `1000A` in
Start, and press Show quote at 10:50.

**The right answer** is a visit under way, with 143 L left and a total of "$311 (was $301)", as it
is without that entry. It takes a change of the start to forget the agreement, and this is the same
start. Entering an agreed 9:00 again does keep it.

**What it did.** The agreement is gone, with no question or notice. The visit never gets under way,
the quote has no "was", and Liters left is still 200 after Biscuit's bath.

### Bug 4: after she confirms a level, Liters left goes stale and drops her next entry

**Input.** Fill to 200 L and agree. At 9:30, enter `200` in Liters left, and leave the cursor there.
At 9:50, look at the field, and then top up the tank and enter `200` again.

**The right answer** is 143 at 9:50, and 200 after the entry. README.md says that Liters left "is
what's in the tank now, and an entry or a fill sets that". It works with `190` both times.

**What it did.** The field still shows 200 while the totals say "of 143 L in the tank", a line that
a phone hides. Her second entry is dropped with no notice, and the field turns to 143 as she leaves
it.

### For the owner to decide

These follow README.md, or fall in a gap that it names, but each could hurt.

1. **Should a step that she hasn't done be marked Done, and one that she has done leave the bill?**
   Fill to 200 L and agree. At 10:10, add Teeth for Mochi. It's charged $10 and listed as Done at
   9:54, so the page never tells her to do it. Or at 9:55, choose Bath and brush for Mochi and take
   off Full haircut. The $15 nail clipping, which was marked Done, goes from the bill.
2. **Should the only way to leave a house that ran short put water back?** Agree the example with
   100 L, add a dog at 11:39, and press Next house at 11:45, when 5 L is left. There's no Visit done,
   and Just clear the pets makes it 100 L. The question does say so, but the next house's bath is
   then quoted with "82 L to spare", and she isn't asked for a level.
3. **Should a quote promise a time that has passed, with no question?** Fill to 200 L, enter 9:05 as
   the start, and first press Show quote at 11:40. It says that Biscuit will be back at 10:49.
