# Curbside

Curbside is for a mobile pet groomer who is parked outside a house, and has to say what the visit
will cost and when each pet will be back inside. It totals money, water and time together, and fits
work on one pet around another's drying. It runs in the browser with no server, and keeps what you
enter there.

To start it, you need Stet and Node 22.15 or later. Run this in the project's folder, and open the
address that it prints.

    stet run --watch

## Quoting a visit

1. Enter your prices and your tank's size in **Settings**, and your van's room and power under
   **The van**. You do this only once.
2. Add each pet, and tap its size, coat, services and extras. Each tile says what it would add.
3. Enter the **Liters left** in the tank. If that's too little, fill the tank or skip a pet.
4. Look over the plan. **Play** runs it in a picture of the van, and the run sheet lists every step.
5. Press **Show quote** to give the owner each pet's price and time, which you can also copy or
   print. Press **Go ahead** when they agree.
6. As you work, the page says what you're doing and what's next. Tap **+5 min** if you're late or
   **−5 min** if you're ahead, and enter any surprise as you find it.
7. Press **Next house**, and then **Visit done**, or **Just clear the pets** if you didn't do it.

### An example

The page first opens on three dogs, so use a private window if you have been there before. Leave
**Start** alone, and the visit starts at the next five-minute mark. These times count from then.

1. The totals show $301, a visit of 2 h 40 min, and 95 L of water.
2. Biscuit is selected, so tap **Teeth** to add that for him. The visit is now $311 and 2 h 45 min.
3. Press **Show quote**, which asks how many liters are left. Type 120, and press **Confirm**. With
   the $15 call-out, the quote comes to $311.

   | Pet | Price | Back inside after |
   |-|-|-|
   | Biscuit | $125 | 1 h 49 min |
   | Mochi | $124 | 2 h 43 min |
   | Pickle | $47 | 2 h 45 min |

4. Press **Go ahead**, then **Next house** and **Visit done**. The pets are cleared, and 25 L is
   left.

## The rules

A rule that's marked *Proved* holds for any pets, prices and van, with just the exceptions that it
names. Any other rule is only tested, unless it says otherwise.

### Pets and prices

- A pet gets every step that was asked for, and no other. A step that two services share is done and
  charged once, so a service whose steps are all included costs nothing. *Proved.*
- A pet's price is the sum of its steps, each scaled for size and coat and rounded to whole dollars.
  The total is the pets' prices and the call-out, which covers the walks to and from the van.
  *Proved.*
- A visit has up to six pets. A new cat starts out small and dried by hand, and otherwise species
  and color change only the drawing.
- Adding, changing, removing or restoring a pet leaves the other pets' choices alone, and no two
  pets share an id. *Proved*, but it's only tested that the page calls those functions.
- However you close Settings, a refused entry leaves a notice that names the field, what it accepts
  and the value that was kept. It stays until you dismiss it or that field accepts another entry.

### The plan

A pet goes through four stages: prep, bath, dryer and finish. You change pets only between stages.

- You never have two pets at once, and the dryer holds only one. No more pets are aboard than the
  van has room for, which is one to three, and no bath overlaps the dryer unless it has the power.
  Each stage lasts just as long as its steps, so hands-on work never counts as drying. *Proved.*
- The walks come first and last. A wet pet is dried once, after its last wetting and with no wait,
  and by hand if it won't go in the dryer. *Proved.*
- A dry pet stays in the dryer until you let go of the pet that you have, even if that's several
  stages later, and no other goes in meanwhile. If your hands are free, it comes out at once.
  *Proved.* The dryer is off by then and moves take no time, so this shows only in the picture.
- The quote lists each booked pet once, in the order that they come back, with all of its stages
  over by then. The visit ends with the last one. The chart's bars are the booked stages, and the
  run sheet has just the billed steps, each in full inside its own stage. *Proved.*
- The plan is the quickest one, and a tie goes to less time in the van. The search isn't proved, so
  its plan is *checked on every call* against the van's rules and any stages that have begun. Under
  way, a plan that failed would refuse the change with a notice. Before then, it would silently give
  way to one pet at a time. The planner is *proved* never to be slower than that, or than a search
  that passed, but it's only tested that the page keeps its answer.

### The water

- **Liters left** is the level that you last gave or arrived with. Once you have gone ahead, each
  bath comes off when it's over, never twice and never below 0. *Proved.* The exception is going
  ahead with a start that has passed, which takes off every bath that's over, even if you measured
  the tank after it.
- A visit is short, and can't be quoted, exactly when the baths that aren't over need more than is
  left. Each of those counts in full. *Proved.* The totals show the water that's still needed.
- Until you have given a level, **Show quote** asks for one before anything else, even if the
  assumed level is too low. It doesn't ask if the visit needs no water, or for the three example
  dogs while their choices are as they began. Any other visit with a pet and enough water can be
  quoted. *Proved.*
- You give a level by answering that question, filling the tank or entering a figure in
  **Liters left**, even the one that's shown. It's rounded down to whole liters. It's *proved* that
  a figure out of range and **Next house** don't count. Nor does an empty or unreadable entry,
  closing the question or resizing the tank. You aren't asked again unless a save can't be read.
- A bath that ends while you're typing doesn't take your entry away. Once it's accepted, the field
  follows the tank again.
- **Visit done** takes off just the baths that aren't over, and stops at 0, so it never leaves more
  than **Liters left** showed. It takes nothing for a short visit that isn't under way, and leaving
  a house never acts on a later one. *Proved.* **Next house** doesn't offer it for such a visit, and
  otherwise says what it would leave.
- Resizing the tank never adds water, which is *proved* of the function that does it.
- Without **Go ahead**, only **Visit done** uses water, so pets that you replace by hand use none.

### The start

- The start follows the clock, at the next five-minute mark, until you enter one or press
  **Go ahead**. It's then fixed, with its date, even if you're running late. **Now** and leaving the
  house make it follow the clock again. Copying and printing don't fix it.
- A typed time means the earliest such time that's at most six hours ago, and a start that follows
  the clock is never in the past. *Proved.* All times go by the device's wall clock.
- A typed time counts once you press Enter or leave the field, even if it's the one that was shown.
  Half a time, or only moving through the field, changes nothing. A picked time counts at once,
  unless you're still typing one.
- A fixed start that isn't today shows its date beside **Start**, and on the quote.
- **Show quote** asks about an old start exactly when the visit's end, as now planned, has passed.
  *Proved.* **Start from now** does what **Now** does, and **Keep the old start** answers for that
  one quote. Closing the question changes nothing.

### Going ahead

- **Go ahead** records the agreed prices and times, and names the start until the visit is under
  way. Pressing it again agrees the new figures, and it's *proved* that neither that nor giving a
  level moves any time.
- From then on, the quote says what each changed price, total and time was, on the screen, in its
  copied text and in print. It marks new pets, and lists dropped ones by their agreed names. The
  text gives the end only if that has moved.
- The visit is *under way* from the minute after the agreed start, and never without **Go ahead**.
  Until then, a change plans all of it again, and a different start forgets the agreement.
- Under way, **Now** or any typed start asks whether to start over, which means that the work wasn't
  done. It keeps the pets, forgets the agreement and your taps, and plans afresh. It puts back the
  water that came off since you last gave a level here, or else since the first **Go ahead**.
  **Start from now** does the same, and **Just clear the pets** puts back the same water.

### Changes under way

The page knows only the clock and what you tell it, so it assumes that you follow the plan. A stage
or a step has *begun* from the minute after its start, is *over* from the minute after its end, and
is *in hand* between. The run sheet marks the steps that are over, and a dashed line on the chart
marks the present minute until the visit ends.

- No change or tap rewrites what has happened. A stage that's over keeps its times, steps and
  charges, one that has begun keeps its start, and no other starts in the past. The prices, the
  tank's size and the van can't change, and a refused change changes nothing. *Proved*, unless a
  saved plan no longer fits its pets.
- You can still edit, add and remove pets, and the rest is planned again to end soonest. Passing
  time or a reload moves nothing. Nor does a change that alters no minutes, which is *proved* of the
  function that picks the plan.
- A change is refused with a notice if it would alter a stage that's over, or add one before a stage
  of that pet's that has begun. So is one that would shorten a bath in hand, end any stage in hand
  before now, or remove or skip a pet that has come out.

### Running late or ahead

- **+5 min** lengthens your hands-on step in hand, **−5 min** shortens it, and the rest is planned
  again. A running dryer keeps its time. Both are disabled while your hands are free, and on a phone
  they're above the words, so that they don't move.
- A tap changes no price and no step's water. A step's taps add up, and it always takes at least a
  minute. *Proved.* The run sheet shows the sum, such as "(5 extra)" or "(5 fewer)".
- **−5 min** takes off as many of the five minutes as it can, and is disabled if that's none. It
  can't end a bath before the dryer that the pet needs is free. The function that counts those
  minutes is *proved* to take at most five, and never to end the step before now.
- **−5 min** never makes the visit end later. That's *checked on every call*, and such a tap would
  be refused. It covers only the end, and not each pet's time.
- If your taps on one step cancel out, with no change to the pets between them, every time goes back
  to what it was, even after a reload. It's *proved* that the kept plan comes back unless it would
  rewrite the past or let **−5 min** end the visit later. It's only tested that the right plan is
  kept, and that neither exception comes up.
- A step's taps go if the step does, as when a few mats become heavy, and come back with it. A step
  that's held at one minute keeps all that was taken off, in case it grows again. But **+5 min**
  counts from what's shown, so "(7 fewer)" always becomes "(2 fewer)".

### Saves

- What you enter is shared by every tab, and outlasts a reload or a killed browser.
- If any of a save can't be read, the page warns you and starts from older or example figures.
- An earlier version's save opens. One from before levels were asked for counts as having a level,
  one with no agreement isn't under way, and a start with no date is read once, as if just typed.
- Reading a save gives each pet its own id, and changes nothing else. *Proved.*

## Known limits

- **−5 min** may reorder the pets, so one can come back much later to end the visit a little sooner.
- A stray tap under way, such as hand drying for a pet in the tub, may be final until you start
  over.
- A stage in hand keeps its steps in the menu's order. So a step that you add may show as Done at
  once, and one that you have done can be taken off the bill.
- **Go ahead** with a start that has passed takes off baths that ended before you measured the tank.
- The page can't know that you topped up, so if you didn't enter it, correct the level afterward.
- Once an agreed visit has ended, the main button of the question is **Start from now**. That puts
  the visit's water back, and doesn't ask for a level.
- An old start isn't questioned before the planned end, so a quote can promise a time that has
  passed.
- An agreement outlasts all of its pets. A pet that's added later is quoted against it until you
  press **Now** and start over.
- A clock that's put back can reopen finished work, as far back as your last change or level. A
  visit during which the clocks change may be an hour out.
- A saved plan that no longer fits its pets, as after a change to the menu, gives way to a fresh one
  with no warning. That may move what has happened, and your earlier taps may get the next change or
  tap refused until you start over.
- Taking back a tap that an early version saved plans the rest again, since no plan was kept for it.
- In an English browser, **Liters left** refuses a decimal comma, unless the digits alone make the
  figure that's shown. So `15,0` is taken for 150.
- The steps' minutes and liters are plausible guesses, and can't be changed on the page.
- Stet's pages are experimental. This one has been tried only in Chromium, and on no real phone.

## For the next programmer

    stet prove    # proves the claims
    stet test     # runs the tests, some of them in Chromium

The proofs end at the figures that the views are given, with times in minutes from the start. They
take the menu and the present minute as given, and don't rule out a panic, as in the search. So
reading the clock, and all that the page shows, prints, copies and saves, are only tested.

The search is compared with trying every order, for up to six pets, or five under way. Random
changes and taps are compared with a slow model. The fields are typed a key at a time in Chromium,
but a killed browser and a sleeping device are only imitated. The tests repeat the menu's figures,
so a change to those means changing them too.

Everything is in site/src. rules/ has the types, plain functions and claims, and views/ has what's
drawn. The state is in saved.stet, start.stet, clock.stet and playback.stet. A file's own tests are
beside it, and the page's tests go by subject.

| Subject | Its rules, in rules/ | Its tests on the page |
|-|-|-|
| Pets and prices | menu, pet, prices, bill | views/pet_editor, views/settings |
| The plan | planner, schedule, agenda, dryer | views/timeline, views/run_sheet, views/preview |
| The water | water, estimate, offer | level, views/water, views/next_house |
| The start | wall_clock, offer | views/start_time |
| Going ahead | workday, agreement, quote | views/owner_quote, views/progress |
| Changes under way | changes, revision | changes |
| Running late or ahead | taps | taps |
| Saves | saves | saved |

The page uses Stet's look, icons, tabs, dialog, toasts, tooltips and data_table. It leaves out
sortable, since the planner sets the pets' order, and menus and combobox, since each choice should
be one visible tap. The price list has plain fields in place of data_table's grid, as only one
column is edited.
