# Curbside

A quote for a mobile pet groomer, parked outside a house. It totals money, water and time together,
and overlaps one pet's drying with work on another when the van allows it. It runs in the browser
with no server, and keeps what you enter there.

It's written in Stet, whose pages are experimental. It has only been tried in Chromium.

    stet run --watch    # serves the page, and needs Node 22.15 or later
    stet prove          # proves the claims
    stet test           # runs the tests, some of them in Chromium

## What the owner has decided

**The start.** A fixed start has a date, and never changes by itself, since she may be running late.

- A typed time means the earliest such time that's at most six hours before the present minute.
  **Go ahead** keeps the start that's shown, with its date. A start that was saved with no date is
  read once, as if just typed.
- Only the whole time that she enters counts, whichever keys she uses. It fixes the start even if
  it's the time that was shown, and forgets the agreement only if it's a different start.
- When a fixed start isn't today, its date shows beside **Start**, and in the quote, its copied text
  and its printout.
- From the minute after the visit's planned end, **Show quote** first asks whether to start from now
  or keep the old start. Either answer opens the quote, and closing the question changes nothing.
- Copying and printing don't fix the times, as both state their start.
- There are two limits. An old start isn't questioned before the planned end, and a visit during
  which the clocks change may be an hour out.

**The water.** Until she has given a level, **Show quote** first asks how many liters are left.

- She confirms the figure or enters another, by the rules of **Liters left**. With too little, she
  gets the usual warning and no quote. A refused answer, or closing the question, doesn't count.
- An accepted entry in **Liters left**, or filling the tank, also gives a level. Resizing the tank
  and **Next house** don't. Once it's given she isn't asked again, unless a save can't be read. A
  readable save from before this rule counts as having one.
- An entry that's refused or empty never gives a level, however often she makes it. Entering the
  figure that's shown does.
- After an accepted entry, **Liters left** follows the tank again, even with the cursor still in it.
  A bath that ends while she's typing doesn't take her entry away.
- Nothing is asked for a visit that needs no water, or for the three example dogs while they're
  unchanged.
- If both questions are due, the water comes first.

**The dryer.** The picture keeps a dry pet in the dryer, switched off, until the groomer next lets
go of the pet that she's working on. One pet's hands-on stages that run straight on are one stretch.
If her hands are free, she lifts it out at once. Moves take no time and a switched-off dryer needs
no power, so this changes no plan, time or price.

**Settings.** However Settings is closed, a refused price or tank size leaves a notice that names
the field, what it accepts and the value that was kept.

**The search.** Its fallback needs no warning.

**Under way.** **Go ahead** records the agreed prices and times, and the visit is under way from the
minute after that start. Until then, edits plan all of it again, and changing the start forgets the
agreement. A typed start alone never puts it under way, and nor does a save from before this rule.

- **The page knows only the clock and what she tells it.** It assumes that she follows the plan.
- A stage or a step has *begun* from the minute after its start, is *over* from the minute after its
  end, and is *in hand* between. The page shows what she's doing, until when, and what's next, and
  the run sheet marks the steps that are over. Until the visit ends, the chart marks the present
  minute, distinct from **Play**'s line.
- She can still edit, add and remove pets. Stages that have begun keep their starts. The rest are
  planned again to end soonest, with none starting before the present minute. Passing time, a
  reload, or a change that alters no minutes moves nothing.
- A change to the pets or the setup is refused whole, with a notice that says why, if it would:
  - alter a stage that's over, or add one before a stage of that pet's that has begun
  - shorten a bath in hand, or make any stage in hand end before the present minute
  - remove or skip a pet that has come out
  - change the prices, the tank's size, or the van's room or power.
- **+5 min** lengthens her hands-on step in hand, at no charge or water, and plans the rest again. A
  running dryer keeps its time.
- **−5 min** shortens that step by five minutes, or by as many of them as it can, and plans the rest
  in the same way. It never puts the step's end before the present minute, changes no price and no
  step's liters, and never makes the visit end later. It's disabled while she has no such step, or
  the step can't lose a minute.
- Taps on the two add up, and the run sheet shows one figure for a step: "(5 extra)", "(5 fewer)",
  or none if they cancel out. Minutes taken off stay with their step as extra minutes do. Whatever
  she changes later, a step takes at least one minute.
- When her taps on one step cancel out, in either order, with no change to the pets between them,
  every time goes back to what it was before the first. That holds across a reload too.
- **Liters left** is what's in the tank now, and an entry or a fill sets that. A bath's water comes
  off when the bath is over, never taking it below 0. Only the baths that aren't over count against
  it, each in full. **Visit done** takes off only what hasn't come off yet.
- **Next house** offers **Visit done** even when she's short. It stops at 0, and the question says
  what it leaves. There's one limit: the page can't know whether she topped up, so if she did and
  didn't enter it, she has to correct the level afterward. A short visit that isn't under way has no
  **Visit done**.
- The quote, its copied text and its printout say what each changed price, time and total was. They
  mark new pets and name dropped ones. **Go ahead** names no time, agrees the new figures, and moves
  nothing. The question about an old start goes by the revised end.
- **Now** or a typed start first asks whether to start over. Doing so, or answering **Start from
  now**, means that the work wasn't done. It keeps the pets, forgets the agreement and the minutes
  added or taken off, and plans afresh. It puts back the water that came off since she last gave a
  level at this house, or else since **Go ahead**, and so does **Just clear the pets**.

## Using it

1. Add each pet, and tap its size, coat, services and extras. Each tile says what it would add to
   the price. The page first opens on an example with three dogs.
2. Check the water, and say how much room and power the van has. If the tank is short, fill it or
   skip a pet.
3. Look over the plan. **Play** runs the visit in a cutaway of the van, and the run sheet lists
   every step.
4. **Show quote** gives the owner a price for each pet and the time that it's back inside, to read,
   copy or print. The start follows the clock until you press **Go ahead** or enter one.
5. Once the visit is under way, the top of the page says what you're doing and what's next. Tap
   **+5 min** if you're running late or **−5 min** if you're ahead, and enter any surprise as you
   find it. **Show quote** then says what has changed.
6. **Next house** clears the pets, and takes the rest of the water off if the visit was done.

Your own prices and the size of your tank go in **Settings**.

## The rules, and how they're checked

These are **proved**, for any pets, prices and van. The claims are in site/src/rules.

- **The groomer never has two pets at once, and the dryer holds only one.** No more pets are aboard
  than there's room for, and no bath overlaps the dryer in a van without the power. Each stage is
  booked for just the minutes of its own steps, so hands-on work never counts as drying. This holds
  after any changes and delays too.
- **No change or delay rewrites what has happened.** A stage that's over keeps its times, steps and
  charges, one that has begun keeps its start, and no other starts before the present minute. A
  refused change changes nothing. Giving a level or going ahead again moves no time. Under way, the
  prices and the van can't change, and extra minutes add no charge or water.
- **A tap on −5 min changes no price and no step's liters.** Minutes that are added to a step and
  taken off it add up, and it always takes at least one.
- **No bath's water comes off the tank twice.** The level is the one that she last gave or arrived
  with, less each bath that has ended since, and never below 0. **Visit done** takes off only the
  baths that aren't over. There's one exception: going ahead with a start that has passed takes off
  every bath that's over, even if she measured the tank after it.
- **No pet leaves the dryer while the groomer has hold of another.** A dry pet stays there only
  until she lets go, and no other goes in meanwhile.
- **A step that two chosen services include is done and charged once.** A pet gets every step that
  was asked for, and no other. Its price is the sum of its steps' prices, each scaled and rounded,
  and the total is the pets' prices and the call-out. Adding a service whose steps were all included
  already costs nothing.
- **A visit is found short, and can't be quoted, exactly when the baths that aren't over need more
  water than remains.**
- **Visit done never leaves more water than Liters left showed.** It takes off just the baths that
  aren't over, and stops at 0. The one visit that it takes nothing off for is one that's short and
  isn't under way. Leaving a house never acts on a later one.
- **Until she has given a level, no visit that needs water is quoted, apart from the unchanged
  example.** Any other visit with a pet and enough water can be quoted. A refused entry doesn't
  count as giving a level, and nor does leaving a house.
- **Show quote asks about an old start exactly when the visit's planned end has passed,** and asks
  about the water first. A typed time gets the day that's described above, and a start that follows
  the clock is never in the past.
- Every booked pet is listed for the owner once, with its own times, in the order that they come
  back. All of a pet's stages are over by then, and the visit ends as the last pet goes inside.
- The run sheet has every billed step and no more. Each gets all its minutes, inside its own pet's
  stage. Two steps overlap only if one is the dryer's and the other is the groomer's. The chart's
  bars are the booked stages.
- A pet that gets wet is dried once, after its last wetting, with no wait between the tub and the
  dryer. One that won't go in the dryer is never given that step. The walks come first and last.
- Reading a save leaves no two pets with the same id, and changes nothing but ids.

These are **proved only in part**. The function that does the job is proved, but it's only tested
that the page calls it when it should, and keeps its answer.

- Changing the tank's size never adds water.
- Adding, changing, removing or restoring a pet leaves the other pets' choices as they were, and
  never gives two pets the same id.
- Under way, a change that alters no minutes moves nothing.
- **−5 min** takes off at most five minutes, and never ends a step before the present minute.
- Taps that cancel out bring back the plan that was kept from before them, unless that would rewrite
  what has happened or let **−5 min** end the visit later. It's only tested, on random visits, that
  neither comes up, and that taps which cancel out in the middle of a longer run move no time.
- Before a visit is under way, overlapping never makes it longer than taking one pet at a time. Nor
  is it longer than the search's plan, unless that plan breaks one of the van's rules.

These are **checked on every call**.

- The search for the quickest order isn't proved, so its plan is checked against the van's rules.
  One that failed would give way, with no warning, to a one-pet-at-a-time plan, which is proved to
  keep them. Under way, the plan is also checked against the stages that have begun, and one that
  failed would refuse the change with a notice.
- **−5 min never makes the visit end later,** since such a tap would be refused with a notice. That
  covers only the visit's end. The pets may be reordered, so one of them may come back much later.

This is **where the proofs stop**.

- They take as given how far into the visit it is, and so whether it's under way and what's over.
  Working that out from the clock is only tested, and a clock that's put back can reopen work that
  was over.
- They don't cover a saved plan that no longer fits its pets. The fresh plan that replaces it may
  move what has happened.
- They end at the figures that the views are given, with a visit's times in minutes from its start.
- They take the menu as given: each service's steps, each step's figures, and the percentages for
  sizes and coats.
- They're about calls that return, and don't rule out a panic, as in the search.

These are **only tested**.

- That the search's answer passes its check, and is the quickest. It's compared with trying every
  order, for generated visits of up to six pets. One example checks that ties favor less time in
  the van. Planning the rest of a visit is compared in the same way, for up to five pets.
- That a change is refused only for the owner's reasons, and what starting over puts back. That
  **+5 min** and **−5 min** aren't refused, and change the right step by the right minutes, and how
  many a bath can lose while the dryer runs. Random visits are compared with a slow model of those
  rules.
- That **Go ahead** records the plan and prices that were shown, what a revised quote says each
  figure was, and which pets it calls new or dropped.
- The menu, and the percentages for sizes and coats. The tests repeat them or their results, so a
  change to one means changing its test too.
- Reading the clock, keeping and showing the start's date, and where each question's answers lead.
- The times of day, and the money and time that the page says were saved.
- All that the page shows and does, including the water warning, the chart, the van's picture, the
  run sheet, the owner's quote, the notices in Settings, printing, saving, and working in two tabs.
- Which controls give a level, and that an old save has one and an unreadable save doesn't.
- That the level she types reaches the tank, that a refused one never does, and that only a whole
  start counts. Those are typed a key at a time in Chromium. No phone's time picker has been tried.
- That **Next house** names the house it asked about, and offers **Visit done** when it should.
- A killed browser and a sleeping device, which the tests can only imitate.

## What the brief left open

- "When the van allows it" means its room, for one to three pets, and whether it can power a bath
  and the dryer together.
- A pet goes through prep, bath, dryer and finish. The groomer changes pets only between stages.
- The walks to and from the van take time, and are covered by the call-out.
- Prices are whole dollars, and the level in the tank is rounded down to whole liters.
- In an English browser, **Liters left** refuses a decimal comma, with one gap: if the digits alone
  make the figure that's shown, as `15,0` does for 150, it's taken for that figure.
- The steps' minutes and liters are plausible guesses, and not a real groomer's. They can't be
  changed on the page, but are one table in rules/menu.stet, which rules/pet.stet scales by size
  and coat.
- A visit has at most six pets, so that the search for the quickest order stays fast.
- If any of a save can't be read, the page starts from older or example figures, and warns you.
- Times go by the device's wall clock, and so do the six hours for a typed start.
- Starting from now does what **Now** does. Keeping an old start answers for that one quote.
- She's asked for the water even if the assumed level is too low, since she may have more.
- The example's dogs are unchanged whatever the prices and the van, and once a change is taken back.
- Without **Go ahead**, only **Visit done** lowers the level, so pets that are replaced by hand use
  no water.
- Going ahead with a start that has passed puts the visit under way at once, and the baths that are
  over come off the level. Going ahead again doesn't change what starting over would put back.
- A step's extra minutes go if the step does, as when a few mats become heavy ones, and come back
  with it. A stage in hand keeps its steps in the menu's order, so a new one may show as done.
- A wet pet never waits, so **−5 min** can't end a bath before the dryer that it needs is free. It
  takes off the minutes that it can, and is then disabled.
- A tap that an earlier version saved has no plan to go back to, so taking it back plans the rest
  again.
- A step that's held at one minute keeps all that was taken off it, in case it grows again. But
  **+5 min** counts from what the run sheet shows, so "(7 fewer)" always becomes "(2 fewer)".
- Under way, the totals show the water that's still needed.
- A revised quote also says what each step's price and the call-out were. Its copied text has a line
  for the end only if that has moved. A dropped pet goes by the name that it had when agreed.
- If the clock is put back, the visit waits at the minute of her last change or level.
- A saved plan that no longer fits its pets, as after a change to the menu, gives way to a fresh one
  from the same start, with no warning. Earlier taps count again at her next change or tap, which
  may be refused for them until she starts over.
- The chart's mark is a dashed line with the time, and still shows in the minute that the visit
  ends. On a phone, **−5 min** and **+5 min** are above the words, so that they don't move.
- A start that's typed on a keyboard counts, or is asked about, once she presses Enter or leaves the
  field. Half a time counts for nothing, and nor does only moving through the field. A time that's
  picked counts at once, unless she's still typing one. Under way, she's asked even if she types
  the agreed start.
- A notice from Settings stays until she dismisses it, or that field accepts another entry.
- The chart's dryer bars show only when it's running.
- A new cat starts out small and dried by hand. Otherwise, species and color only change the drawing.

## The code

In site/src, rules/ has the types and plain functions, and views/ has what's drawn. The state is in
saved.stet, clock.stet and playback.stet.

It uses Stet's look, icons, tabs, dialog, toasts, tooltips and data_table. It leaves out sortable,
since the planner sets the pets' order, and menus and combobox, since each choice should be one
visible tap. The price list has plain fields in place of data_table's grid, as only one column is
edited.
