// An estimate, arranged by time.
import ./bill { Bill, Line, minutes_per_tap }
import ./booking { Booking, Span, can_share }
import ./estimate { Estimate, is_booked_for }
import ./menu { Stage }
import ./pet { Pet }

// Only this file can pair a bill with a booking.
pub type Appointment { pub readonly bill: Bill, pub readonly booking: Booking }
  claim is_booked_for(@booking, @bill)

// Returns the pets in the order that they come back inside.
pub fn appointments(estimate: Estimate) -> List<Appointment> {
  // Each pet is listed once, with its own booking.
  claim is_permutation(
    result.map(it => (it.bill, it.booking)),
    range_list(0, estimate.bills.size).map(i => (estimate.bills[i], estimate.schedule.bookings[i])),
  )
  claim every it in result {
    any i in 0..estimate.bills.size {
      it.bill == estimate.bills[i] and it.booking == estimate.schedule.bookings[i]
    }
  }

  claim every i in 0..estimate.bills.size {
    any it in result {
      it.bill == estimate.bills[i] and it.booking == estimate.schedule.bookings[i]
    }
  }

  claim every i in 1..result.size {
    result[i - 1].booking.back_at() <= result[i].booking.back_at()
  }

  // The run sheet's proof relies on these two.
  claim result.sum(it => it.bill.lines.size) == estimate.bills.sum(bill => bill.lines.size)
  claim every later in 0..result.size {
    every earlier in 0..later {
      can_share(result[earlier].booking, result[later].booking, estimate.schedule.limits)
    }
  }

  bookings = estimate.schedule.bookings
  all = List.filled_by(bookings.size, i => Appointment {
    bill: estimate.bills[i],
    booking: bookings[i],
  })

  all.sorted_by(appointment => appointment.booking.back_at())
}

// One stage of one pet.
pub data Block { pet: Pet, stage: Stage, span: Span }

pub fn Appointment.blocks(self) -> List<Block> {
  claim every block in result {
    block.pet == @bill.pet and block.span == @booking.span(block.stage)
  }

  claim has_every_stage(result, @bill.pet, @booking)

  all = Stage.all.map(stage => Block { pet: @bill.pet, stage, span: @booking.span(stage) })
  all.filter(block => not block.span.is_empty())
}

pub fn blocks(estimate: Estimate) -> List<Block> {
  claim every block in result { is_in_plan(block, estimate) }
  claim every i in 0..estimate.bills.size {
    has_every_stage(result, estimate.bills[i].pet, estimate.schedule.bookings[i])
  }

  listed = appointments(estimate)
  var all = List<Block>()
  for at, appointment in listed {
    invariant every it in listed[..at] { has_every_stage(all, it.bill.pet, it.booking) }

    all.append(appointment.blocks())
  }

  all.sorted_by(block => block.span.from)
}

spec fn is_in_plan(block: Block, estimate: Estimate) -> Bool {
  any i in 0..estimate.bills.size {
    block.pet == estimate.bills[i].pet
      and block.span == estimate.schedule.bookings[i].span(block.stage)
  }
}

spec fn has_every_stage(drawn: [Block], pet: Pet, booking: Booking) -> Bool {
  every stage: Stage {
    booking.span(stage).to <= booking.span(stage).from
      or any block in drawn { block.pet == pet and block.stage == stage }
  }
}

// One step of one pet.
pub data Task { pet: Pet, line: Line, span: Span }

pub fn Appointment.tasks(self) -> List<Task> {
  // These are the steps on the bill, each inside its stage, and one after another.
  claim result.map(task => task.line) == @bill.lines
  claim every task in result { task.pet == @bill.pet and fits_its_stage(task, @booking) }
  claim are_in_turn(result)

  var found = List<Task>()
  for at, stage in Stage.all {
    invariant found.map(task => task.line) == lines_before(@bill.lines, at)

    proof lines_go_by_stage(@bill, stage)
    found.append(@tasks_in(stage))
  }

  found
}

fn Appointment.tasks_in(self, stage: Stage) -> List<Task> {
  claim result.map(task => task.line) == @bill.lines.filter(line => line.step.stage == stage)
  claim every task in result {
    task.pet == @bill.pet and task.line.step.stage == stage and fits_its_stage(task, @booking)
  }

  claim are_in_turn(result)

  lines = @bill.lines_in(stage)
  span = @booking.span(stage)
  var found = List<Task>(), from = span.from
  for at, line in lines {
    invariant found.map(task => task.line) == lines[..at]
    invariant span.from <= from and from + lines[at..].sum(it => it.minutes) == span.to
    invariant every task in found {
      task.pet == @bill.pet and task.line.step.stage == stage and fits_its_stage(task, @booking)
    }

    invariant every task in found { task.span.to <= from }
    invariant are_in_turn(found)

    found.push(Task { pet: @bill.pet, line, span: Span { from, to: from + line.minutes } })
    from += line.minutes
  }

  found
}

// A step gets all of its minutes, within the time that's booked for its stage.
spec fn fits_its_stage(task: Task, booking: Booking) -> Bool {
  stage = booking.span(task.line.step.stage)
  stage.from <= task.span.from < task.span.to <= stage.to
    and task.span.to - task.span.from == task.line.minutes
}

spec fn are_in_turn(sheet: [Task]) -> Bool {
  every later in 0..sheet.size {
    every earlier in 0..later { sheet[earlier].span.to <= sheet[later].span.from }
  }
}

spec fn lines_before(lines: [Line], stage_number: Int) -> [Line] {
  lines.filter(line => Int(line.step.stage) < stage_number)
}

proof fn lines_go_by_stage(bill: Bill, stage: Stage) {
  claim lines_before(bill.lines, Int(stage) + 1)
    == lines_before(bill.lines, Int(stage)) + bill.lines.filter(line => line.step.stage == stage)

  sorted_lines_split(bill.lines, stage)
}

proof fn sorted_lines_split(lines: [Line], stage: Stage) {
  require every later in 0..lines.size {
    every earlier in 0..later {
      Int(lines[earlier].step.stage) <= Int(lines[later].step.stage)
    }
  }

  claim lines_before(lines, Int(stage) + 1)
    == lines_before(lines, Int(stage)) + lines.filter(line => line.step.stage == stage)

  if lines.size > 0 { sorted_lines_split(lines[..lines.size - 1], stage) }
}

// Returns the run sheet.
pub fn tasks(estimate: Estimate) -> List<Task> {
  // It has each step that's billed and no more, inside a stage of that pet's own booking.
  claim every i in 0..estimate.bills.size {
    has_every_step(result, estimate.bills[i], estimate.schedule.bookings[i])
  }

  claim result.size == estimate.bills.sum(bill => bill.lines.size)
  claim every i in 1..result.size { result[i - 1].span.from <= result[i].span.from }
  claim never_compete(result)
  claim every task in result { task.span.from >= 0 }

  listed = appointments(estimate)
  var all = List<Task>()
  for at, appointment in listed {
    invariant every it in listed[..at] { has_every_step(all, it.bill, it.booking) }
    invariant every task in all {
      any i in 0..at { fits_its_stage(task, listed[i].booking) }
    }

    more = appointment.tasks()
    prove has_every_step(more, appointment.bill, appointment.booking)

    // Two pets' steps lie inside their stages, which the schedule keeps from clashing.
    prove every a in all {
      every b in more { can_both_be_done(a, b) }
    }

    all.append(more)
  }

  all.sorted_by(task => task.span.from)
}

spec fn has_every_step(sheet: [Task], bill: Bill, booking: Booking) -> Bool {
  every line in bill.lines {
    any task in sheet {
      task.pet == bill.pet and task.line == line and fits_its_stage(task, booking)
    }
  }
}

spec fn never_compete(sheet: [Task]) -> Bool {
  every later in 0..sheet.size {
    every earlier in 0..later { can_both_be_done(sheet[earlier], sheet[later]) }
  }
}

// Two steps overlap only if the dryer does one and the groomer does the other.
spec fn can_both_be_done(a: Task, b: Task) -> Bool {
  a.span.to <= b.span.from
    or b.span.to <= a.span.from
    or (a.line.step == :dry) != (b.line.step == :dry)
}

// Returns the step of the run sheet that has her hands at the present minute.
pub fn step_in_hand(sheet: [Task], present: Size) -> Task? {
  claim match result {
    some(task) =>
      sheet.has(task) and task.line.step != :dry and task.span.from < present <= task.span.to
    none => every task in sheet {
      task.line.step == :dry or not (task.span.from < present <= task.span.to)
    }
  }

  sheet.first_where(task => task.line.step.stage.needs_groomer and task.span.is_in_hand(present))
}

// Returns the drying that's running at the present minute.
pub fn drying_in_hand(sheet: [Task], present: Size) -> Task? {
  sheet.first_where(task => task.line.step == :dry and task.span.is_in_hand(present))
}

// Returns how many minutes a tap on −5 min would take off her step in hand, or 0 if she has none.
pub fn minutes_to_spare(sheet: [Task], present: Size) -> Int {
  // The step keeps a minute, and doesn't end before the present one.
  claim match step_in_hand(sheet, present) {
    some(task) => result <= 5 and task.span.from < present <= task.span.to - result
    none => result == 0
  }

  // Away from the tub, nothing else holds it back.
  claim if step_in_hand(sheet, present) is some(task) and task.line.step.stage != :bath {
    result == 5 or task.span.to - result == present
  }

  task = step_in_hand(sheet, present) else return 0
  spare = min(task.span.to - present, minutes_per_tap)
  if task.line.step.stage != :bath { return spare }

  // A wet pet never waits, so its bath can't end before the dryer is free.
  own = sheet.first_where(it => it.pet.id == task.pet.id and it.line.step == :dry) else return spare
  running = drying_in_hand(sheet, present) else return spare
  min(spare, own.span.from - running.span.to)
}

// Returns the first of her steps that hasn't begun.
pub fn next_step(sheet: [Task], present: Size) -> Task? {
  sheet.first_where(task => task.line.step.stage.needs_groomer and not task.span.has_begun(present))
}

// A pet is indoors before its turn, and home after it. One that's `dry` is still in the dryer,
// which is switched off, and one that's `waiting` is in a crate.
pub type Place = indoors | busy(Stage) | dry | waiting | home

// `all` has every pet of the visit, since a dry one needs the groomer to lift it out.
pub fn Appointment.place_at(self, minute: Int, all: [Appointment]) -> Place {
  claim every stage: Stage { (result == :busy(stage)) == @booking.is_in(stage, minute) }
  claim (result == :indoors) == (minute < @booking.span(:prep).from)
  claim (result == :home) == (minute >= @booking.span(:finish).to)

  if minute < @booking.prep_at { return :indoors }
  if minute >= @booking.back_at() { return :home }
  if Stage.all.first_where(it => @booking.is_in(it, minute)) is some(stage) { return :busy(stage) }

  drying = @booking.span(:dryer)
  if drying.is_empty() or minute < drying.to { return :waiting }
  since_drying = Span { from: drying.to - 1, to: minute + 1 }
  if all.any(it => it.booking.is_handled_throughout(since_drying)) { :dry } else { :waiting }
}

// A step is taken to use its water evenly.
pub fn Appointment.liters_used_by(self, minute: Int) -> Int {
  @tasks()
    .sum(it => it.line.liters * (minute - it.span.from).clamp(0, it.line.minutes) / it.line.minutes)
}

// Returns the first minute at which one pet is in the tub while another is in the dryer.
pub fn first_overlap(estimate: Estimate) -> Int? {
  bookings = estimate.schedule.bookings
  overlaps = bookings.flat_map(a => bookings.map(b => a.span(:bath).overlap(b.span(:dryer))))
  overlaps.filter(span => not span.is_empty()).map(span => span.from).min()
}
