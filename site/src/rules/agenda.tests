import ./prices { PriceList }
import ./van { Limits }

type FewPets = List<Pet> where it.size <= 4

fn estimate_for(given: [Pet], limits: Limits) -> Estimate {
  Estimate(List.filled_by(given.size, id => Pet { ..given[id], id }), PriceList {}, limits)
}

test "no two steps on the run sheet compete, and none is left off" (pets: FewPets, limits: Limits) {
  estimate = estimate_for(pets, limits)
  sheet = tasks(estimate)
  for bill in estimate.bills {
    expect sheet.filter(it => it.pet == bill.pet).map(it => it.line) == bill.lines
  }

  for at, later in sheet {
    for earlier in sheet[..at].filter(it => it.span.to > later.span.from) {
      expect earlier.pet != later.pet
      expect (earlier.line.step == :dry) != (later.line.step == :dry)
    }
  }

  expect (sheet.last()?.span.to else 0) == estimate.schedule.minutes
}
