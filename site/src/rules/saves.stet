// Reads what the browser has kept.
import json
import ./pet { Pet }
import ./visit { has_unique_ids }
import ./workday { Workday }

// A save may have been written by hand, or by another version of the page.
pub fn read(text: Str) -> Workday? {
  claim if result is some(day) { has_unique_ids(day.visit) }

  // No save is refused for its ids, and nothing else in it is changed.
  claim match (result, json.try_decode<Workday>(text)) {
    (some(day), some(saved)) => differs_only_in_ids(day, saved)
    (none, none) => true
    else => false
  }

  var day = try json.try_decode<Workday>(text)
  day.visit.mend_ids()
  day
}

spec fn differs_only_in_ids(a: Workday, b: Workday) -> Bool {
  a == Workday { ..b, visit: a.visit }
    and a.visit.pets.size == b.visit.pets.size
    and every i in 0..a.visit.pets.size {
      a.visit.pets[i] == Pet { ..b.visit.pets[i], id: a.visit.pets[i].id }
    }
}
