// The groomer's own prices.
import json { Json }
import ./menu { Step }

pub type Dollars = Int where 0 <= it <= 999, "Enter whole dollars, from 0 to 999."

// `changed` has the steps whose price she has set. The rest cost what the menu says.
pub data PriceList { call_out: Dollars = 15, changed: Map<Step, Dollars> = Map() }
pub PriceList is Json

// The walks to and from the van are part of the call-out, and have no price of their own.
pub fn has_price(step: Step) -> Bool { step != :fetch and step != :hand_back }

pub fn PriceList.charges_the_same(self, other: PriceList) -> Bool {
  @call_out == other.call_out and Step.all.all(step => @base(step) == other.base(step))
}

// Returns what a step costs for a small, smooth pet.
pub fn PriceList.base(self, step: Step) -> Dollars {
  claim result == match (step, @changed.get(step)) {
    (:fetch | :hand_back, _) => 0
    (_, some(her_own)) => her_own
    (_, none) => step.dollars
  }

  if not has_price(step) { return 0 }
  @changed.get(step) else Int(step.dollars)
}
