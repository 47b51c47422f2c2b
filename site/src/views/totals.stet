// The visit's money, time and water, side by side.
import icons { Icon }
import ../clock
import ../saved
import ../words { duration, money }
import ./owner_quote { OwnerQuote }
import ./water { WaterWarning }

pub view Totals() {
  <section class="totals" aria-label="Totals" tabindex="-1">
    <div class="summary"><Figures/><QuoteButton/></div>
    if saved.quote is none { <WaterWarning/> }
  </section>
}

view Figures() {
  estimate = saved.estimate
  minutes = estimate.schedule.minutes

  <dl>
    <div>
      <dt><Icon name={icons.receipt}/>"Price"</dt>
      <dd class="figure">{money(estimate.dollars())}</dd>
      <dd class="detail">
        "{estimate.bills.size.with_noun("pet", "pets")}, {money(estimate.call_out)} call-out"
      </dd>
    </div>
    <div>
      <dt><Icon name={icons.clock}/>"Done by"</dt>
      <dd class="figure">
        if minutes == 0 { "–" } else { {clock.time_at(minutes)} }
      </dd>
      <dd class="detail">"{duration(minutes)} from {clock.time_at(0)}"</dd>
    </div>
    <div>
      <dt><Icon name={icons.droplet}/>"Water"</dt>
      <dd class="figure">"{estimate.liters()} L"</dd>
      <dd class="detail">"of {saved.tank.remaining} L in the tank"</dd>
    </div>
  </dl>
}

view QuoteButton() {
  var is_open = false
  live can_quote = saved.owner_offer is not none

  // Another tab may change the visit or the tank while the quote is open.
  task withdraw {
    run while not @can_quote

    @is_open = false
  }

  <button class="show-quote" disabled={not @can_quote} on.click={@is_open = true}>
    "Show quote"
  </button>
  if @is_open and saved.owner_offer is some(offer) {
    <OwnerQuote offer={offer} on.close={@is_open = false}/>
  }
}
