// The visit's money, time and water, side by side.
import icons { Icon }
import ../clock
import ../saved
import ../words { duration, money }
import ./owner_quote { OwnerQuote }
import ./water { WaterQuestion, WaterWarning }

pub view Totals() {
  <section class="totals" aria-label="Totals" tabindex="-1">
    <div class="summary"><Figures/><QuoteButton/></div>
    if saved.quote is none { <WaterWarning/> }
  </section>
}

view Figures() {
  estimate = saved.estimate
  minutes = estimate.schedule.minutes

  <dl>
    <div>
      <dt><Icon name={icons.receipt}/>"Price"</dt>
      <dd class="figure">{money(estimate.dollars())}</dd>
      <dd class="detail">
        "{estimate.bills.size.with_noun("pet", "pets")}, {money(estimate.call_out)} call-out"
      </dd>
    </div>
    <div>
      <dt><Icon name={icons.clock}/>"Done by"</dt>
      <dd class="figure">
        if minutes == 0 { "–" } else { {clock.time_at(minutes)} }
      </dd>
      <dd class="detail">"{duration(minutes)} from {clock.time_at(0)}"</dd>
    </div>
    <div>
      <dt><Icon name={icons.droplet}/>"Water"</dt>
      <dd class="figure">"{estimate.liters()} L"</dd>
      <dd class="detail">"of {saved.tank.remaining} L in the tank"</dd>
    </div>
  </dl>
}

type Screen = closed | water_question | quote

view QuoteButton() {
  var screen = Screen.closed

  fn go_on() {
    @screen = if saved.needs_a_level {
      :water_question
    } else if saved.owner_offer is none {
      :closed
    } else {
      :quote
    }
  }

  // Another tab may change the visit or the tank while a dialog is open.
  live is_out_of_date = match @screen {
    :closed => false
    :water_question => not saved.needs_a_level
    :quote => saved.owner_offer is none
  }

  task withdraw {
    run while @is_out_of_date

    @screen = :closed
  }

  <button
    class="show-quote"
    disabled={saved.owner_offer is none and not saved.needs_a_level}
    on.click={go_on()}
  >
    "Show quote"
  </button>
  if @screen == :water_question {
    <WaterQuestion on.answer={go_on()} on.close={@screen = :closed}/>
  }
  if @screen == :quote and saved.owner_offer is some(offer) {
    <OwnerQuote offer={offer} on.close={@screen = :closed}/>
  }
}
