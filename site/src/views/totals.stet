// The visit's money, time and water, side by side.
import icons { Icon }
import ../clock
import ../rules/offer { Screen }
import ../rules/quote { Quote }
import ../saved
import ../start
import ../words { duration, money }
import ./owner_quote { OwnerQuote }
import ./start_time { StartQuestion }
import ./water { WaterQuestion, WaterWarning }

pub view Totals() {
  <section class="totals" aria-label="Totals" tabindex="-1">
    <div class="summary"><Figures/><QuoteButton/></div>
    if saved.balance is :short(liters) { <WaterWarning shortfall={liters}/> }
  </section>
}

view Figures() {
  estimate = saved.estimate
  minutes = estimate.schedule.minutes

  <dl>
    <div>
      <dt><Icon name={icons.receipt}/>"Price"</dt>
      <dd class="figure">{money(estimate.dollars())}</dd>
      <dd class="detail">
        "{estimate.bills.size.with_noun("pet", "pets")}, {money(estimate.call_out)} call-out"
      </dd>
    </div>
    <div>
      <dt><Icon name={icons.clock}/>"Done by"</dt>
      <dd class="figure">
        if minutes == 0 { "–" } else { {start.time_at(minutes)} }
      </dd>
      <dd class="detail">"{duration(minutes)} from {start.time_at(0)}"</dd>
    </div>
    <div>
      <dt><Icon name={icons.droplet}/>"Water"</dt>
      <dd class="figure">"{saved.liters_due} L"</dd>
      <dd class="detail">"of {saved.tank_now.remaining} L in the tank"</dd>
    </div>
  </dl>
}

view QuoteButton() {
  var screen = Screen.closed
  live due = offer.first_screen(saved.day, saved.estimate, start.at, clock.now)

  fn go_on() {
    clock.catch_up()
    @screen = @due
  }

  // Another tab may settle a question, or change the visit or the tank while the quote is open.
  task withdraw {
    run while if @screen == :quote {
      saved.owner_offer is none
    } else {
      @screen != :closed and @screen != @due
    }

    @screen = :closed
  }

  <button class="show-quote" disabled={@due == :closed} on.click={go_on()}>"Show quote"</button>
  match @screen {
    :closed => {}
    :water_question => <WaterQuestion on.answer={go_on()} on.close={@screen = :closed}/>
    :start_question => <StartQuestion on.answer={@screen = :quote} on.close={@screen = :closed}/>
    :quote => if saved.owner_offer is some(shown) {
      <OwnerQuote quote={Quote(shown, saved.agreement?.terms)} on.close={@screen = :closed}/>
    }
  }
}
