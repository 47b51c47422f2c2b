// The visit's money, time and water, side by side.
import icons { Icon }
import ../clock
import ../saved
import ../words { duration, money }

pub view Totals() {
  estimate = saved.estimate
  minutes = estimate.schedule.minutes

  <section class="totals" aria-label="Totals">
    <dl>
      <div>
        <dt><Icon name={icons.receipt}/>"Price"</dt>
        <dd class="figure">{money(estimate.dollars())}</dd>
        <dd class="detail">
          "{estimate.bills.size.with_noun("pet", "pets")}, {money(estimate.call_out)} call-out"
        </dd>
      </div>
      <div>
        <dt><Icon name={icons.clock}/>"Done by"</dt>
        <dd class="figure">
          if minutes == 0 { "–" } else { {clock.time_at(minutes)} }
        </dd>
        <dd class="detail">"{duration(minutes)} from {clock.time_at(0)}"</dd>
      </div>
      <div>
        <dt><Icon name={icons.droplet}/>"Water"</dt>
        <dd class="figure">"{estimate.liters()} L"</dd>
        <dd class="detail">"of {saved.tank.remaining} L in the tank"</dd>
      </div>
    </dl>
  </section>
}
