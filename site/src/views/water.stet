// The van's tank, and the warning when a visit needs more than it has.
import icons { Icon }
import widgets/dialog
import ../rules/bill { Bill }
import ../rules/booking { Span }
import ../rules/menu { Stage }
import ../saved
import ./entry { Entry }

live needed = saved.liters_due

live bathers: List<Bill> = saved.estimate.bills.filter(
  bill => bill.liters() > 0 and not span_of(bill, :bath).is_over(saved.present)
)

fn span_of(bill: Bill, stage: Stage) -> Span {
  saved.estimate.booking_of(bill.pet.id)?.span(stage) else panic("every bill has a booking")
}

pub view Water() {
  tank = saved.tank_now

  <section class="panel" aria-label="Water">
    <header>
      <h2>"Water"</h2>
      match saved.balance {
        :to_spare(liters) => <span class="badge success balance">"{liters} L to spare"</span>
        :short(liters) => <span class="badge danger balance">"{liters} L short"</span>
      }
    </header>
    <Gauge/>
    <div class="level">
      <LitersLeft/>
      <button
        disabled={tank.remaining == tank.capacity and not saved.day.is_level_assumed}
        on.click={saved.fill_tank()}
      >
        "Fill to {tank.capacity} L"
      </button>
    </div>
  </section>
}

view LitersLeft() {
  <label class="inline-field">
    "Liters left"
    <Entry id="liters-left">
      <input
        type="number"
        inputmode="decimal"
        step="any"
        min="0"
        max={saved.tank_now.capacity}
        value={F64(saved.tank_now.remaining)}
        on.change={saved.set_water(value)}
      />
    </Entry>
  </label>
}

pub view WaterQuestion(on.answer, on.close) {
  var liters: F64? = F64(saved.tank_now.remaining)

  <dialog.Dialog aria-label="Water left" on.close={on.close()}>
    <h2>"How many liters are left?"</h2>
    <p>
      "{if saved.is_under_way { "The rest of this visit" } else { "This visit" }} needs {@needed} L. " "Check the tank, then confirm or correct this figure."
    </p>
    <form novalidate on.submit={if saved.set_water(@liters) { on.answer() }}>
      <label>
        "Liters in the tank"
        <input type="number" inputmode="decimal" step="any" value={edit @liters}/>
      </label>
      <div class="dialog-buttons">
        <button type="button" class="ghost" on.click={on.close()}>"Cancel"</button>
        <button class="primary">"Confirm"</button>
      </div>
    </form>
  </dialog.Dialog>
}

// The water in the tank is behind, and what each pet needs is laid over it.
view Gauge() {
  live percent_per_liter = 100.0 / F64(max(@needed, saved.tank_now.capacity))

  <div>
    <div class="gauge" class.short={saved.is_short} aria-hidden="true">
      <div
        class="remaining"
        style.width="{F64(saved.tank_now.remaining) * @percent_per_liter}%"
      ></div>
      for bill in @bathers key bill.pet.id {
        <div class="share" style.width="{F64(bill.liters()) * @percent_per_liter}%"></div>
      }
    </div>
    <small class="muted shares">
      if @bathers.is_empty() {
        if saved.estimate.liters() > 0 { "Every bath is over." } else { "Nobody's having a bath." }
      } else {
        {@bathers.map(bill => "{bill.pet.title()}: {bill.liters()} L").join(" · ")}
      }
    </small>
  </div>
}

// Says by how much the tank falls short, and offers the ways out.
pub view WaterWarning(shortfall: Int) {
  tank = saved.tank_now

  <div class="shortfall" role="alert">
    <Icon name={icons.triangle_alert}/>
    <p>
      <strong>"{shortfall} L short of water, so this can't be quoted yet."</strong>
      if @needed > tank.capacity { " Even a full tank holds only {tank.capacity} L." }
    </p>
    <div class="remedies">
      if @needed <= tank.capacity {
        <button class="small" on.click={saved.fill_tank()}>"I've filled the tank"</button>
      }
      for bill in @bathers key bill.pet.id {
        if span_of(bill, :prep).has_begun(saved.present) { continue }
        <button
          class="small"
          on.click={saved.change_pet(bill.pet.id, it => it.is_postponed = true)}
        >
          "Skip {bill.pet.title()} (−{bill.liters()} L)"
        </button>
      }
    </div>
  </div>
}
