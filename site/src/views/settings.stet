// What the groomer sets once: her prices, and the size of her tank.
import fields
import icons { Icon }
import extra/data_table
import widgets/dialog
import ../rules/bill
import ../rules/menu { Step }
import ../rules/pet { Pet, PetSize }
import ../rules/prices
import ../saved
import ../words { money }
import ./setting_field { Refusals, SettingField }

pub view SettingsButton() {
  var is_open = false

  <button class="ghost" aria-label="Settings" on.click={@is_open = true}>
    <Icon name={icons.settings}/><span class="wide-only">"Settings"</span>
  </button>
  if @is_open { <Settings on.close={@is_open = false}/> }
  <Refusals/>
}

view Settings(on.close) {
  // A field is saved as the focus leaves it, and neither Escape nor every tap moves the focus.
  action save_and_close() {
    skip if running

    Window.focus("settings-done")
    await next_draw()
    on.close()
  }

  <dialog.Dialog class="settings" aria-label="Prices and tank" on.close={save_and_close()}>
    <div class="row">
      <h2>"Prices and tank"</h2>
      <button id="settings-done" class="primary end" on.click={save_and_close()}>"Done"</button>
    </div>
    <div class="basics">
      <label>
        "Call-out in dollars"
        <SettingField setting={:call_out}/>
      </label>
      <label>
        "Tank size in liters"
        <SettingField setting={:tank_size}/>
      </label>
    </div>
    <p class="muted">
      "Price each step for a small, smooth pet, in whole dollars, and the other sizes follow. "
      "Thicker coats pay up to half as much again for washing, drying, brushing and clipping."
    </p>
    <StepPrices/>
  </dialog.Dialog>
}

data Row { step: Step }
pub Row is fields.Fields

const rows = Step.all.filter(prices.has_price).map(step => Row { step })

view StepPrices() {
  live columns = [data_table.column("step", "Step", sortable: false)] + PetSize.all.map(
    size => data_table.column(size.name, size.label, numeric: true, has_data: false)
  )
  live table = data_table.table(rows, row => row.step.name, @columns)

  <data_table.Table table={@table} label="Step prices" cards={false}>
    view cell(row, field) {
      if PetSize.from_name(field) is some(size) {
        <Price step={row.step} size={size}/>
      } else {
        "{row.step.label}"
      }
    }
  </data_table.Table>
}

view Price(step: Step, size: PetSize) {
  if size == :small {
    "$ "
    <SettingField class="base" aria-label="Price of {step.label}" setting={:price(step)}/>
  } else {
    <span class="scaled">
      {money(bill.line_for(step, Pet { id: 0, size, coat: :smooth }, saved.prices).dollars)}
    </span>
  }
}
