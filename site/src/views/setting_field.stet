// A field in Settings, and the notice that it leaves when it refuses an entry.
import unicode
import widgets/toasts
import ../rules/menu { Step }
import ../rules/prices { Dollars }
import ../rules/van { Capacity }
import ../saved
import ../words { money }

pub type Setting = call_out | tank_size | price(Step)

// These outlast the dialog, since closing it is one way to make an entry.
var refused = Set<Setting>()

fn kept(setting: Setting) -> Int {
  match setting {
    :call_out => saved.prices.call_out
    :tank_size => saved.tank.capacity
    :price(step) => saved.prices.base(step)
  }
}

// Returns false if the setting doesn't take that number.
fn save(setting: Setting, number: Int) -> Bool {
  match (setting, Dollars.of(number), Capacity.of(number)) {
    (:call_out, some(dollars), _) => saved.change_prices(it => it.call_out = dollars)
    (:price(step), some(dollars), _) => saved.change_prices(it => it.changed[step] = dollars)
    (:tank_size, _, some(liters)) => saved.resize_tank(liters)
    else => return false
  }

  true
}

fn notice(setting: Setting) -> Text {
  for_a_price = "takes whole dollars from 0 to 999, and is still {money(kept(setting))}."
  match setting {
    :call_out => "The call-out {for_a_price}"
    :price(step) => "The price of “{step.label}” {for_a_price}"
    :tank_size => "The tank size takes whole liters from 1 to 999, and is still {kept(setting)} L."
  }
}

// Her keyboard may have the digits of another script.
fn read_whole_number(typed: Str) -> Int? {
  var plain = ""
  for c in unicode.trim(typed).chars {
    if unicode.digit_value(c) is some(digit) { plain.add("{digit}") } else { plain.push_char(c) }
  }

  plain.to_int()
}

fn enter(setting: Setting, typed: Str) {
  if read_whole_number(typed) is some(number) and save(setting, number) {
    _ = @refused.swap_remove(setting)
  } else {
    @refused.add(setting)
  }
}

// The value is text, since a number's field would turn down a bad entry before `enter` saw it.
pub view SettingField(setting: Setting, ...input) {
  <input inputmode="numeric" value="{kept(setting)}" on.change={enter(setting, value)} .../>
}

pub view Refusals() {
  for setting in @refused key setting { <Refusal setting={setting}/> }
}

// Its toast stays until she dismisses it, or the setting takes another entry.
view Refusal(setting: Setting) {
  task show {
    restart on notice(setting)

    _ = await toasts.show_with_button(notice(setting), "OK", kind: :warning, duration: 0s)
    _ = @refused.swap_remove(setting)
  }
}
