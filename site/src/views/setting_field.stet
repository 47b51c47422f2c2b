// A field in Settings, and the notice that it leaves when it refuses an entry.
import unicode
import widgets/toasts
import ../rules/menu { Step }
import ../rules/prices { Dollars }
import ../rules/van { Capacity }
import ../saved
import ../words { money }
import ./entry { Entry }

pub type Setting = call_out | tank_size | price(Step)

type Cause = bad_entry | under_way

// These outlast the dialog, since closing it is one way to make an entry.
var refused = Map<Setting, Cause>()

fn kept(setting: Setting) -> Int {
  match setting {
    :call_out => saved.prices.call_out
    :tank_size => saved.tank_now.capacity
    :price(step) => saved.prices.base(step)
  }
}

// Returns false if the setting doesn't take that number, and fails if no setting can change now.
fn save(setting: Setting, number: Int) -> Bool {
  match (setting, Dollars.of(number), Capacity.of(number)) {
    (:call_out, some(dollars), _) => saved.change_setup(it => it.prices.call_out = dollars)
    (:price(step), some(dollars), _) => saved.change_setup(it => it.prices.changed[step] = dollars)
    (:tank_size, _, some(liters)) => saved.change_setup(it => it.capacity = liters)
    else => return false
  }

  true
}

fn notice(setting: Setting, cause: Cause) -> Text {
  rule = match (cause, setting) {
    (:under_way, _) => "can't change while a visit is under way"
    (:bad_entry, :tank_size) => "takes whole liters from 1 to 999"
    (:bad_entry, _) => "takes whole dollars from 0 to 999"
  }

  for_a_price = "{rule}, and is still {money(kept(setting))}."
  match setting {
    :call_out => "The call-out {for_a_price}"
    :price(step) => "The price of “{step.label}” {for_a_price}"
    :tank_size => "The tank size {rule}, and is still {kept(setting)} L."
  }
}

// Her keyboard may have the digits of another script.
fn read_whole_number(typed: Str) -> Int? {
  var plain = ""
  for c in unicode.trim(typed).chars {
    if unicode.digit_value(c) is some(digit) { plain.add("{digit}") } else { plain.push_char(c) }
  }

  plain.to_int()
}

fn enter(setting: Setting, typed: Str) {
  is_saved = (read_whole_number(typed) is some(number) and save(setting, number)) catch _ {
    @refused[setting] = :under_way
    return
  }

  if is_saved { _ = @refused.swap_remove(setting) } else { @refused[setting] = :bad_entry }
}

// The value is text, since a number's field would turn down a bad entry before `enter` saw it.
pub view SettingField(setting: Setting, ...input) {
  name = if setting is :price(step) { step.name } else { setting.name }

  <Entry id="setting-{name}">
    <input inputmode="numeric" value="{kept(setting)}" on.change={enter(setting, value)} .../>
  </Entry>
}

pub view Refusals() {
  for setting, cause in @refused key setting { <Refusal setting={setting} cause={cause}/> }
}

// Its toast stays until she dismisses it, or the setting takes another entry.
view Refusal(setting: Setting, cause: Cause) {
  task show {
    restart on notice(setting, cause)

    _ = await toasts.show_with_button(notice(setting, cause), "OK", kind: :warning, duration: 0s)
    _ = @refused.swap_remove(setting)
  }
}
