// Tiles that are large enough to tap with a wet thumb. Each is a real radio button or checkbox.

pub view Choices(legend: Str, children: view(), ...div) {
  <fieldset>
    <legend>{legend}</legend>
    <div class="tiles" ...>children()</div>
  </fieldset>
}

// One of a group, of which just one is chosen.
pub view Option(group: HtmlName, label: Str, is_chosen: Bool, on.choose, children: view()) {
  <label class="tile">
    <input
      type="radio"
      name={group}
      aria-label={label}
      checked={is_chosen}
      on.change={on.choose()}
    />
    <span>{label}</span>
    children()
  </label>
}

pub view Toggle(label: Str, is_on: Bool, on.toggle: Bool, children: view()) {
  <label class="tile">
    <input type="checkbox" aria-label={label} checked={is_on} on.change={on.toggle(checked)}/>
    <span>{label}</span>
    children()
  </label>
}
