// Checkboxes and radio buttons that look like chips.

pub view Chips(legend: Str, hint: Str = "", children: view()) {
  <fieldset>
    <legend>{legend}</legend>
    if not hint.is_empty() { <small class="muted">{hint}</small> }
    <div class="chips">children()</div>
  </fieldset>
}

pub view Check(is_on: Bool, on.pick, children: view()) {
  <label><input type="checkbox" checked={is_on} on.change={on.pick()}/>children()</label>
}

pub view Radio(group: HtmlName, is_on: Bool, on.pick, children: view(), ...input) {
  <label>
    <input type="radio" name={group} checked={is_on} on.change={on.pick()} .../>children()
  </label>
}
