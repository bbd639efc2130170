// A row of radio buttons that looks like one control.

pub view Segments(label: Str, children: view(), ...div) {
  <div class="segments" role="radiogroup" aria-label={label} ...>children()</div>
}

// `on.pick` hears a click on the one that's already picked too.
pub view Segment(name: HtmlName, label: Str, is_picked: Bool, is_disabled: Bool = false, on.pick) {
  <label>
    <input
      type="radio"
      name={name}
      checked={is_picked}
      disabled={is_disabled}
      on.change={on.pick()}
      on.click={if is_picked { on.pick() }}
    />
    {label}
  </label>
}
