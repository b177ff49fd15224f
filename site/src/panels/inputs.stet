// Small controls that the panels share. A field refuses a number that's outside its limits, and
// goes back to what it had.
import widgets/toasts
import ../words { Meters, meters }

// The numbers are in centimeters, and the field shows meters.
pub view MetersField(label: Str, length: Int, least: Int, most: Int, on.change: Int) {
  fn enter(typed: Meters) {
    if least <= typed.units <= most { return on.change(typed.units) }
    toasts.show("{label} has to be from {meters(least)} to {meters(most)}.", kind: :warning)
  }

  <label class="field">
    <span>{label}</span>
    <span class="input">
      <input
        inputmode="decimal"
        aria-label={label}
        value={Meters.units(length)}
        on.change={enter(value)}
      />
      <span class="muted">"m"</span>
    </span>
  </label>
}

pub view CountField(label: Str, unit: Str, count: Int, least: Int, most: Int, on.change: Int) {
  fn enter(typed: Int) {
    if least <= typed <= most { return on.change(typed) }
    toasts.show("“{label}” takes a whole number from {least} to {most}.", kind: :warning)
  }

  <label class="field">
    <span>{label}</span>
    <span class="input">
      <input inputmode="numeric" aria-label={label} value={count} on.change={enter(value)}/>
      <span class="muted">{unit}</span>
    </span>
  </label>
}

// Its child is the icon.
pub view IconButton(label: Str, children: view(), ...button) {
  <button class="icon" aria-label={label} data-tip={label} ...>children()</button>
}
