// Fields for a number that has limits. One that's outside them is refused, and the field goes back.
import widgets/toasts
import ../words { Meters, meters }

// The numbers are in centimeters, and the field shows meters.
pub view MetersField(label: Str, length: Int, least: Int, most: Int, on.change: Int) {
  fn enter(typed: Meters) {
    if least <= typed.units <= most { return on.change(typed.units) }
    toasts.show("{label} has to be from {meters(least)} to {meters(most)}.", kind: :warning)
  }

  <label class="field">
    <span>{label}</span>
    <span class="input">
      <input
        inputmode="decimal"
        aria-label={label}
        value={Meters.units(length)}
        on.change={enter(value)}
      />
      <span class="muted">"m"</span>
    </span>
  </label>
}

pub view CountField(label: Str, unit: Str, count: Int, least: Int, most: Int, on.change: Int) {
  fn enter(typed: Int) {
    if least <= typed <= most { return on.change(typed) }
    toasts.show("“{label}” takes a whole number from {least} to {most}.", kind: :warning)
  }

  <label class="field">
    <span>{label}</span>
    <span class="input">
      <input inputmode="numeric" aria-label={label} value={count} on.change={enter(value)}/>
      <span class="muted">{unit}</span>
    </span>
  </label>
}
