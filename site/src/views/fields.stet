// Fields that save when they're left, and go back to the saved value if what's typed is refused.
import widgets/toasts
import ../model/lengths

// A bare number is in feet, or in inches if the field is for something small.
pub view LengthField(label: Str, inches: Int, on.set: Int, is_small: Bool = false) {
  fn enter(typed: Str) {
    length = lengths.read(typed, if is_small { 1 } else { 12 })
      else return toasts.show(`Write a length such as 12' 6" or 30".`)

    on.set(length)
  }

  <label>
    {label}
    <input
      autocomplete="off"
      value={if is_small { "{inches}\"" } else { lengths.text(inches) }}
      on.change={enter(value)}
    />
  </label>
}

pub view NameField(name: Text, on.set: Text) {
  <label class="full">
    "Name"
    <input
      autocomplete="off"
      maxlength="60"
      value={name}
      on.change={if not value.is_blank() { on.set(value.trim()) }}
    />
  </label>
}

pub view Switch(label: Str, is_on: Bool, on.set: Bool) {
  <label class="full">
    <input type="checkbox" role="switch" checked={is_on} on.change={on.set(checked)}/>{label}
  </label>
}
