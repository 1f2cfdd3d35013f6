// The field for the month in which the nurse was registered.
import ../desk
import ../findings
import ../reading/registration { Refusal, registration_from }
import ../rules/months { full_name }

pub view Registration() {
  // The field shows the saved month, except while it's being typed in or has been refused.
  var typed: Text? = none
  var refusal: Refusal? = none
  live saved = desk.open.registered.map(full_name)

  fn enter(text: Text) {
    @typed = copy text
    month = registration_from(text, findings.today) catch why {
      @refusal = why
      return
    }

    @refusal = none
    desk.set_registration(month)
  }

  <label class="screen-only">
    "Month of registration"
    <input
      placeholder="Such as July 2018"
      autocomplete="off"
      aria-invalid={@refusal is not none}
      aria-describedby="registration-refusal"
      value={@typed else @saved else ""}
      on.input={enter(value)}
      on.blur={if @refusal is none { @typed = none }}
    />
  </label>
  <p id="registration-refusal" class="note refusal screen-only" role="status">
    if @refusal is some(why) {
      {why.advice}
      if @saved is some(month) { " It's still counted from {month}." }
    }
  </p>
  if @saved is some(month) { <p class="note print-only">"Registered in {month}."</p> }
}
