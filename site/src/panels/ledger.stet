// Where all the snow that fell on the roof has got to.
import ../readings
import ../rules/tally { Tally }
import ../session

table Form | label: Str {
  snow     | "Snow"
  ice      | "Ice"
  water    | "Water"
  runoff   | "Runoff"
}

fn kilograms(counted: Tally, form: Form) -> Int {
  match form {
    :snow => counted.snow
    :ice => counted.ice
    :water => counted.water
    :runoff => counted.runoff
  }
}

pub view Ledger() {
  live counted = session.shown.winter.tally()

  <section class="note ledger">
    <h2 tabindex="0" data-tip="On a slice of this roof that's one meter thick">
      "{@counted.fallen.with_commas()} kg of snow has fallen"
    </h2>
    <div class="bar" aria-hidden="true">
      for form in Form.all {
        <span class="form-{form.name}" style.flex-grow={kilograms(@counted, form)}></span>
      }
    </div>
    <dl class="forms">
      for form in Form.all {
        <div class="form-{form.name}">
          <dt>{form.label}</dt>
          <dd>{kilograms(@counted, form).with_commas()}</dd>
        </div>
      }
    </dl>
    <dl class="costs">
      <div><dt>"Leaked indoors"</dt><dd>{readings.liters(session.shown.winter.leaked())}</dd></div>
      <div>
        <dt>"Heat lost to the attic"</dt><dd>{readings.watts(session.shown.winter.heat_loss())}</dd>
      </div>
    </dl>
  </section>
}
