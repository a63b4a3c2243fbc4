// Controls for what the homeowner does, as another way than touching the picture.
import ../rules/house { Vent }
import ../session

pub view Chores() {
  live home = session.shown.winter.home

  <section class="group">
    <h2>"Insulation"</h2>
    <div class="row">
      <button
        data-tip="Lay a layer in every bay"
        disabled={@home.insulation.all(layers => layers == house.most_layers)}
        on.click={session.insulate()}
      >
        "Lay"
      </button>
      <button
        data-tip="Lift a layer from every bay"
        disabled={@home.insulation.all(layers => layers == 0)}
        on.click={session.strip()}
      >
        "Lift"
      </button>
    </div>
  </section>
  <section class="group vents">
    <h2>"Vents: {@home.is_open.count(is_open => is_open)} of 3 open"</h2>
    <div class="row">
      for vent in Vent.all {
        <button aria-pressed={@home.has_open(vent)} on.click={session.toggle(vent)}>
          {vent.label}
        </button>
      }
    </div>
  </section>
  <section class="group">
    <h2>"Snow"</h2>
    <button data-tip="Rake the whole roof" on.click={session.rake()}>"Rake"</button>
  </section>
  <section class="group thermostat">
    <h2>"Thermostat: {@home.thermostat} °C"</h2>
    <input
      type="range"
      aria-label="Thermostat"
      min={house.coolest}
      max={house.warmest}
      value={@home.thermostat}
      on.input={session.set_thermostat(value)}
    />
  </section>
}
