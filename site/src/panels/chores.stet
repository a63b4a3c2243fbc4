// Controls for what the homeowner does, as another way than touching the picture.
import ../rules/house { Thermostat, Vent }
import ../session

pub view Chores() {
  live home = session.shown.winter.home

  <section class="group">
    <h2>"Insulation"</h2>
    <div class="row">
      <button
        data-tip="Lay a layer in every bay"
        disabled={@home.insulation.all(layers => layers == house.most_layers)}
        on.click={session.lay_insulation()}
      >
        "Lay"
      </button>
      <button
        data-tip="Lift a layer from every bay"
        disabled={@home.insulation.all(layers => layers == 0)}
        on.click={session.lift_insulation()}
      >
        "Lift"
      </button>
    </div>
  </section>
  <section class="group vents">
    <h2>"Vents: {@home.is_open.count(is_open => is_open)} of 3 open"</h2>
    <div class="row">
      for vent in Vent.all {
        <button aria-pressed={@home.has_open(vent)} on.click={session.toggle(vent)}>
          {vent.label}
        </button>
      }
    </div>
  </section>
  <section class="group">
    <h2>"Snow"</h2>
    <button data-tip="Rake the whole roof" on.click={session.rake_roof()}>"Rake"</button>
  </section>
  <section class="group thermostat">
    <h2>"Thermostat: {@home.thermostat} °C"</h2>
    <Slider setting={@home.thermostat}/>
  </section>
  <section class="group">
    <h2>"Changes"</h2>
    <button
      data-tip="Take back the latest change, with no refund"
      disabled={not session.shown.changes.can_undo()}
      on.click={session.undo()}
    >
      "Undo"
    </button>
  </section>
}

const sliding_keys: List<Str> = [
  "ArrowLeft", "ArrowRight", "ArrowUp", "ArrowDown", "PageUp", "PageDown", "Home", "End",
]

// A whole drag is one change, and so is a key's press, however long it's held.
view Slider(setting: Thermostat) {
  var is_under_way = false

  fn slide(to: Thermostat) {
    if @is_under_way { session.slide_thermostat(to) } else { session.set_thermostat(to) }
    @is_under_way = true
  }

  // A browser sends `change` after each of a key's repeats, and not after a drag that ends where it
  // began.
  <input
    type="range"
    aria-label="Thermostat"
    min={house.coolest}
    max={house.warmest}
    value={setting}
    on.input={slide(value)}
    on.change={@is_under_way = false}
    on.pointerdown={@is_under_way = false}
    on.keydown={if sliding_keys.has(event.key) { @is_under_way = event.repeat }}
  />
}
