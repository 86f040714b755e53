import ../rules/materials { Materials, Stock }
import ../rules/layout { Layout }
import ../state/workshop

fn use(materials: Materials) { workshop.set_layout(Layout { ..workshop.layout, materials }) }

pub view MaterialsForm() {
  live now = workshop.layout.materials
  live stock = Stock.all.first_where(stock => stock.bend_limit == @now.bend_limit)

  <section class="panel fields" aria-label="Materials">
    <h2>"Materials"</h2>
    <Setting
      label="Carpet roll"
      unit="ft"
      hint="How far a ball runs off a ramp that's 10 inches high"
    >
      <input
        aria-label="Carpet roll"
        type="number"
        step="0.1"
        value={@now.carpet_roll}
        on.change={use(Materials { ..@now, carpet_roll: value })}
      />
    </Setting>
    <Setting label="Rail rebound" unit="%" hint="The speed that it keeps after a head-on hit">
      <input
        aria-label="Rail rebound"
        type="number"
        value={@now.rebound}
        on.change={use(Materials { ..@now, rebound: value })}
      />
    </Setting>
    <Setting label="Rail drag" unit="%" hint="The speed that it loses riding round a quarter turn">
      <input
        aria-label="Rail drag"
        type="number"
        value={@now.curve_loss}
        on.change={use(Materials { ..@now, curve_loss: value })}
      />
    </Setting>
    <Setting
      label="Tightest bend"
      unit="in"
      hint="The smallest radius. Try an offcut before you buy."
    >
      <input
        aria-label="Tightest bend"
        type="number"
        value={@now.bend_limit}
        on.change={use(Materials { ..@now, bend_limit: value })}
      />
    </Setting>
    <select
      aria-label="Rail stock"
      value={@stock}
      on.change={
        if value is some(chosen) { use(Materials { ..@now, bend_limit: chosen.bend_limit }) }
      }
    >
      <option value="" disabled>"Choose a typical bend…"</option>
      for choice in Stock.all {
        <option value={choice.name}>"{choice.title} bends to about {choice.bend_limit} in"</option>
      }
    </select>
  </section>
}

pub view Setting(label: Str, unit: Str, hint: Str = "", children: view()) {
  <label class="setting">
    <span>
      {label} if hint != "" { <small>{hint}</small> }
    </span>
    <span class="input">children() <span>{unit}</span></span>
  </label>
}
