import ../rules/materials { Materials, Stock, Tenths }
import ../rules/layout { Layout }
import ../state/workshop
import ./figure_field { FigureField }
import ./sight

fn use(materials: Materials) { workshop.set_layout(Layout { ..workshop.layout, materials }) }

pub view MaterialsForm() {
  live now = workshop.layout.materials
  live stock = Stock.all.first_where(stock => stock.bend_limit == @now.bend_limit)

  fn set_carpet_roll(feet: F64) {
    use(Materials { ..@now, carpet_roll: Tenths.units(Int((feet * 10.0).round())) })
  }

  <section class="panel fields" aria-label="Materials">
    <h2>"Materials"</h2>
    <Setting
      label="Carpet roll"
      unit="ft"
      hint="How far a ball runs off a ramp that's 10 inches high"
    >
      <FigureField
        figure={:carpet_roll}
        shown="{@now.carpet_roll}"
        on.accept={set_carpet_roll(value)}
      />
    </Setting>
    <Setting label="Rail rebound" unit="%" hint="The speed that it keeps after a head-on hit">
      <FigureField
        figure={:rebound}
        shown="{@now.rebound}"
        on.accept={use(Materials { ..@now, rebound: Int(value) })}
      />
    </Setting>
    <Setting label="Rail drag" unit="%" hint="The speed that it loses riding round a quarter turn">
      <FigureField
        figure={:curve_loss}
        shown="{@now.curve_loss}"
        on.accept={use(Materials { ..@now, curve_loss: Int(value) })}
      />
    </Setting>
    <Setting
      label="Tightest bend"
      unit="in"
      hint="The smallest radius. Try an offcut before you buy."
    >
      <FigureField
        figure={:bend_limit}
        shown="{@now.bend_limit}"
        on.accept={use(Materials { ..@now, bend_limit: Int(value) })}
      />
    </Setting>
    <select
      aria-label="Rail stock"
      value={@stock}
      on.change={
        if value is some(chosen) { use(Materials { ..@now, bend_limit: chosen.bend_limit }) }
      }
      on.keydown={
        if event.key.starts_with("Arrow") and not sight.shows_focused_field() {
          sight.scroll_instead(event)
        }
      }
    >
      <option value="" disabled>"Choose a typical bend…"</option>
      for choice in Stock.all {
        <option value={choice.name}>"{choice.title} bends to about {choice.bend_limit} in"</option>
      }
    </select>
  </section>
}

pub view Setting(label: Str, unit: Str, hint: Str = "", children: view()) {
  <label class="setting">
    <span>
      {label} if hint != "" { <small>{hint}</small> }
    </span>
    <span class="input">children() <span>{unit}</span></span>
  </label>
}
