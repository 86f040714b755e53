import ../rules/materials { Materials, Tenths, TypicalMaterial }
import ../rules/layout { Layout }
import ../state/workshop
import ./figure_field { FigureField }
import ./sight

fn use(materials: Materials) { workshop.set_layout(Layout { ..workshop.layout, materials }) }

pub view MaterialsForm() {
  live now = workshop.layout.materials
  live typical = TypicalMaterial.all.first_where(it => it.bend_limit == @now.bend_limit)

  <section class="panel fields" aria-label="Materials">
    <h2>"Materials"</h2>
    <FigureField
      figure={:carpet_roll}
      count={@now.carpet_roll.units}
      on.accept={use(Materials { ..@now, carpet_roll: Tenths.units(value) })}
    />
    <FigureField
      figure={:rebound}
      count={@now.rebound}
      on.accept={use(Materials { ..@now, rebound: value })}
    />
    <FigureField
      figure={:curve_loss}
      count={@now.curve_loss}
      on.accept={use(Materials { ..@now, curve_loss: value })}
    />
    <FigureField
      figure={:bend_limit}
      count={@now.bend_limit}
      on.accept={use(Materials { ..@now, bend_limit: value })}
    />
    <select
      aria-label="Rail stock"
      value={@typical}
      on.change={
        if value is some(chosen) { use(Materials { ..@now, bend_limit: chosen.bend_limit }) }
      }
      on.keydown={if event.key.starts_with("Arrow") { sight.admits(:edit_field, event) }}
    >
      <option value="" disabled>"Choose a typical bend…"</option>
      for choice in TypicalMaterial.all {
        <option value={choice.name}>"{choice.title} bends to about {choice.bend_limit} in"</option>
      }
    </select>
  </section>
}
