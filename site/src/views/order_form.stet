// The ticks and figures that the lumber order is worked out from.
import ../rules/course { Course }
import ../rules/lumber { Lumber, Supply, Usd }
import ../rules/order
import ../rules/rail { BendLimit }
import ../rules/tape { eighths_per_inch }
import ../state/clubhouse
import ./cutting_plan { stock_name }
import ./figure_field { FigureField }
import ./materials_form { Setting }

live now = clubhouse.course.lumber

fn use(lumber: Lumber) { clubhouse.set_course(Course { ..clubhouse.course, lumber }) }

pub view OrderForm() {
  <div class="order-form screen-only">
    <fieldset class="ticks">
      <legend>"Holes to buy for"</legend>
      for i, hole in clubhouse.course.holes key i {
        <label>
          <input
            type="checkbox"
            aria-label="Hole {i + 1}, {hole.name}"
            checked={hole.is_ticked}
            on.change={clubhouse.set_course(clubhouse.course.with_tick(i, checked))}
          />
          <span><b>"{i + 1}"</b> " {hole.name}"</span>
        </label>
      }
    </fieldset>
    // A stock that only unticked holes use is here too, since their build sheets depend on it.
    for stock in order.stocks(clubhouse.course.holes) key stock {
      <SupplyFields stock={stock}/>
    }
    <fieldset class="fields">
      <legend>"For every stock"</legend>
      <Setting label="Saw kerf" unit="in" hint="What a cut takes away. ⅛ is 0.125.">
        <FigureField
          figure={:kerf}
          shown="{F64(@now.kerf_eighths) / F64(eighths_per_inch)}"
          on.accept={use(Lumber { ..@now, kerf_eighths: Int(value * F64(eighths_per_inch)) })}
        />
      </Setting>
      <Setting label="Spare" unit="in" hint="Left on each rail for fitting its joints">
        <FigureField
          figure={:spare}
          shown="{@now.spare_inches}"
          on.accept={use(Lumber { ..@now, spare_inches: Int(value) })}
        />
      </Setting>
    </fieldset>
  </div>
}

view SupplyFields(stock: BendLimit) {
  live supply = @now.supply(stock)

  fn set(next: Supply) { use(@now.with_supply(stock, next)) }

  <fieldset class="fields" data-stock={stock}>
    <legend>{stock_name(stock)}</legend>
    <Setting label="Board length" unit="ft">
      <FigureField
        figure={:board_length}
        shown="{@supply.board_feet}"
        on.accept={set(Supply { ..@supply, board_feet: Int(value) })}
      />
    </Setting>
    <Setting label="Price per board" unit="$">
      <FigureField
        figure={:price}
        shown="{@supply.price}"
        on.accept={set(Supply { ..@supply, price: Usd.units(Int((value * 100.0).round())) })}
      />
    </Setting>
    <Setting label="End trim" unit="in" hint="Off each end, with its saw cut">
      <FigureField
        figure={:end_trim}
        shown="{@supply.trim_inches}"
        on.accept={set(Supply { ..@supply, trim_inches: Int(value) })}
      />
    </Setting>
  </fieldset>
}
