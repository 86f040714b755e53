// The ticks and figures that the lumber order is worked out from.
import ../rules/course { Course }
import ../rules/lumber { Lumber, Supply, Usd }
import ../rules/order
import ../rules/rail { BendLimit }
import ../state/clubhouse
import ./cutting_plan { stock_name }
import ./figure_field { FigureField }

live now = clubhouse.course.lumber

fn use(lumber: Lumber) { clubhouse.set_course(Course { ..clubhouse.course, lumber }) }

pub view OrderForm() {
  <div class="order-form screen-only">
    <fieldset class="ticks">
      <legend>"Holes to buy for"</legend>
      for i, hole in clubhouse.course.holes key i {
        <label>
          <input
            type="checkbox"
            aria-label="Hole {i + 1}, {hole.name}"
            checked={hole.is_ticked}
            on.change={clubhouse.set_course(clubhouse.course.with_tick(i, checked))}
          />
          <span><b>"{i + 1}"</b> " {hole.name}"</span>
        </label>
      }
    </fieldset>
    // A stock that only unticked holes use is here too, since their build sheets depend on it.
    for stock in order.stocks(clubhouse.course.holes) key stock {
      <SupplyFields stock={stock}/>
    }
    <fieldset class="fields">
      <legend>"For every stock"</legend>
      <FigureField
        figure={:kerf}
        count={@now.kerf_eighths}
        on.accept={use(Lumber { ..@now, kerf_eighths: value })}
      />
      <FigureField
        figure={:spare}
        count={@now.spare_inches}
        on.accept={use(Lumber { ..@now, spare_inches: value })}
      />
    </fieldset>
  </div>
}

view SupplyFields(stock: BendLimit) {
  live supply = @now.supply(stock)

  fn set(next: Supply) { use(@now.with_supply(stock, next)) }

  <fieldset class="fields" data-stock={stock}>
    <legend>{stock_name(stock)}</legend>
    <FigureField
      figure={:board_length}
      count={@supply.board_feet}
      on.accept={set(Supply { ..@supply, board_feet: value })}
    />
    <FigureField
      figure={:price}
      count={@supply.price.units}
      on.accept={set(Supply { ..@supply, price: Usd.units(value) })}
    />
    <FigureField
      figure={:end_trim}
      count={@supply.trim_inches}
      on.accept={set(Supply { ..@supply, trim_inches: value })}
    />
  </fieldset>
}
