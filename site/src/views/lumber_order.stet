// What to buy for the whole course, and how to cut it.
import fields
import extra/data_table { column }
import ../rules/order { Batch, dollars }
import ../state/clubhouse
import ../state/paper
import ./cutting_plan { CuttingPlan, stock_name }
import ./order_form { OrderForm }
import ./printout { Printout }
import ./warnings { OrderWarning }

// These are the course's own holes and not a drag's draft, so a drag has nothing here to redo until
// it's let go. They're apart from the course so that opening a hole has nothing to redo either.
live holes = clubhouse.course.holes
live lumber = clubhouse.course.lumber
live batches = order.batches(@holes, @lumber)

pub fn go_to() {
  Window.scroll_to("order")
  Window.focus("order")
}

pub view LumberOrder() {
  <Printout
    id="order"
    class="order"
    aria-label="Lumber order"
    document={:order}
    heading="Lumber order"
    button_label="Print the order"
    on.print={paper.print_order()}
  >
    <div class="faults" role="status">
      for i, hole in @holes key i {
        if hole.is_ticked { <OrderWarning number={i + 1} hole={hole}/> }
      }
    </div>
    <OrderForm/>
    <div class="result">
      if @batches.is_empty() {
        <p class="empty">"There's nothing to buy."</p>
      } else {
        <Summary/>
        <Purchases batches={@batches}/>
        <CuttingPlan batches={@batches} kerf={@lumber.kerf_eighths}/>
      }
    </div>
  </Printout>
}

// On paper, this stands in for the form.
view Summary() {
  live ticked = List.filled_by(@holes.size, i => i).filter(i => @holes[i].is_ticked)

  <p class="ticked paper-only">
    "Holes: {@ticked.map(i => "{i + 1} {@holes[i].name}").join(", ")}."
    " Spare: {@lumber.spare_inches}\" on each rail, as far as its board allows."
  </p>
}

data Purchase { stock: Text, boards: Text, length: Text, cost: Text }
Purchase is fields.Fields

fn Purchase.new(batch: Batch) -> Purchase {
  Purchase {
    stock: stock_name(batch.stock),
    boards: batch.boards.size.with_commas(),
    length: "{batch.supply.board_feet} ft",
    cost: dollars(batch.cost()),
  }
}

view Purchases(batches: List<Batch>) {
  live columns = [
    column("stock", "Stock", sortable: false),
    column("boards", "Boards", sortable: false, numeric: true),
    column("length", "Length", sortable: false, numeric: true),
    column("cost", "Cost", sortable: false, numeric: true),
  ]
  live table = data_table.table(batches.map(Purchase.new), row => row.stock, @columns)
  live board_count = batches.sum(batch => batch.boards.size)
  live piece_count = batches.sum(batch => batch.boards.sum(board => board.pieces.size))

  <div class="purchases">
    <h3>"What to buy"</h3>
    <data_table.Table table={@table} label="What to buy" cards={false}/>
    <p class="total">
      <span>
        "Total: {@board_count.with_noun("board", "boards")}, for {@piece_count.with_noun("piece", "pieces")}"
      </span>
      " "
      <strong>{dollars(order.total(batches))}</strong>
    </p>
  </div>
}
