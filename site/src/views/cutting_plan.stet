// Every board of the order, drawn to one scale.
import ../rules/cutting { Board }
import ../rules/order { Batch }
import ../rules/tape
import ./piece_list { PieceList }

// A piece that's a smaller percentage of the longest board has no room for its label on a phone.
const least_labeled = 14.0

pub fn stock_name(bend_limit: Int) -> Text { "Tightest bend {bend_limit} in" }

fn percent(part: Int, whole: Int) -> F64 { (100.0 * F64(part) / F64(whole)).round_to(3) }

pub view CuttingPlan(batches: List<Batch>, kerf: Size) {
  live longest = batches.map(batch => batch.supply.board_length()).max() else 0

  <div class="cutting">
    <h3>"How to cut it"</h3>
    <p>
      "Cut each board from the left, with a saw kerf of {tape.in_feet(kerf)}. A piece's label is"
      " its hole's number and its rail's letter."
    </p>
    for i, batch in batches key batch.stock {
      before = batches[..i].sum(earlier => earlier.boards.size)
      <h4>"{stock_name(batch.stock)}, {batch.supply.board_feet}-foot boards"</h4>
      if batch.supply.trim_inches > 0 {
        <p class="trimming">"Trim {batch.supply.trim_inches}\" off each end first."</p>
      }
      <ol>
        for j, board in batch.boards key j {
          <CutBoard
            number={before + j + 1}
            board={board}
            length={batch.supply.board_length()}
            trim={batch.supply.trim()}
            trimmed={batch.supply.trimmed_length()}
            longest={@longest}
            kerf={kerf}
          />
        }
      </ol>
    }
  </div>
}

// This takes a supply's lengths and not the supply, or a new price would redraw every board.
view CutBoard(
  number: Int,
  board: Board,
  length: Int,
  trim: Int,
  trimmed: Int,
  longest: Int,
  kerf: Size,
) {
  <li class="cut-board">
    <div class="caption">
      <b>"Board {number}"</b>
      " "
      <span>
        if board.offcut == 0 { "No offcut" } else { "Offcut {tape.in_feet(board.offcut)}" }
      </span>
    </div>
    <div class="plank" aria-hidden="true" style.width="{percent(length, longest)}%">
      if trim > 0 {
        <div class="trim" style.width="{percent(trim, length)}%"></div>
      }
      <div
        class="between-trims"
        style.width="{percent(trimmed, length)}%"
        style.column-gap="{percent(kerf, trimmed)}%"
      >
        for i, piece in board.pieces key i {
          <span
            style.width="{percent(piece.length, trimmed)}%"
            data-label={
              if percent(piece.length, longest) < least_labeled { "" } else { piece.label() }
            }
          ></span>
        }
        if board.offcut > 0 {
          <div class="offcut" style.width="{percent(board.offcut, trimmed)}%"></div>
        }
      </div>
      if trim > 0 {
        <div class="trim" style.width="{percent(trim, length)}%"></div>
      }
    </div>
    <PieceList pieces={board.pieces}/>
  </li>
}
