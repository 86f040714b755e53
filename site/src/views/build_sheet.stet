// What the builders take to the site. It's printed by itself.
import extra/data_table { column }
import ../rules/arc { Arc }
import ../rules/handles { stakes }
import ../rules/layout { Layout }
import ../rules/survey { putt_count, rating }
import ../rules/takeoff { Makeup }
import ../rules/tape
import ../rules/vector { Vector }
import ../state/clubhouse
import ../state/fan
import ../state/paper
import ../state/workshop
import ./paths
import ./piece_list { PieceList }
import ./printout { Printout }
import ./scenery { Cup, Ground, Rails, Tee }
import ./warnings { Warnings }

// This is more rows than a hole can have, so that every one is drawn and printed.
const one_page = data_table.Query { page_size: 100 }

// A splice's bar goes this many inches to each side of its rail.
const splice_reach = 3.0

pub view BuildSheet() {
  live makeups = takeoff.makeups(clubhouse.course.open, workshop.layout, clubhouse.course.lumber)

  <Printout
    id="sheet"
    class="sheet"
    aria-label="Build sheet"
    document={:sheet}
    heading="Build sheet for hole {clubhouse.course.open + 1}, {clubhouse.hole.name}"
    button_label="Print this sheet"
    on.print={paper.print_sheet()}
  >
    <div class="verdict paper-only">
      <Summary/>
      <Warnings/>
    </div>
    <Drawing layout={workshop.layout} makeups={@makeups}/>
    <Places layout={workshop.layout}/>
    <CutList layout={workshop.layout}/>
    <Pieces layout={workshop.layout} makeups={@makeups}/>
    <Offsets layout={workshop.layout}/>
  </Printout>
}

view Summary() {
  live stuff = workshop.layout.materials

  <p class="summary">
    if workshop.not_playable is some(fault) {
      <strong>{fault.in_brief()}</strong>
    } else if not fan.is_stale and fan.report is some(report) {
      size = report.survey.widest.run.size
      <strong>"{rating(size).title}, with a widest run of {tape.degrees(size)}."</strong>
      " Putts that drop: {report.survey.drop_count.with_commas()} of {putt_count.with_commas()}."
    }
    " Carpet roll {@stuff.carpet_roll} ft, rail rebound {@stuff.rebound}%,"
    " rail drag {@stuff.curve_loss}%, tightest bend {@stuff.bend_limit} in."
  </p>
}

view Drawing(layout: Layout, makeups: List<Makeup>) {
  <svg
    class="drawing"
    viewBox={scenery.view_box}
    role="img"
    aria-label="The plan, with its stakes numbered and its splices marked"
  >
    <Ground/>
    for i, rail in layout.rails key i {
      <path class="string" d={paths.along(Arc(rail.with_bow(0)))}/>
    }
    <Rails layout={layout}/>
    for i, splice in makeups.flat_map(makeup => makeup.splices) key i {
      reach = splice.across * splice_reach
      <path class="splice" d={paths.through([splice.place - reach, splice.place + reach])}/>
    }
    <Tee spot={layout.tee}/>
    <Cup spot={layout.cup}/>
    for i, spot in stakes(layout) key i {
      <g class="marker" transform={paths.moved_to(Vector.at(spot))}>
        <circle r="3.2"/>
        <text>"{i + 1}"</text>
      </g>
    }
  </svg>
}

view Places(layout: Layout) {
  live columns = [
    column("name", "Mark", sortable: false),
    measure("from_left", "From left"),
    measure("from_top", "From top"),
  ]
  live table =
    data_table.table(takeoff.places(layout), place => place.name, @columns, query: one_page)

  <div class="places">
    <h3>"1. Set the stakes"</h3>
    <p>"Measure from the left and top edges of the plot."</p>
    <data_table.Table table={@table} label="Stakes" cards={false}/>
  </div>
}

view CutList(layout: Layout) {
  live columns = [
    column("rail", "Rail", sortable: false),
    column("stakes", "Stakes", sortable: false),
    measure("length", "Cut length"),
    measure("span", "String"),
    measure("bow", "Bow"),
    measure("radius", "Radius"),
    column("is_unbuildable", "Bend", sortable: false),
  ]
  live table =
    data_table.table(takeoff.cut_list(layout), cut => cut.rail, @columns, query: one_page)

  <div class="cuts">
    <h3>"2. Cut the rails"</h3>
    <p>
      "That's " <strong>{takeoff.total_length(layout)}</strong>
      " in all, along the middle of boards 1½ inches thick, with nothing allowed for joints."
    </p>
    <data_table.Table table={@table} label="Cut list" empty="This hole has no rails yet.">
      view cell(cut, field) {
        match field {
          "is_unbuildable" if cut.is_unbuildable => <span class="badge danger">"Unbuildable"</span>
          "is_unbuildable" => "OK"
          "length" => <strong>{cut.length}</strong>
          else => "{@table.cell_text(cut, field)}"
        }
      }
    </data_table.Table>
  </div>
}

view Pieces(layout: Layout, makeups: List<Makeup>) {
  live lumber = clubhouse.course.lumber
  live columns = [
    column("rail", "Rail", sortable: false),
    column("pieces", "Pieces", sortable: false, has_data: false),
    column("splices", "Splices", sortable: false, has_data: false),
  ]
  live table = data_table.table(makeups, makeup => makeup.rail, @columns, query: one_page)

  <div class="pieces">
    <h4>"Pieces and splices"</h4>
    <p>
      "These are from {@lumber.supply(layout.materials.bend_limit).board_feet}-foot boards."
      if @lumber.spare_inches > 0 {
        " Each rail's last piece has {@lumber.spare_inches}\" to spare, as far as its board allows."
      }
      " Measure to a splice along the rail. The drawing has a bar across each one."
    </p>
    <data_table.Table table={@table} label="Pieces" empty="There's nothing to cut." cards={false}>
      view cell(makeup, field) {
        match field {
          "pieces" => <PieceList pieces={makeup.pieces}/>
          "splices" => for i, phrase in makeup.splice_phrases() key i {
            if i > 0 { ", " }
            <span class="distance">{phrase}</span>
          }
          else => "{@table.cell_text(makeup, field)}"
        }
      }
    </data_table.Table>
  </div>
}

fn measure(field: Str, label: Str) -> data_table.Column {
  column(field, label, sortable: false, numeric: true)
}

view Offsets(layout: Layout) {
  live curves = takeoff.curves(layout)

  <div class="offsets">
    <h3>"3. Lay out the curves"</h3>
    <p>
      if @curves.is_empty() {
        "There are none on this hole."
      } else {
        "Stretch a string between the stakes. At each distance along it, the figure in bold is the"
        " offset, square to the string, to the middle of the board."
      }
    </p>
    for curve in @curves key curve.rail {
      <div class="curve">
        <h4>"Rail {curve.rail} " <span>{curve.directions}</span></h4>
        <dl>
          for i, station in curve.stations key i {
            <div><dt>{station.along}</dt><dd>{station.offset}</dd></div>
          }
        </dl>
      </div>
    }
  </div>
}
