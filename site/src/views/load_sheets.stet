// The pink copies, which are on file: a route's loads, or all of them.
import locale
import extra/data_table { column }
import ../rules/amounts { Share, percent }
import ../rules/book { Book }
import ../rules/findings { share_found }
import ../rules/grading { Limits }
import ../rules/load_pages { LoadPage, LoadRow, page_of }
import ../rules/materials { Material }
import ../rules/route_loads { average_caption, average_share, earlier_loads, track_record }
import ../rules/ticket { Ticket }
import ../station
import ./gauge { RowGauge }
import ./masthead { Masthead }

// The pad can't scroll, so a page is only as long as a small laptop can show.
const route_page_size = 6
const book_page_size = 10

pub view RouteSheet(ticket: Ticket, book: Book, turns: Size) {
  live earlier = earlier_loads(ticket, book)

  <article class="sheet-body pink">
    <Masthead title="Earlier loads" copy_name="Pink copy · file">
      "Route {ticket.heading.route}"
    </Masthead>
    <p class="track-record carbon">{track_record(@earlier)}</p>
    <LoadTable
      page={page_of([ticket] + @earlier, turns, route_page_size)}
      current={ticket.number}
      limits={ticket.limits}
    />
    <Comparison ticket={ticket} earlier={@earlier}/>
  </article>
}

pub view BookSheet(book: Book, current: Int?, turns: Size) {
  <article class="sheet-body pink">
    <Masthead title="All tickets" copy_name="Pink copy · file">
      "{book.tickets.size} on file"
    </Masthead>
    <LoadTable
      page={page_of(book.tickets.reversed(), turns, book_page_size)}
      current={current}
      limits={book.setup.limits}
    />
  </article>
}

view LoadTable(page: LoadPage, current: Int?, limits: Limits) {
  live columns = [
    column("number", "No.", sortable: false),
    column("opened", "Date", sortable: false),
    column("route", "Route", sortable: false),
    column("truck", "Truck", sortable: false),
    column("stamp", "Stamp", sortable: false),
    column("main_contaminant", "Worst found", sortable: false),
    column("range", "Range", sortable: false, numeric: true),
    column(
      "bar",
      "Against {percent(limits.accept)}% and {percent(limits.downgrade)}%",
      cell_class: "range-cell",
      has_data: false,
    ),
  ]
  live table = data_table.table(page.rows, row => "{row.number}", @columns)

  <data_table.Table
    table={@table}
    label="Loads"
    empty="There are no tickets yet."
    cards={false}
    class="ruled loads"
  >
    view row(index, row) {
      <data_table.TableRow
        table={@table}
        index={index}
        row={row}
        class.marked={row.record.number == current}
      >
        view cell(load, field) { <LoadCell load={load} field={field} limits={limits}/> }
      </data_table.TableRow>
    }
  </data_table.Table>
  if page.count > 1 {
    <p class="printed">
      "Page {page.number} of {page.count}"
      if station.desk.form.is_blank() { " · Enter turns the page" }
    </p>
  }
}

view LoadCell(load: LoadRow, field: Str, limits: Limits) {
  match field {
    "number" => "{load.number}"
    "opened" => "{locale.moment_date(load.opened, :month_and_day)}"
    "route" => "{load.route}"
    "truck" => "{load.truck}"
    "stamp" => if load.stamp is some(grade) {
      <span class="small-stamp grade-{grade.name}">{grade.label}</span>
    } else {
      <span class="printed">
        if load.is_void { "Void" } else { "Not called" }
      </span>
    }
    "main_contaminant" => "{load.main_contaminant}"
    "range" => "{load.range}"
    else => <RowGauge best={load.best} worst={load.worst} limits={limits}/>
  }
}

view Comparison(ticket: Ticket, earlier: [Ticket]) {
  live pairs = Material.all
    .filter(it => it.is_contaminant)
    .map(it => (it, average_share(earlier, it), share_found(ticket, it)))
  live tallest = max(1, @pairs.map(((_, before, now)) => max(before else 0, now)).max() else 0)

  <section class="comparison">
    <h2 class="printed">
      "Contaminants found, % of the sample"
      <span class="before">{average_caption(earlier)}</span>
      <span class="now">"This load"</span>
    </h2>
    <ul>
      for (material, before, now) in @pairs key material {
        <li>
          <span class="printed">{material.label}</span>
          if before is some(average) { <Bar share={average} tallest={@tallest} class="before"/> }
          <Bar share={now} tallest={@tallest} class="now"/>
        </li>
      }
    </ul>
  </section>
}

view Bar(share: Share, tallest: Int, ...div) {
  <div class="bar carbon" ...>
    {percent(share)}
    <div style.height="{5.5 * F64(share) / F64(tallest)}rem"></div>
  </div>
}
