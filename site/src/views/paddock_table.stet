// The books again, a paddock at a time.
import fields
import extra/data_table { column }
import ../rules/report { Paddock }
import ../state

data Line {
  name: Text,
  opening: Int,
  additions: Int,
  removals: Int,
  transferred: Int,
  strayed: Int,
  seen: Int,
  missing: Int,
  not_mustered: Int,
  last_found: Int?,
  this_found: Int?,
}

Line is fields.Fields

fn line_for(paddock: Paddock) -> Line {
  tally = paddock.tally
  Line {
    name: paddock.name,
    opening: tally.opening,
    additions: tally.additions,
    removals: -tally.removals,
    transferred: tally.transferred,
    strayed: tally.strayed,
    seen: tally.seen,
    missing: tally.missing,
    not_mustered: tally.not_mustered,
    last_found: paddock.last_muster.percent(),
    this_found: paddock.this_muster.percent(),
  }
}

pub view PaddockTable() {
  live lines = state.findings.paddocks.map(line_for)
  live columns = [
    column("name", "Paddock"),
    column("opening", "Opening"),
    column("additions", "Added"),
    column("removals", "Removed"),
    column("transferred", "Transfers"),
    column("strayed", "Strays"),
    column("seen", "Seen"),
    column("missing", "Missing"),
    column("not_mustered", "Not mustered"),
    column("last_found", "Found {state.current.year - 1}"),
    column("this_found", "Found {state.current.year}"),
  ]

  live table = data_table.table(@lines, line => line.name, @columns)

  <section class="panel" id="paddock-books">
    <hgroup>
      <h2>"Paddock by paddock"</h2>
      <p>
        "In each row, the first five figures add up to the next three. Transfers and strays are those in, less those out."
      </p>
    </hgroup>
    <data_table.Table table={@table} label="The books by paddock" cards={false} class="pin-first">
      view cell(line, field) {
        match field {
          "additions" => "{signed(line.additions)}"
          "removals" => "{signed(line.removals)}"
          "transferred" => "{signed(line.transferred)}"
          "strayed" => "{signed(line.strayed)}"
          "missing" => <span class.danger={line.missing > 0}>{plain(line.missing)}</span>
          "not_mustered" => "{plain(line.not_mustered)}"
          "last_found" => "{percent(line.last_found)}"
          "this_found" => "{percent(line.this_found)}"
          else => "{@table.cell_text(line, field)}"
        }
      }
    </data_table.Table>
    if @table.page_count > 1 { <data_table.Footer table={@table}/> }
  </section>
}

fn plain(count: Int) -> Text {
  if count == 0 { "–" } else { count.with_commas() }
}

fn signed(count: Int) -> Text {
  sign = if count > 0 { "+" } else if count < 0 { "−" } else { "" }
  "{sign}{plain(count.abs())}"
}

fn percent(share: Int?) -> Text { "{share else return "–"}%" }
