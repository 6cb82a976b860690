// Reads a pasted list, a line at a time. Below a header row, the columns say what each cell is.
// Anything else is told by its looks, which is a guess. Where the reader can see that a line has
// two meanings, it reports the line, and usually leaves it out. It can't always see that, and
// README.md has the known limits.
import csv
import unicode
import ./animal_ids
import ./cells { PaddockNames }
import ./known { Known }
import ./may_be_in
import ./records { Entry, Head, MobMove, Status, Traits, most_times_missed }

// Start at lines.stet, which tells what kind a line is. These read each kind.
part paste/lines, paste/totals, paste/headings, paste/columns, paste/no_header, paste/runs
part paste/untagged

// These have what's special about one list. The parts above call their `refuse_…` and `doubt_…`
// checks whatever the list is, and each does nothing outside its own.
part paste/musters, paste/removals, paste/transfer_rows, paste/mob_rows

// This runs after the last line.
part paste/whole_list

// The lists. Their names are saved, so they can't be changed.
// - `needs_paddock`: every animal has to be given one, by its row or by a heading.
// - `has_traits`: a cell may be a sex, an age or a marking. Otherwise only the tag is wanted.
// - `adds_cattle`: it can bring animals onto the books, and paddocks with them.
pub table Source | title: Str | needs_paddock: Bool | has_traits: Bool | adds_cattle: Bool
    | allows_untagged: Bool {
  last_muster | "Last season's muster" | true  | true  | true  | true
  this_muster | "This season's muster" | true  | true  | true  | true
  sales       | "Sales"                | false | false | false | false
  deaths      | "Known deaths"         | false | false | false | false
  transfers   | "Transfers"            | true  | true  | false | false
  purchases   | "Purchases"            | true  | true  | true  | false
  mob_moves   | "Mob moves"            | false | false | false | false
}

// Only a transfer has a `from` or a date.
pub data Row {
  line: Int,
  id: Text,
  entry: Entry,
  from: Text? = none,
  day: Int? = none,
  has_date_column: Bool = false,
}

pub data Problem { line: Int, message: Text }

// The mob moves have no tags, so their sheet has `moves` in place of rows.
pub data Sheet { rows: List<Row> = [], moves: List<MobMove> = [], problems: List<Problem> = [] }

// Failing with this leaves the line out, and reports it. So a function that's called `refuse_…` may
// fail with it, while one that's called `doubt_…` only reports, and the line still counts.
type Unreadable { message: Text }

type Reader {
  source: Source,
  year: Int,
  known: Known,
  line: Int = 0,
  columns: List<Column>? = none,
  heading: Heading? = none,
  untagged_so_far: animal_ids.Lookalikes = Map(),
  has_doubted_year: Bool = false,
  sheet: Sheet = Sheet {},
}

// `year` is when the list was made, which its ages count back from.
pub fn read(text: Str, source: Source, year: Int, known: Known, edit names: PaddockNames) -> Sheet {
  var reader = Reader { source, year, known }
  for index, line in text
      .replace("\u{feff}", "")
      .replace("\r\n", "\n")
      .replace("\r", "\n")
      .lines() {
    reader.line = index + 1
    reader.read_line(line, edit names) catch Unreadable(e) {
      reader.report("{e.message} It was left out.")
    }
  }

  reader.finish(edit names)
  reader.sheet
}

fn Reader.report(edit self, message: Str) { @sheet.problems.push(Problem { line: @line, message }) }

const about_no_paddock = "This has no paddock. Put a line such as “Bore:” above it."

// Every row is added here. It makes no paddock until nothing else can leave its line out.
fn Reader.add(
  edit self,
  take typed: Entry,
  edit names: PaddockNames,
  from: Str = "",
  day: Int? = none,
) {
  var entry = typed
  is_untagged = entry.tag.is_empty() or cells.means_no_tag(entry.tag)
  if is_untagged { @refuse_unless_an_untagged_animal(entry) }
  if not is_untagged and not cells.is_tag(entry.tag) {
    hint = if @source.needs_paddock { " If it's a paddock, end the line with a colon." } else { "" }
    fail Unreadable { message: "“{entry.tag}” isn't a tag.{hint}" }
  }

  // In the herd list, the tag will start its line.
  refuse_count(entry.tag)
  entry.paddock = if not @source.needs_paddock {
    ""
  } else if entry.paddock.is_empty() {
    @heading?.paddock else fail Unreadable { message: about_no_paddock }
  } else {
    paddock_named(entry.paddock, edit names)
  }

  @doubt_sighting(entry)
  @doubt_move(entry.paddock)
  entry.tag = if is_untagged { "" } else { entry.tag.upper_ascii() }
  id = if is_untagged {
    animal_ids.of_untagged(entry, @source, edit @untagged_so_far)
  } else {
    animal_ids.of_tag(entry.tag)
  }

  @sheet.rows.push(Row {
    line: @line,
    id,
    from: @start_of_move(from, entry.paddock, names),
    day,
    has_date_column: @has_column(:date),
    entry,
  })
}
