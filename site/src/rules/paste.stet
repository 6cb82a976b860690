// Reads a pasted list. Each line is a header row, a paddock's heading, a run of tags or one animal.
// A line that can't be read for certain is reported, and never guessed at.
import csv
import unicode
import ./animal_ids
import ./cells { PaddockNames }
import ./known { Known }
import ./may_be_in
import ./records { Entry, Head, MobMove, Status, Traits, most_times_missed }

part paste/lines, paste/totals, paste/headings, paste/columns, paste/no_header, paste/runs
part paste/untagged, paste/whole_list
part paste/musters, paste/removals, paste/transfer_rows, paste/mob_rows

// The lists. Their names are saved, so they can't be changed.
// - `needs_paddock`: every animal has to be given one, by its row or by a heading.
// - `has_traits`: a cell may be a sex, an age or a marking. Otherwise only the tag is wanted.
// - `adds_cattle`: it can bring animals onto the books, and paddocks with them.
pub table Source | title: Str | needs_paddock: Bool | has_traits: Bool | adds_cattle: Bool
    | allows_untagged: Bool {
  last_muster | "Last season's muster" | true  | true  | true  | true
  this_muster | "This season's muster" | true  | true  | true  | true
  sales       | "Sales"                | false | false | false | false
  deaths      | "Known deaths"         | false | false | false | false
  transfers   | "Transfers"            | true  | true  | false | false
  purchases   | "Purchases"            | true  | true  | true  | false
  mob_moves   | "Mob moves"            | false | false | false | false
}

// Only a transfer has a `from` or a date.
pub data Row {
  line: Int,
  id: Text,
  entry: Entry,
  from: Text? = none,
  day: Int? = none,
  has_date_column: Bool = false,
}

pub data Problem { line: Int, message: Text }

// The mob moves have no tags, so their sheet has `moves` in place of rows.
pub data Sheet { rows: List<Row> = [], moves: List<MobMove> = [], problems: List<Problem> = [] }

type Unreadable { message: Text }

type Reader {
  source: Source,
  year: Int,
  known: Known,
  line: Int = 0,
  columns: List<Column>? = none,
  heading: Heading? = none,
  untagged_so_far: animal_ids.Lookalikes = Map(),
  has_doubted_year: Bool = false,
  sheet: Sheet = Sheet {},
}

// `year` is when the list was made, which its ages count back from.
pub fn read(text: Str, source: Source, year: Int, known: Known, edit names: PaddockNames) -> Sheet {
  var reader = Reader { source, year, known }
  for index, line in text
      .replace("\u{feff}", "")
      .replace("\r\n", "\n")
      .replace("\r", "\n")
      .lines() {
    reader.line = index + 1
    reader.read_line(line, edit names) catch Unreadable(e) {
      reader.report("{e.message} It was left out.")
    }
  }

  if source == :last_muster { reader.spell_other_paddocks(edit names) }
  if source == :this_muster { reader.check_moves_from_yards(names) }
  reader.sheet
}

fn Reader.report(edit self, message: Str) { @sheet.problems.push(Problem { line: @line, message }) }

const about_no_paddock = "This has no paddock. Put a line such as “Bore:” above it."

fn Reader.add(
  edit self,
  take typed: Entry,
  edit names: PaddockNames,
  from: Str = "",
  day: Int? = none,
) {
  var entry = typed
  is_untagged = entry.tag.is_empty() or cells.means_no_tag(entry.tag)
  if is_untagged and not @source.allows_untagged {
    fail Unreadable { message: "Without a tag, there's no telling which animal this is." }
  }

  if is_untagged and not cells.says_no_tag(entry.tag) and entry.traits == Traits {} {
    fail Unreadable { message: "This may not be an animal. If it is one, write “no tag”." }
  }

  if not is_untagged and not cells.is_tag(entry.tag) {
    hint = if @source.needs_paddock { " If it's a paddock, end the line with a colon." } else { "" }
    fail Unreadable { message: "“{entry.tag}” isn't a tag.{hint}" }
  }

  // In the herd list, the tag will start its line.
  refuse_count(entry.tag)
  entry.paddock = if not @source.needs_paddock {
    ""
  } else if entry.paddock.is_empty() {
    @heading?.paddock else fail Unreadable { message: about_no_paddock }
  } else {
    paddock_named(entry.paddock, edit names)
  }

  if @source == :this_muster and entry.was_seen() and cells.casts_doubt_on_sighting(entry.paddock) {
    @report(
      "This counts as seen, in a paddock called {entry.paddock}. If it wasn't seen, take it out."
    )
  }

  // Below "To Creek:", the Bore in "101, Bore" could as well be where it came from.
  if @heading is some(heading)
      and heading.is_move
      and heading.paddock != entry.paddock
      and not @has_column(:destination) {
    @report(
      "This is taken as a move to {entry.paddock}, though its heading says {heading.paddock}."
    )
  }

  entry.tag = if is_untagged { "" } else { entry.tag.upper_ascii() }
  id = if is_untagged {
    animal_ids.of_untagged(entry, @source, edit @untagged_so_far)
  } else {
    animal_ids.of_tag(entry.tag)
  }

  @sheet.rows.push(Row {
    line: @line,
    id,
    from: @start_of_move(from, entry.paddock, names),
    day,
    has_date_column: @has_column(:date),
    entry,
  })
}
