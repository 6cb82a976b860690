// Tells what kind a line is, and passes it to the part that reads that kind.
part of paste

// A line that isn't blank. `values` has every cell.
type Line { text: Str, values: List<Text>, filled: List<Text> }
  claim @filled == @values.filter(value => not value.is_empty()) and not @filled.is_empty()

// A line with tabs came from a spreadsheet, so its cells are columns and not a typed list.
fn Line.has_tabs(self) -> Bool { @text.has('\t') }

type Kind =
  | total
  | header_row(List<Column>)
  // "Bore:", which tags or a note may follow
  | heading(title: Text, after_colon: Text)
  // "Paddock: Bore"
  | labelled_heading(name: Text)
  // "Bore"
  | bare_heading(name: Text)
  // "no tag calf"
  | untagged(description: Text)
  // One animal, or a run of tags
  | cattle

fn Reader.read_line(edit self, text: Str, edit names: PaddockNames) {
  // This comes before the split, since it holds in every list and however the line is punctuated.
  refuse_total(text)
  values = split(text)
  if @source == :mob_moves { return @read_mob_row(values, names) }

  filled = values.filter(value => not value.is_empty())
  if filled.is_empty() { return }
  line = Line { text, values, filled }
  match @kind_of(line, names) {
    :total => fail Unreadable { message: about_totals }
    :header_row(columns) => @columns = columns
    :heading(title, after_colon) => @read_heading(line, title, after_colon, edit names)
    :labelled_heading(name) => @start_heading(name, edit names)
    :bare_heading(name) => @read_bare_heading(name, edit names)
    :untagged(description) => @read_untagged(line, words_of(description), edit names)
    :cattle => if @columns is some(columns) {
      @read_below_header(line.values, columns, edit names)
    } else {
      @read_without_header(line, edit names)
    }
  }
}

// Many lines fit more than one kind, and the first that fits wins. Each comment says what a later
// test would take that line for.
fn Reader.kind_of(self, line: Line, names: PaddockNames) -> Kind {
  first = line.filled[0]

  // "Paddock: 3" would be a heading called Paddock, with animal 3 after it.
  if paddock_labelled(line.filled) is some(name) {
    return if names_a_count(name) { :total } else { :labelled_heading(name) }
  }

  // "no tag calf" and "Untagged: 3" would be headings, and "no tag cow, NLIS" a header row.
  if @untagged_description(line) is some(description) { return :untagged(description) }

  // "Head, Tag, Paddock" would be a total, and "Tag" a heading.
  if @columns_headed_by(line, names) is some(columns) { return :header_row(columns) }

  // "Count: 45" would be a heading, with animal 45 after it.
  (title, after_colon) = first.cut(':')
  if names_a_count(title) { return :total }

  // "Bore: 101" and "Bore" would be cattle whose tags can't be read.
  if after_colon is some(rest) and @is_heading(line, title, rest, names) {
    return :heading(title, rest)
  }

  if line.filled is [only] and @is_bare_heading(line, only, names) { return :bare_heading(only) }
  :cattle
}

fn split(line: Str) -> List<Text> {
  separator: csv.Separator = if line.has('\t') { '\t' } else if line.has(',') { ',' } else { ';' }
  rows = csv.rows(csv.repair(line, separator), separator) catch _ {
    fail Unreadable { message: "This line has a quote mark that isn't closed." }
  }

  (rows.first() else []).map(cells.tidy)
}

fn words_of(text: Str) -> List<Text> { text.words().list().map(word => "{word}") }
