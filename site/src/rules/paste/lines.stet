// Tells what a line is, and passes it to the part that reads that kind.
part of paste

fn Reader.read_line(edit self, line: Str, edit names: PaddockNames) {
  refuse_total(line)
  split_line = split(line)
  if @source == :mob_moves { return @read_mob_row(split_line, names) }
  labelled = paddock_labelled(split_line)
  values = if labelled is some(name) { ["{name}:"] } else { split_line }
  filled = values.filter(value => not value.is_empty())
  first = filled.first() else return
  if labelled is none
      and cells.after_no_tag(first) is some(description)
      and (@columns is none or (filled.size == 1 and @is_in_a_headings_column(values))) {
    return @read_untagged(line, words_of(description), filled[1..], edit names)
  }

  columns = @columns_named_by(values)
  if columns.has(:tag) and not cells.is_tag(first) and not @is_an_animal(values, columns, names) {
    @columns = columns
    return
  }

  refuse_count(first.cut(':').0)
  if first.cut(':') is (name, some(rest)) and @is_heading(name, rest, values, names) {
    if not line.has('\t') { @refuse_figures(filled[1..]) }
    @read_heading(name, joined(words_of(rest), cells.is_electronic) + filled[1..], edit names)
  } else if filled.size == 1
      and (names.has(first) or @is_in_a_headings_column(values))
      and @is_bare_heading(first, names) {
    may_be_a_note = @source == :this_muster and not names.has(first)
    @start_heading(first, edit names)
    if may_be_a_note {
      @report(
        "“{first}” is taken as a new paddock. If it is one, put a colon after it. If it's a note, take it out."
      )
    }
  } else if @columns is some(named) {
    from: Text = @from_cell(values, named)
    day = cells.day_of(cell_under(:date, values, named))
    @add(@entry_by_header(values, named, names), edit names, from: from, day: day)
  } else {
    if values[0].is_empty() and not line.has('\t') { @refuse_figures(filled[..1]) }
    kept = if ends_in_a_count(values) { filled.size - 1 } else { filled.size }
    @read_without_header(line, filled[..kept], edit names)
  }
}

fn split(line: Str) -> List<Text> {
  separator: csv.Separator = if line.has('\t') { '\t' } else if line.has(',') { ',' } else { ';' }
  rows = csv.rows(csv.repair(line, separator), separator) catch _ {
    fail Unreadable { message: "This line has a quote mark that isn't closed." }
  }

  (rows.first() else []).map(cells.tidy)
}

fn words_of(text: Str) -> List<Text> { text.words().list().map(word => "{word}") }
