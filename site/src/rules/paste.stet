// Reads a pasted list. Each line is a header row, a paddock's heading, a run of tags or one animal.
// A line that can't be read for certain is reported, and never guessed at.
import csv
import unicode
import ./animal_ids
import ./cells { PaddockNames }
import ./known { Known }
import ./may_be_in
import ./records { Entry, Head, MobMove, Status, Traits, most_times_missed }

part mob_rows

pub table Source | title: Str             | needs_paddock: Bool | allows_untagged: Bool {
  last_muster    | "Last season's muster" | true                | true
  this_muster    | "This season's muster" | true                | true
  sales          | "Sales"                | false               | false
  deaths         | "Known deaths"         | false               | false
  transfers      | "Transfers"            | true                | false
  purchases      | "Purchases"            | true                | false
  mob_moves      | "Mob moves"            | false               | false
}

// Only a transfer has a `from` or a date.
pub data Row {
  line: Int,
  id: Text,
  entry: Entry,
  from: Text? = none,
  day: Int? = none,
  has_date_column: Bool = false,
}

pub data Problem { line: Int, message: Text }

// The mob moves have no tags, so their sheet has `moves` in place of rows.
pub data Sheet { rows: List<Row> = [], moves: List<MobMove> = [], problems: List<Problem> = [] }

type Unreadable { message: Text }

type Column =
  | tag
  | paddock
  | from
  | destination
  | date
  | purchase_date
  | head
  | sex
  | born
  | year
  | age
  | markings
  | status
  | seen
  | note
  | times_missed
  | other

table column_named(name: Str) -> Column {
  "tag" or "tags" or "tag no" or "tag number" or "ear tag" or "vid" => :tag
  "id" or "eid" or "nlis" or "rfid"            => :tag
  "paddock" or "pdk" or "location"             => :paddock
  "to" or "to paddock" or "moved to" or "into" => :destination
  "sex" or "class" or "gender"                 => :sex
  "born" or "birth year" or "drop" or "dob" or "yob" => :born
  "year"                                       => :year
  "age"                                        => :age
  "markings" or "marks" or "colour" or "color" or "description" or "earmark" => :markings
  "status"                                     => :status
  "seen" or "present"                          => :seen
  "times missed"                               => :times_missed
  else                                         => :other
}

// In another list, a destination may be a saleyard. A paddock under Seen could be where one went.
table transfer_column_named(name: Str) -> Column {
  "destination" or "new paddock" => :destination
  "from" or "from paddock"       => :from
  "date"                         => :date
  "seen" or "present"            => :other
  else                           => column_named(name)
}

// A heading in the transfers `is_move` if it's written as one, such as "To Creek".
type Heading { paddock: Text, from: Text = "", is_move: Bool = false }

type Reader {
  source: Source,
  year: Int,
  known: Known,
  line: Int = 0,
  columns: List<Column>? = none,
  heading: Heading? = none,
  untagged_so_far: animal_ids.Lookalikes = Map(),
  has_doubted_year: Bool = false,
  sheet: Sheet = Sheet {},
}

// `year` is when the list was made, which its ages count back from.
pub fn read(text: Str, source: Source, year: Int, known: Known, edit names: PaddockNames) -> Sheet {
  var reader = Reader { source, year, known }
  for index, line in text
      .replace("\u{feff}", "")
      .replace("\r\n", "\n")
      .replace("\r", "\n")
      .lines() {
    reader.line = index + 1
    reader.read_line(line, edit names) catch Unreadable(e) {
      reader.report("{e.message} It was left out.")
    }
  }

  if source == :last_muster { reader.spell_other_paddocks(edit names) }
  if source == :this_muster { reader.check_moves_from_yards(names) }
  reader.sheet
}

// An unseen animal's note may be all that's left of a paddock that isn't on the map. For one that
// was seen, an unknown name is likelier to be "May be in calf".
fn Reader.spell_other_paddocks(edit self, edit names: PaddockNames) {
  for edit row in @sheet.rows {
    for typed in replace(edit row.entry.may_be_in, []) {
      // A full stop may be part of the name, or may have been added after it.
      if (names.find(typed) else names.find(typed.cut('.').0)) is some(paddock) {
        row.entry.may_be_in.push(paddock)
      } else if not row.entry.was_seen() and names.count() < most_paddocks {
        row.entry.may_be_in.push(names.spell(typed))
      }
    }
  }
}

// A destination may be a truck or a saleyard, or a paddock that's only further down the list.
fn Reader.check_moves_from_yards(edit self, names: PaddockNames) {
  var paddocks = @known.paddocks()
  for row in @sheet.rows { paddocks.add(row.entry.paddock) }
  for edit row in @sheet.rows {
    typed = row.entry.moved_to.take() else continue
    if not row.entry.was_seen() {
      @sheet.problems.push(Problem {
        line: row.line,
        message: "This one wasn't seen, so its move to {typed} is ignored.",
      })
    } else if names.find(typed) is some(to) and paddocks.has(to) {
      row.entry.moved_to = to
    } else {
      @sheet.problems.push(Problem {
        line: row.line,
        message: "“{typed}” isn't on the map and has no cattle in either muster, so this one stays in {row.entry.paddock}.",
      })
    }
  }
}

fn Reader.report(edit self, message: Str) { @sheet.problems.push(Problem { line: @line, message }) }

fn Reader.read_line(edit self, line: Str, edit names: PaddockNames) {
  refuse_total(line)
  split_line = split(line)
  if @source == :mob_moves { return @read_mob_row(split_line, names) }
  labelled = paddock_labelled(split_line)
  values = if labelled is some(name) { ["{name}:"] } else { split_line }
  filled = values.filter(value => not value.is_empty())
  first = filled.first() else return
  if labelled is none
      and cells.after_no_tag(first) is some(description)
      and (@columns is none or (filled.size == 1 and @is_in_a_headings_column(values))) {
    return @read_untagged(line, words_of(description), filled[1..], edit names)
  }

  columns = @columns_named_by(values)
  if columns.has(:tag) and not cells.is_tag(first) and not @is_an_animal(values, columns, names) {
    @columns = columns
    return
  }

  refuse_count(first.cut(':').0)
  if first.cut(':') is (name, some(rest)) and @is_heading(name, rest, values, names) {
    if not line.has('\t') { @refuse_figures(filled[1..]) }
    @read_heading(name, joined(words_of(rest), cells.is_electronic) + filled[1..], edit names)
  } else if filled.size == 1
      and (names.has(first) or @is_in_a_headings_column(values))
      and @is_bare_heading(first, names) {
    may_be_a_note = @source == :this_muster and not names.has(first)
    @start_heading(first, edit names)
    if may_be_a_note {
      @report(
        "“{first}” is taken as a new paddock. If it is one, put a colon after it. If it's a note, take it out."
      )
    }
  } else if @columns is some(named) {
    from: Text = @from_cell(values, named)
    day = cells.day_of(cell_under(:date, values, named))
    @add(@entry_by_header(values, named, names), edit names, from: from, day: day)
  } else {
    if values[0].is_empty() and not line.has('\t') { @refuse_figures(filled[..1]) }
    kept = if ends_in_a_count(values) { filled.size - 1 } else { filled.size }
    @read_without_header(line, filled[..kept], edit names)
  }
}

// A row of the downloaded herd list ends in its Times missed, which has the looks of an age.
fn ends_in_a_count(values: [Text]) -> Bool {
  [_, _, _, _, _, status, _, count, ..] = values else return false
  status is "Seen" | "Missing" | "Not mustered"
    and cells.times_missed_of(count) is not none
    and values[8..].all(value => value.is_empty())
}

fn Reader.columns_named_by(self, headers: [Text]) -> List<Column> {
  names = headers.map(header => header.lower_ascii().replace(".", ""))

  // Beside the ear tag's own column, an ID may be just the row's number.
  ignores_id = names.has("id") and names.any(is_the_ear_tag)
  names.map(name => if ignores_id and name == "id" {
    Column.other
  } else if @source == :transfers {
    transfer_column_named(name)
  } else if @source == :mob_moves {
    mob_column_named(name)
  } else if @source == :purchases and name == "date" {
    Column.purchase_date
  } else if @source == :last_muster and name is "note" | "notes" {
    Column.note
  } else {
    column_named(name)
  })
}

fn is_the_ear_tag(name: Text) -> Bool {
  column_named(name) == :tag and name is not ("id" | "eid" | "nlis" | "rfid")
}

// A marking such as "NLIS" is a name for the Tag column too. `as_header` has the columns that the
// line would name, if it were a header row.
fn Reader.is_an_animal(self, values: [Text], as_header: [Column], names: PaddockNames) -> Bool {
  first = values.first() else return false
  columns = @columns else return cells.means_no_tag(first)
    and as_header.all(
      it => it is :tag | :markings | :date | :purchase_date | :seen | :note | :times_missed | :other
    )

  for index, value in values {
    fits = match columns.get(index) else :other {
      :tag => cells.is_tag(value) or cells.means_no_tag(value)
      :paddock => names.has(value)
      :sex => cells.sex_of(value) is not none
      else => false
    }

    if fits { return true }
  }

  false
}

fn Reader.has_column(self, column: Column) -> Bool { @columns?.has(column) else false }

const about_totals = "A total isn't an animal or a paddock."

fn refuse_total(text: Str) {
  if first_word(text).lower_ascii() == "total" { fail Unreadable { message: about_totals } }
}

// `label` starts a line that isn't a header row, such as "Grand total: 45" or "Head, 45".
fn refuse_count(label: Str) {
  name = label.trim().lower_ascii()
  words = words_of(name.replace("-", " ")).map(first_word)
  if name is "head" | "count" | "tally" or words.any(it => it is "total" | "totals" | "subtotal") {
    fail Unreadable { message: about_totals }
  }
}

fn first_word(line: Str) -> Text {
  var word = ""
  for c in line.chars {
    if unicode.is_letter(c) or c.is_digit() {
      word.push_char(c)
    } else if not word.is_empty() {
      break
    }
  }

  word
}

fn split(line: Str) -> List<Text> {
  separator: csv.Separator = if line.has('\t') { '\t' } else if line.has(',') { ',' } else { ';' }
  rows = csv.rows(csv.repair(line, separator), separator) catch _ {
    fail Unreadable { message: "This line has a quote mark that isn't closed." }
  }

  (rows.first() else []).map(cells.tidy)
}

// The name in a line such as "Paddock: 3", which a spreadsheet may have in two cells.
fn paddock_labelled(values: [Text]) -> Text? {
  filled = values.filter(value => not value.is_empty())
  (label, some(rest)) = (try filled.first()).cut(':') else return none
  if label.trim().lower_ascii() is not ("paddock" | "pdk") { return none }
  [name] = ([cells.tidy(rest)] + filled[1..]).filter(cell => not cell.is_empty()) else return none

  // Taking "Bore 101 102" or "Bore: 101" for a name would lose its cattle.
  ends_in_tags = words_of(name) is [.., one, other] and cells.is_tag(one) and cells.is_tag(other)
  if ends_in_tags or name.has(':') { none } else { name }
}

// A heading ends in a colon, after which its tags or a note may follow. A colon after a tag doesn't
// make one.
fn Reader.is_heading(self, name: Str, rest: Str, values: [Text], names: PaddockNames) -> Bool {
  if name.is_blank() { return false }
  is_only_cell = values.count(value => not value.is_empty()) == 1
  if rest.is_blank() and is_only_cell { return true }
  has_tags = not rest.is_blank() and words_of(rest).all(cells.is_tag)
  if not has_tags and cells.is_tag(name) and not names.has(name) { return false }
  columns = @columns else return true

  // Below a header row only a note may follow, and a paddock's name may have a colon in it.
  if has_tags or rest.is_blank() or names.has("{name}:{rest}") { return false }
  if is_only_cell {
    @is_in_a_headings_column(values)
  } else {
    columns is [:tag, ..] and values is [first, ..] and not first.is_empty()
  }
}

// A cell that's alone in another column is a note, or the markings of an animal with no tag.
fn Reader.is_in_a_headings_column(self, values: [Text]) -> Bool {
  columns = @columns else return true
  at = values.find_where(value => not value.is_empty()) else return false
  at == 0 or columns.get(at) is some(:tag | :paddock | :destination)
}

// The colon can be left off a name that has letters, and couldn't be anything else.
fn Reader.is_bare_heading(self, cell: Str, names: PaddockNames) -> Bool {
  if not @source.needs_paddock or cells.has_digit(cell) or cells.means_no_tag(cell) { return false }
  if unicode.lower(cell) == unicode.upper(cell) { return false }
  if cells.is_class_of_cattle(cell) { return names.has(cell) }
  describes_an_animal = words_of(cell).any(word => word.size > 1 and cells.sex_of(word) is not none)
  not describes_an_animal or cell.lower_ascii().ends_with(" paddock")
}

// A name that's followed by anything but tags may be a note's, so it makes no new paddock.
fn Reader.read_heading(edit self, title: Str, tags: [Text], edit names: PaddockNames) {
  refuse_unless_tags(tags) catch Unreadable(e) {
    if not @source.needs_paddock { fail e }
    heading = @heading_titled(title, names) else fail e
    paddock = names.find(heading.paddock) else fail e
    @heading = Heading { ..heading, paddock }
    return @report("{e.message} This line starts {paddock}, but adds no cattle.")
  }

  @start_heading(title, edit names)
  @add_run(tags, edit names)
}

fn Reader.start_heading(edit self, title: Str, edit names: PaddockNames) {
  // A heading in the sales may be a buyer, who mustn't be taken for one of the paddocks.
  if not @source.needs_paddock { return }

  // If this one can't be read, the cattle below it mustn't go where the last heading said.
  @heading = none
  heading = @heading_titled(title, names)
    else fail Unreadable { message: "“{title}” isn't one move. Write it like “Bore to Creek:”." }
  @heading = Heading { ..heading, paddock: paddock_named(heading.paddock, edit names) }
}

// Its paddock is as it was typed. It's none for a heading in the transfers that isn't one move.
fn Reader.heading_titled(self, title: Str, names: PaddockNames) -> Heading? {
  if @source != :transfers or is_one_place(title, names) { return Heading { paddock: title } }
  words = words_of(title)
  start = if words[0].lower_ascii() == "from" { 1 } else { 0 }
  if names.has(words[start..].join(" ")) { return none }
  for at in start..words.size - 1 {
    if words[at].lower_ascii() != "to" { continue }
    (from, to) = (words[start..at].join(" "), words[at + 1..].join(" "))
    if is_one_place(from, names) and is_one_place(to, names) {
      return Heading { paddock: to, from, is_move: true }
    }
  }

  none
}

// This is more than the map has squares. Thousands would freeze the page, and only come of taking
// some other column for the paddock.
const most_paddocks = 500

fn paddock_named(typed: Str, edit names: PaddockNames) -> Text {
  if names.count() >= most_paddocks and not names.has(typed) {
    fail Unreadable {
      message: "“{typed}” would make more than {most_paddocks} paddocks. If it isn't one, add a header row.",
    }
  }

  names.spell(typed)
}

const signs_of_a_move: List<Text> = [" to ", " from ", " into ", " - ", ">", "→"]

// "Bore to Creek" is a move and not a place, unless there's a paddock of that name.
fn is_one_place(name: Str, names: PaddockNames) -> Bool {
  spaced = " {name.trim().lower_ascii()}"
  not signs_of_a_move.any(sign => spaced.contains(sign)) or names.has(name)
}

fn words_of(text: Str) -> List<Text> { text.words().list().map(word => "{word}") }

// Puts together each two words that are one tag.
fn joined(words: [Text], is_one_tag: fn(Str) -> Bool) -> List<Text> {
  var found = List<Text>()
  for word in words {
    if found.last() is some(last) and is_one_tag("{last} {word}") {
      found[found.size - 1].add(" {word}")
    } else {
      found.push(word)
    }
  }

  found
}

// A line is only split at one kind of separator, so a cell may still hold several tags.
fn pieces_of(cell: Str) -> List<Text> {
  joined(words_of(cell.replace(",", " ").replace(";", " ")), cells.is_tag)
}

fn Reader.read_without_header(edit self, line: Str, filled: [Text], edit names: PaddockNames) {
  if filled is [only] and @may_be_a_numbered_paddock(line, only, names) {
    fail Unreadable {
      message: "“{only}” could be a paddock or an animal. A paddock's name needs a colon, and an animal a comma.",
    }
  }

  if filled is [only] and not cells.is_tag(only) and not cells.means_no_tag(only) {
    return @read_words(only, edit names)
  }

  // "1042, 1200" could as well be a tag and a price, and would then sell the wrong animal.
  is_run = filled.size > 2
    and not line.has('\t')
    and (cells.is_series(filled)
      or filled.all(cell => @is_only_a_tag(cell) and cell.size == filled[0].size))

  if is_run {
    @refuse_figures(filled[1..])
    return @add_run(filled, edit names)
  }

  if filled is [first, second, ..]
      and (@may_be_another_tag(first, second, names) or @may_be_low_tags(filled)) {
    @refuse_figures(filled[1..])
    fail Unreadable {
      message: "This could be several tags or one animal. Put spaces between tags, or add a header row.",
    }
  }

  for cell in filled[1..] { @refuse_status(cell) }
  entry = @entry_by_looks(filled, names)
  may_be_a_run = @may_be_the_next_tag(entry, names)
  @add(entry, edit names)
  if may_be_a_run {
    @report(
      "This is taken as {entry.tag} in a new paddock, {entry.paddock}. If they're both tags, put a heading such as “Bore:” before them."
    )
  }
}

// With no heading, the Y102 in "Y101, Y102" is read as a paddock. One is often called 7, and an
// unknown one in the transfers is reported already.
fn Reader.may_be_the_next_tag(self, entry: Entry, names: PaddockNames) -> Bool {
  @source != :transfers
    and cells.are_alike(entry.tag, entry.paddock)
    and not is_short_name(entry.paddock)
    and not names.has(entry.paddock)
}

// With no Status column, "missing" could also be said of an ear or a tag.
fn Reader.refuse_status(self, text: Str) {
  if @source == :this_muster and cells.casts_doubt_on_sighting(text) {
    fail Unreadable {
      message: "“{text}” may mean that this one wasn't seen. Add a header row with a Status column.",
    }
  }
}

// "No 3" has the shape of a tag, and "12 Mile" that of a tag and a marking.
fn Reader.may_be_a_numbered_paddock(self, line: Str, cell: Str, names: PaddockNames) -> Bool {
  if @source is not (:last_muster | :this_muster | :purchases) { return false }
  if line.has(',') or line.has('\t') or line.has(':') { return false }
  if names.has(cell) and not cells.is_number(cell) { return true }
  words = words_of(cell)
  if words is [no, number] and no.lower_ascii() == "no" { return cells.is_number(number) }
  words.size > 1
    and cells.is_number(words[0])
    and words[1..].all(
      word => not cells.has_digit(word) and cells.sex_of(word) is none and not @is_an_age(word)
    )
}

// `later` has the cells that could be taken for tags, though they aren't first on the line.
fn Reader.refuse_figures(self, later: [Text]) {
  if @source is not (:sales | :deaths) { return }
  for cell in later {
    tag: Text = if cells.is_tag(cell) { cell } else { cell.cut(' ').0 }
    if cells.is_number(tag) {
      fail Unreadable {
        message: "“{tag}” could be a weight or a price. Add a header row, or if they're all tags, put only spaces between them.",
      }
    }
  }
}

// Reads a line that has only spaces between its parts.
fn Reader.read_words(edit self, line: Str, edit names: PaddockNames) {
  words = words_of(line)
  if cells.is_series(words) or words.all(word => @is_only_a_tag(word)) {
    return @add_run(joined(words, cells.is_electronic), edit names)
  }

  is_tag_and_age = words is [tag, age] and @is_age_after(tag, age)
  if words.all(word => cells.is_tag(word)) and not is_tag_and_age {
    fail Unreadable {
      message: "This could be several tags, or one animal and its age. If they're all tags, give each a line of its own.",
    }
  }

  lacks_paddock = @source.needs_paddock and @heading is none
  if lacks_paddock
      or cells.is_series(words[..min(2, words.size)])
      or words[1..].any(word => cells.has_digit(word) and not @is_an_age(word)) {
    fail Unreadable {
      message: "“{line}” needs commas between its parts, or a colon if it's a paddock.",
    }
  }

  // "2 head", "5 March" and "12 Mile" have the shape of a tag and a remark.
  if @source is :sales | :deaths and cells.is_number(words[0]) {
    fail Unreadable {
      message: "“{line}” could be a count, a date or a paddock. If {words[0]} is a tag, put a comma after it.",
    }
  }

  @refuse_final_status(words[1..])
  @add(@entry_by_looks([words[0]] + phrases_of(words[1..]), names), edit names)
}

// Reads a line such as "no tag steer 3y, black" as if it had all its commas. Only a paddock that's
// known can be told from the other `words`.
fn Reader.read_untagged(
  edit self,
  line: Str,
  words: [Text],
  later: [Text],
  edit names: PaddockNames,
) {
  paddock_ends = names.words_in_name_at_start(words)
  if @source.allows_untagged and @heading is none and paddock_ends == 0 and not words.is_empty() {
    fail Unreadable { message: about_no_paddock }
  }

  @refuse_final_status(words)
  var parts: List<Text> = ["no tag"]
  if paddock_ends > 0 { parts.push(words[..paddock_ends].join(" ")) }
  @read_without_header(line, parts + phrases_of(words[paddock_ends..]) + later, edit names)
}

// A status is one word or two.
fn Reader.refuse_final_status(self, words: [Text]) {
  for start in max(0, words.size - 2)..words.size { @refuse_status(words[start..].join(" ")) }
}

// "calf" goes with the word before it, as in "bull calf" or "in calf".
fn phrases_of(words: [Text]) -> List<Text> {
  var phrases = List<Text>()
  for word in words {
    if not phrases.is_empty() and cells.means_calf(word) {
      phrases[phrases.size - 1].add(" {word}")
    } else {
      phrases.push(word)
    }
  }

  phrases
}

fn Reader.may_be_another_tag(self, first: Str, cell: Str, names: PaddockNames) -> Bool {
  if not cells.has_digit(cell) or (@source.needs_paddock and names.has(cell)) { return false }
  if pieces_of(cell) is [one, other, ..] and cells.is_tag(one) and cells.is_tag(other) {
    return true
  }

  is_paddock = @source.needs_paddock and @heading is none
  cells.is_tag(cell) and not is_paddock and not @is_age_after(first, cell)
}

// The 8 in "7, 8" has the shape of an age, and so has the 2002 in "2001, 2002".
fn Reader.may_be_low_tags(self, filled: [Text]) -> Bool {
  [first, second, ..] = filled else return false
  if @heading is none or not @is_age_after(first, second) { return false }
  if not filled.all(cell => pieces_of(cell).all(piece => cells.is_tag(piece))) { return false }
  tag = first.to_int() else return filled.size > 2
  filled.size > 2
    or (second.to_int() is some(next) and next - cells.oldest_age <= tag <= next + cells.oldest_age)
}

// Whether the cell straight after a tag is that animal's age, and not another tag.
fn Reader.is_age_after(self, tag: Str, cell: Str) -> Bool {
  @is_an_age(cell)
    and not cells.is_series([tag, cell])
    and not (cells.is_tag(cell) and cells.is_serial(cell))
}

fn Reader.is_an_age(self, cell: Str) -> Bool {
  @source.needs_paddock and cells.born_of(cell, @year) is not none
}

// "5y" has the shape of a tag, but is an age.
fn Reader.is_only_a_tag(self, cell: Str) -> Bool {
  cells.is_tag(cell) and (cell.to_int() is not none or cells.born_of(cell, @year) is none)
}

fn refuse_unless_tags(tags: [Text]) {
  for tag in tags {
    if not cells.is_tag(tag) { fail Unreadable { message: "“{tag}” isn't a tag." } }
    refuse_count(tag)
  }
}

// A line is left out whole or not at all, so every tag is checked before any is added.
fn Reader.add_run(edit self, tags: [Text], edit names: PaddockNames) {
  refuse_unless_tags(tags)
  for tag in tags { @add(Entry { tag, paddock: "" }, edit names) }
}

fn Reader.entry_by_header(
  edit self,
  values: [Text],
  columns: [Column],
  names: PaddockNames,
) -> Entry {
  var entry = Entry { tag: "", paddock: "" }, markings = List<Text>(), others = List<Text>()
  var tags = List<Text>(), destination = "", status = "", seen = ""
  for index, value in values {
    if value.is_empty() { continue }

    match column_at(index, columns) {
      :tag => tags.push(value)
      :paddock => entry.paddock = value
      :destination => destination = value
      :sex => entry.traits.sex = cells.sex_of(value) else @doubt(value, "a sex")
      :year if cells.is_year(value, @year) => @doubt_year(value)
      :born | :year =>
        entry.traits.born = cells.birth_year_of(value, @year) else @doubt(value, "a birth year")
      :age => entry.traits.born = cells.born_of(value, @year) else @doubt(value, "an age")
      :purchase_date =>
        entry.bought_on = cells.day_of(value) else @doubt(value, "a date such as 5/3/2026")
      :markings => markings.push(value)
      :status => status = value
      :seen => if seen.is_empty() { seen = value }
      :note => entry.may_be_in.append(may_be_in.named_in(value))
      :times_missed if @source == :last_muster => entry.times_missed =
        cells.times_missed_of(value) else @doubt(value, "a count from 0 to {most_times_missed}")
      :from | :date | :head | :times_missed => {}
      :other => others.push(value)
    }
  }

  entry.tag = @tag_among(tags)
  entry.status = @read_status(status, seen)
  if columns.has(:destination) {
    (entry.paddock, entry.moved_to) = @paddocks_given(entry.paddock, destination)
  } else if @source == :transfers {
    to = names.find(
      if entry.paddock.is_empty() { @heading?.paddock else "" } else { entry.paddock }
    )
    if others.first_where(cell => names.has(cell) and names.find(cell) != to) is some(other) {
      fail Unreadable {
        message: "It isn't clear whether this one went to {other}. Head the columns “From” and “To”.",
      }
    }
  }

  entry.traits.markings = markings.join(", ")
  entry
}

// An animal keeps one tag, so it has to be the one that the earlier lists have.
fn Reader.tag_among(edit self, tags: [Text]) -> Text {
  if tags.size < 2 { return tags.first() else "" }
  tag = tags.first_where(it => @known.animal_tagged(it) is not none) else return tags[0]
  animal = @known.animal_tagged(tag)
  if tags.first_where(it => @known.animal_tagged(it) is some(id) and id != animal) is some(other) {
    @report("{tag} and {other} are different animals in the earlier lists. This is taken as {tag}.")
  }

  tag
}

// Chooses between a row's Paddock and To columns, either of which may be blank. This season's
// cattle count where they were found, so their move from the yards is given apart.
fn Reader.paddocks_given(self, paddock: Str, destination: Str) -> (Text, Text?) {
  if @source == :transfers { return (destination, none) }
  if destination.is_empty() { return (paddock, none) }
  if @source != :this_muster { return (destination, none) }
  found: Text = if paddock.is_empty() { @heading?.paddock else destination } else { paddock }
  if cells.is_same_paddock(found, destination) { (found, none) } else { (found, destination) }
}

// An unquoted comma in the markings makes extra cells. Unless that's the last column, it shifts the
// others, and an extra cell could as well be another tag.
fn column_at(index: Int, columns: [Column]) -> Column {
  if columns.get(index) is some(column) { return column }
  if columns.last() == some(:markings) { return :markings }
  fail Unreadable {
    message: "This has more cells than the header row. Put quotes round a cell that has a comma.",
  }
}

// With no From column, a Paddock column beside a To column says where the move began.
fn Reader.from_cell(self, values: [Text], columns: [Column]) -> Str {
  if @source != :transfers { return "" }
  column: Column = if columns.has(:destination) and not columns.has(:from) {
    :paddock
  } else {
    :from
  }

  cell_under(column, values, columns)
}

fn cell_under(column: Column, values: [Text], columns: [Column]) -> Str {
  values.get(columns.find(column) else return "") else ""
}

// A Seen column beats the Status, except that it can't say whether the paddock was mustered.
fn Reader.read_status(edit self, marked: Str, seen: Str) -> Status {
  var status = cells.status_of(marked)
  if @source is not (:last_muster | :this_muster) { return status }
  if @has_column(:seen) {
    match cells.yes_or_no(seen) {
      some(true) => status = :seen
      some(false) => if status == :seen { status = :missing }
      none => @report("“{seen}” isn't a yes or a no. This one counts as {seen_or_not(status)}.")
    }
  }

  if cells.means_gone(marked) {
    @report(
      "This one is marked “{marked}”, but counts as {seen_or_not(status)}. Only the sales and deaths remove an animal."
    )
  }

  status
}

fn seen_or_not(status: Status) -> Str {
  if status == :seen { "seen" } else { "unseen" }
}

// If the column is the muster's year, every line has it, so one report will do.
fn Reader.doubt_year(edit self, value: Str) {
  if @has_doubted_year { return }
  @has_doubted_year = true
  @report(
    "“{value}” under Year is this list's own year, so it isn't read as a birth year on any line. If it is one, head the column “Born”."
  )
}

fn Reader.doubt<T>(edit self, value: Str, wanted: Str) -> T? {
  if @source.needs_paddock {
    @report("“{value}” isn't {wanted}. The animal is counted without it.")
  }

  none
}

// With no header, the tag comes first and then any paddock. The rest are told by their looks.
fn Reader.entry_by_looks(self, values: [Text], names: PaddockNames) -> Entry {
  var entry = Entry { tag: values[0], paddock: "" }, markings = List<Text>()
  if not @source.needs_paddock { return entry }
  for index, value in values[1..] {
    sex = cells.sex_of(value)
    born = if cells.is_series(values[..index + 2]) { none } else { cells.born_of(value, @year) }
    if index == 0 and @is_its_paddock(value, sex is none and born is none, names) {
      entry.paddock = value
    } else if is_calf_at_foot(value, entry.traits) {
      markings.push(value)
    } else if (sex is none and born is none) or (@source == :transfers and names.has(value)) {
      markings.push(value)
    } else {
      if sex is not none { entry.traits.sex = sex }
      if entry.traits.born is none { entry.traits.born = born }
    }
  }

  if @source == :last_muster { entry.may_be_in = markings.flat_map(may_be_in.named_in) }
  if @source == :transfers and not markings.is_empty() {
    fail Unreadable {
      message: "It isn't clear where this one went. Add a header row such as “tag, from, to”.",
    }
  }

  entry.traits.markings = markings.join(", ")
  entry
}

// In "cow, calf" or "heifer, bull calf", the calf is another animal.
fn is_calf_at_foot(cell: Str, so_far: Traits) -> Bool {
  sex = so_far.sex else return false
  cells.means_calf(cell) and (sex == :cow or cells.sex_of(cell) is not none)
}

// Whether the cell after a tag is a paddock, which may be called Heifer, B or 7.
fn Reader.is_its_paddock(self, cell: Str, is_nothing_else: Bool, names: PaddockNames) -> Bool {
  if is_nothing_else { return @heading is none or names.has(cell) }
  is_short = is_short_name(cell)
  if @heading is none { return is_short or names.has(cell) }
  if names.has(cell) and (is_short or @source == :transfers) {
    fail Unreadable {
      message: "“{cell}” could be a paddock, or this one's sex or age. Add a header row.",
    }
  }

  false
}

fn is_short_name(cell: Str) -> Bool { cell.size == 1 or (cell.size == 2 and cells.is_number(cell)) }

const about_no_paddock = "This has no paddock. Put a line such as “Bore:” above it."

fn Reader.add(
  edit self,
  take typed: Entry,
  edit names: PaddockNames,
  from: Str = "",
  day: Int? = none,
) {
  var entry = typed
  is_untagged = entry.tag.is_empty() or cells.means_no_tag(entry.tag)
  if is_untagged and not @source.allows_untagged {
    fail Unreadable { message: "Without a tag, there's no telling which animal this is." }
  }

  if is_untagged and not cells.says_no_tag(entry.tag) and entry.traits == Traits {} {
    fail Unreadable { message: "This may not be an animal. If it is one, write “no tag”." }
  }

  if not is_untagged and not cells.is_tag(entry.tag) {
    hint = if @source.needs_paddock { " If it's a paddock, end the line with a colon." } else { "" }
    fail Unreadable { message: "“{entry.tag}” isn't a tag.{hint}" }
  }

  // In the herd list, the tag will start its line.
  refuse_count(entry.tag)
  entry.paddock = if not @source.needs_paddock {
    ""
  } else if entry.paddock.is_empty() {
    @heading?.paddock else fail Unreadable { message: about_no_paddock }
  } else {
    paddock_named(entry.paddock, edit names)
  }

  if @source == :this_muster and entry.was_seen() and cells.casts_doubt_on_sighting(entry.paddock) {
    @report(
      "This counts as seen, in a paddock called {entry.paddock}. If it wasn't seen, take it out."
    )
  }

  // Below "To Creek:", the Bore in "101, Bore" could as well be where it came from.
  if @heading is some(heading)
      and heading.is_move
      and heading.paddock != entry.paddock
      and not @has_column(:destination) {
    @report(
      "This is taken as a move to {entry.paddock}, though its heading says {heading.paddock}."
    )
  }

  entry.tag = if is_untagged { "" } else { entry.tag.upper_ascii() }
  id = if is_untagged {
    animal_ids.of_untagged(entry, @source, edit @untagged_so_far)
  } else {
    animal_ids.of_tag(entry.tag)
  }

  @sheet.rows.push(Row {
    line: @line,
    id,
    from: @start_of_move(from, entry.paddock, names),
    day,
    has_date_column: @has_column(:date),
    entry,
  })
}

// From makes no new paddock, so a name that isn't known yet stays as it was typed.
fn Reader.start_of_move(self, from: Str, to: Str, names: PaddockNames) -> Text? {
  if not from.is_empty() { return names.find(from) else from }
  heading = try @heading
  if heading.paddock != to or heading.from.is_empty() { return none }
  names.find(heading.from) else heading.from
}
