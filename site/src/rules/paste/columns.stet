// Reads a header row, and the rows below it.
part of paste

type Column =
  | tag
  | paddock
  | from
  | destination
  | date
  | purchase_date
  | head
  | sex
  | born
  | year
  | age
  | markings
  | status
  | seen
  | note
  | times_missed
  // Neither of these is read. But in the transfers, an unknown column may say where an animal went.
  | ignored
  | unknown

// These columns belong to some lists only. In the sales, for one, a Destination may be a saleyard.
table column_in(source: Source, name: Str) -> Column {
  :last_muster or :this_muster | "seen" or "present"            => :seen
  :last_muster                 | "note" or "notes"              => :note
  :last_muster                 | "times missed"                 => :times_missed
  :purchases                   | "date"                         => :purchase_date
  :transfers or :mob_moves     | "date"                         => :date
  :transfers or :mob_moves     | "from" or "from paddock"       => :from
  :transfers or :mob_moves     | "destination" or "new paddock" => :destination
  :mob_moves                   | "head"                         => :head
  _                            | _                              => column_named(name)
}

// These are the same in every list.
table column_named(name: Str) -> Column {
  "tag" or "tags" or "tag no" or "tag number" or "ear tag" or "vid" => :tag
  "id" or "eid" or "nlis" or "rfid"            => :tag
  "paddock" or "pdk" or "location"             => :paddock
  "to" or "to paddock" or "moved to" or "into" => :destination
  "sex" or "class" or "gender"                 => :sex
  "born" or "birth year" or "drop" or "dob" or "yob" => :born
  "year"                                       => :year
  "age"                                        => :age
  "markings" or "marks" or "colour" or "color" or "description" or "earmark" => :markings
  "status"                                     => :status
  "times missed"                               => :ignored
  else                                         => :unknown
}

// It's none unless the line is a header row.
fn Reader.columns_headed_by(self, line: Line, names: PaddockNames) -> List<Column>? {
  if cells.is_tag(line.filled[0]) { return none }
  columns = @columns_named_by(line.values)
  if columns.has(:tag) and not @is_an_animal(line.values, columns, names) { columns } else { none }
}

fn Reader.columns_named_by(self, headers: [Text]) -> List<Column> {
  names = headers.map(header => header.lower_ascii().replace(".", ""))

  // Beside the ear tag's own column, an ID may be just the row's number.
  ignores_id = names.has("id") and names.any(is_the_ear_tag)
  names.map(name => if ignores_id and name == "id" {
    Column.unknown
  } else {
    column_in(@source, name)
  })
}

fn is_the_ear_tag(name: Text) -> Bool {
  column_named(name) == :tag and name is not ("id" | "eid" | "nlis" | "rfid")
}

// A marking such as "NLIS" is a name for the Tag column too. `as_header` has the columns that the
// line would name, if it were a header row.
fn Reader.is_an_animal(self, values: [Text], as_header: [Column], names: PaddockNames) -> Bool {
  first = values.first() else return false
  columns = @columns else return cells.means_no_tag(first)
    and as_header.all(
      it => it is :tag | :markings | :date | :purchase_date | :seen | :note | :times_missed
        | :ignored | :unknown
    )

  for index, value in values {
    fits = match columns.get(index) else :unknown {
      :tag => cells.is_tag(value) or cells.means_no_tag(value)
      :paddock => names.has(value)
      :sex => cells.sex_of(value) is not none
      else => false
    }

    if fits { return true }
  }

  false
}

fn Reader.has_column(self, column: Column) -> Bool { @columns?.has(column) else false }

fn Reader.read_below_header(
  edit self,
  values: [Text],
  columns: [Column],
  edit names: PaddockNames,
) {
  from: Text = @from_cell(values, columns)
  day = cells.day_of(cell_under(:date, values, columns))
  @add(@entry_by_header(values, columns, names), edit names, from: from, day: day)
}

fn Reader.entry_by_header(
  edit self,
  values: [Text],
  columns: [Column],
  names: PaddockNames,
) -> Entry {
  var entry = Entry { tag: "", paddock: "" }, markings = List<Text>(), unknown = List<Text>()
  var tags = List<Text>(), destination = "", status = "", seen = ""
  for index, value in values {
    if value.is_empty() { continue }

    match column_at(index, columns) {
      :tag => tags.push(value)
      :paddock => entry.paddock = value
      :destination => destination = value
      :sex => entry.traits.sex = cells.sex_of(value) else @doubt(value, "a sex")
      :year if cells.is_year(value, @year) => @doubt_year(value)
      :born | :year =>
        entry.traits.born = cells.birth_year_of(value, @year) else @doubt(value, "a birth year")
      :age => entry.traits.born = cells.born_of(value, @year) else @doubt(value, "an age")
      :purchase_date =>
        entry.bought_on = cells.day_of(value) else @doubt(value, "a date such as 5/3/2026")
      :markings => markings.push(value)
      :status => status = value
      :seen => if seen.is_empty() { seen = value }
      :note => entry.may_be_in.append(may_be_in.named_in(value))
      :times_missed => entry.times_missed =
        cells.times_missed_of(value) else @doubt(value, "a count from 0 to {most_times_missed}")
      :from | :date | :head | :ignored => {}
      :unknown => unknown.push(value)
    }
  }

  entry.tag = @tag_among(tags)
  entry.status = @read_status(status, seen)

  // A To column means something else in each of these.
  match @source {
    :transfers => entry.paddock = @end_of_move(entry.paddock, destination, unknown, names)
    :this_muster => @move_from_yards(edit entry, destination)
    else => if not destination.is_empty() { entry.paddock = destination }
  }

  entry.traits.markings = markings.join(", ")
  entry
}

// An unquoted comma in the markings makes extra cells. Unless that's the last column, it shifts the
// others, and an extra cell could as well be another tag.
fn column_at(index: Int, columns: [Column]) -> Column {
  if columns.get(index) is some(column) { return column }
  if columns.last() == some(:markings) { return :markings }
  fail Unreadable {
    message: "This has more cells than the header row. Put quotes round a cell that has a comma.",
  }
}

fn cell_under(column: Column, values: [Text], columns: [Column]) -> Str {
  values.get(columns.find(column) else return "") else ""
}

// An animal keeps one tag, so it has to be the one that the earlier lists have.
fn Reader.tag_among(edit self, tags: [Text]) -> Text {
  if tags.size < 2 { return tags.first() else "" }
  tag = tags.first_where(it => @known.animal_tagged(it) is not none) else return tags[0]
  animal = @known.animal_tagged(tag)
  if tags.first_where(it => @known.animal_tagged(it) is some(id) and id != animal) is some(other) {
    @report("{tag} and {other} are different animals in the earlier lists. This is taken as {tag}.")
  }

  tag
}

// If the column is the muster's year, every line has it, so one report will do.
fn Reader.doubt_year(edit self, value: Str) {
  if @has_doubted_year { return }
  @has_doubted_year = true
  @report(
    "“{value}” under Year is this list's own year, so it isn't read as a birth year on any line. If it is one, head the column “Born”."
  )
}

fn Reader.doubt<T>(edit self, value: Str, wanted: Str) -> T? {
  if @source.has_traits {
    @report("“{value}” isn't {wanted}. The animal is counted without it.")
  }

  none
}
