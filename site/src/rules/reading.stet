// How a station's pasted lists become records.
part of station

pub data Reading { records: Records, paddocks: List<Text>, sheets: Map<Source, Sheet> }

// The mob moves, in the order that they were made.
pub fn moves_on(sheets: Map<Source, Sheet>) -> List<MobMove> {
  proved require sheets.has(:mob_moves)
  claim mob_moves.is_by_date(result) and is_permutation(result, sheets[:mob_moves].moves)

  mob_moves.in_order(sheets[:mob_moves].moves)
}

pub fn Station.read(self) -> Reading {
  claim every source: Source { result.sheets.has(source) }

  // Every row that was read reaches the records, and nothing else does.
  claim every source in [Source.last_muster, :purchases, :this_muster, :sales, :deaths] {
    has_just(result.records, source, rows_in(result.sheets, source))
  }

  claim every id: Text { has_just_its_moves(id, result, @late_transfers.get(id)) }

  // Every paddock that a list names has its own books.
  claim every source, sheet in result.sheets {
    if source.needs_paddock {
      every row in sheet.rows { result.paddocks.has(row.entry.paddock) }
    }
  }

  // Only cattle that were seen are sightings.
  claim every _, entry in result.records.sightings { entry.was_seen() }

  // A tick decides whether its paddock was mustered. Without one, the cattle seen in it do.
  claim every paddock: Text {
    result.records.mustered.has(paddock)
      == (result.paddocks.has(paddock)
        and (@tick_for(paddock)
          else has_seen_cattle(rows_in(result.sheets, :this_muster), paddock)))
  }

  // The map's spelling of a name comes first, so that a list can't leave a paddock off the map.
  var names = PaddockNames(), paddocks = Set.of(@layout.paddocks())
  for name in paddocks { _ = names.spell(name) }

  var records = Records { year: @year }
  sheets = @enter_lists(edit records, edit names)
  add_paddocks(edit paddocks, sheets)
  spec listed = paddocks
  spec written = records
  for id, typed in @late_transfers {
    invariant identical(records, Records { ..written, transfers: records.transfers })
    invariant every name in listed { paddocks.has(name) }
    invariant every other: Text {
      ends_with_late_move(
        records.transfers.get(other) else [],
        written.transfers.get(other) else [],
        if _rest.has(other) { none } else { @late_transfers.get(other) },
        paddocks,
        listed,
      )
    }

    paddock = if paddocks.has(typed) { typed } else { names.spell(typed) }
    paddocks.add(paddock)
    records.transfers.get_or_insert(id, []).push(Transfer { to: paddock, is_late: true })
  }

  sorted = in_order(paddocks)
  records.mustered = @mustered_among(sorted, sheets[:this_muster].rows)
  Reading { records, paddocks: sorted, sheets }
}

// The records mention both ends of every transfer that was read, and of every one owned up to.
pub proof fn transfers_are_on_record(saved: Station) {
  spec reading = saved.read()
  claim every row in rows_in(reading.sheets, :transfers) {
    strays.is_on_record(reading.records, row.id, row.entry.paddock)
      and if row.from is some(from) { strays.is_on_record(reading.records, row.id, from) }
  }

  claim every id, found in reading.records.sightings {
    if saved.late_transfers.get(id) == some(found.paddock) {
      strays.is_on_record(reading.records, id, found.paddock)
    }
  }

  prove every row in rows_in(reading.sheets, :transfers) {
    reading.records.transfers.get(row.id) is some(moves)
      and moves.has(Transfer { from: row.from, to: row.entry.paddock, day: row.day })
  } by {
    prove moves_in(rows_in(reading.sheets, :transfers), row.id)
      .has(Transfer { from: row.from, to: row.entry.paddock, day: row.day })
  }

  prove every id, found in reading.records.sightings {
    has_seen_cattle(rows_in(reading.sheets, :this_muster), found.paddock)
      and has_just_its_moves(id, reading, saved.late_transfers.get(id))
  } by {
    prove has_just_for(id, reading.records, :this_muster, rows_in(reading.sheets, :this_muster))
  }
}

fn Station.enter_lists(
  self,
  edit records: Records,
  edit names: PaddockNames,
) -> Map<Source, Sheet> {
  proved require every source: Source { has_just(records, source, []) }
  claim every source: Source {
    result.has(source) and has_just(records, source, rows_in(result, source))
  }

  // Each list is read from its own text, and its sheet has the rows that were read.
  claim before paste.read(text, source, _, _, _) { text == @list(source) }
  claim every paste.read(_, source, _, _, _) returned sheet {
    sheet.rows == rows_in(result, source) and sheet.moves == result.get(source)?.moves
  }

  claim every source: Source { paste.read(source: source) called }

  var sheets = Map<Source, Sheet>()
  for at, source in reading_order {
    invariant every other: Source { sheets.has(other) == reading_order[..at].has(other) }

    // The records hold just the lists that have been read so far.
    invariant every other: Source { has_just(records, other, rows_in(sheets, other)) }
    invariant every paste.read(_, other, _, _, _) returned sheet {
      sheets.has(other)
        and sheet.rows == rows_in(sheets, other)
        and sheet.moves == sheets[other].moves
    }

    invariant every other, _ in sheets { paste.read(source: other) called }

    year = if source == :last_muster { @year - 1 } else { @year }
    so_far = Known { map: @layout, records, decisions: @decisions }
    earlier_names = copy names
    var sheet = paste.read(@list(source), source, year, so_far, edit names)
    sheet.problems.append(enter_all(edit records, source, sheet.rows))
    if source == :transfers {
      sheet.problems.append(transfers.to_unknown_paddocks(sheet.rows, earlier_names))
      sheet.problems.append(transfers.problems_in(sheet.rows, moves_on(sheets)))
    }

    sheet.problems.sort_by(problem => problem.line)
    sheets[source] = sheet
  }

  sheets
}

fn add_paddocks(edit paddocks: Set<Text>, sheets: Map<Source, Sheet>) {
  proved require sheets.has(:mob_moves)
  claim every source, sheet in sheets {
    if source.needs_paddock {
      every row in sheet.rows { paddocks.has(row.entry.paddock) }
    }
  }

  for source, sheet in sheets {
    if not source.needs_paddock { continue }
    for row in sheet.rows { paddocks.add(row.entry.paddock) }
  }

  // A muster may have named one of these with no cattle in it.
  for move in sheets[:mob_moves].moves { paddocks.add(move.to) }
}

fn in_order(paddocks: Set<Text>) -> List<Text> {
  claim every name: Text { result.has(name) == paddocks.has(name) }

  var sorted = List<Text>()
  for name in paddocks { sorted.push(name) }

  sorted.sorted_by(name => name.lower_ascii())
}

fn Station.mustered_among(self, paddocks: [Text], rows: [Row]) -> Set<Text> {
  claim every paddock: Text {
    result.has(paddock)
      == (paddocks.has(paddock) and (@tick_for(paddock) else has_seen_cattle(rows, paddock)))
  }

  var with_cattle = Set<Text>()
  for at, row in rows {
    invariant every paddock: Text {
      with_cattle.has(paddock) == has_seen_cattle(rows[..at], paddock)
    }

    if row.entry.was_seen() { with_cattle.add(row.entry.paddock) }
  }

  Set.of(paddocks.filter(paddock => @tick_for(paddock) else with_cattle.has(paddock)))
}

pub spec fn has_seen_cattle(rows: [Row], paddock: Str) -> Bool {
  any row in rows { row.entry.was_seen() and row.entry.paddock == paddock }
}

// The lists that bring animals in come first, so that the others can be checked against them. The
// mob moves come before the transfers, so that a paddock which only a transfer names is unknown.
const reading_order: List<Source> = [
  :last_muster, :purchases, :this_muster, :sales, :deaths, :mob_moves, :transfers,
]

pub spec fn rows_in(sheets: Map<Source, Sheet>, source: Source) -> [Row] {
  if sheets.get(source) is some(sheet) { sheet.rows } else { [] }
}

spec fn moves_in(rows: [Row], id: Str) -> [Transfer] {
  rows
    .filter(row => row.id == id)
    .map(row => Transfer { from: row.from, to: row.entry.paddock, day: row.day })
}

// A tag's transfers are its rows as they're listed, and then any that the manager has owned up to.
spec fn has_just_its_moves(id: Str, reading: Reading, late: Text?) -> Bool {
  moves = reading.records.transfers.get(id) else []
  written = moves_in(rows_in(reading.sheets, :transfers), id)
  typed = late else return moves == written
  last = moves.last() else return false
  moves == written + [last]
    and last == Transfer { to: last.to, is_late: true }
    and reading.paddocks.has(last.to)
    and (last.to == typed or not has_seen_cattle(rows_in(reading.sheets, :this_muster), typed))
}

spec fn ends_with_late_move(
  moves: [Transfer],
  written: [Transfer],
  late: Text?,
  paddocks: Set<Text>,
  listed: Set<Text>,
) -> Bool {
  typed = late else return moves == written
  last = moves.last() else return false
  moves == written + [last]
    and last == Transfer { to: last.to, is_late: true }
    and paddocks.has(last.to)
    and (last.to == typed or not listed.has(typed))
}

// What the records hold of one list, given its rows. An animal that's listed twice counts where it
// was first listed.
spec fn has_just(records: Records, source: Source, rows: [Row]) -> Bool {
  every id: Text { has_just_for(id, records, source, rows) }
}

spec fn has_just_for(id: Str, records: Records, source: Source, rows: [Row]) -> Bool {
  own = rows.filter(row => row.id == id)
  match source {
    :last_muster => records.opening.get(id) == own.first()?.entry
    :purchases => records.purchases.get(id)
      == if records.opening.has(id) { none } else { own.first()?.entry }
    :this_muster => records.sightings.get(id)
      == rows.filter(row => row.id == id and row.entry.was_seen()).first()?.entry
    :sales => records.sold.has(id) == not own.is_empty()
    :deaths => records.dead.has(id) == (not own.is_empty() and not records.sold.has(id))
    :transfers => (records.transfers.get(id) else []) == moves_in(rows, id)
    :mob_moves => true
  }
}

fn enter_all(edit records: Records, source: Source, rows: [Row]) -> List<Problem> {
  proved require has_just(records, source, [])
  claim has_just(records, source, rows)
  claim is_only_change(source, old records, records)

  var problems = List<Problem>()
  for at, row in rows {
    invariant has_just(records, source, rows[..at])
    invariant is_only_change(source, old records, records)

    if enter(edit records, source, row) is some(message) {
      problems.push(Problem { line: row.line, message })
    }
  }

  problems
}

spec fn is_only_change(source: Source, was: Records, now: Records) -> Bool {
  match source {
    :last_muster => identical(now, Records { ..was, opening: now.opening })
    :purchases => identical(now, Records { ..was, purchases: now.purchases })
    :this_muster => identical(now, Records { ..was, sightings: now.sightings })
    :sales => identical(now, Records { ..was, sold: now.sold })
    :deaths => identical(now, Records { ..was, dead: now.dead })
    :transfers => identical(now, Records { ..was, transfers: now.transfers })
    :mob_moves => identical(now, was)
  }
}

// Returns what's odd about the row, if anything.
fn enter(edit records: Records, source: Source, row: Row) -> Text? {
  (id, tag) = (row.id, row.entry.tag)
  match source {
    :last_muster => return enter_once(edit records.opening, row)
    :purchases => {
      if records.opening.has(id) {
        return "{tag} was here last season, so it isn't added again."
      }

      return enter_once(edit records.purchases, row)
    }
    :this_muster => {
      if not row.entry.was_seen() { return none }
      return enter_once(edit records.sightings, row)
    }
    :sales => {
      if records.sold.has(id) { return "{tag} is listed twice. It's counted once." }
      records.sold.add(id)
    }
    :deaths => {
      if records.sold.has(id) { return "{tag} is in the sales too. It's counted as sold." }
      if records.dead.has(id) { return "{tag} is listed twice. It's counted once." }
      records.dead.add(id)
    }
    :transfers => records.transfers.get_or_insert(id, [])
      .push(Transfer { from: row.from, to: row.entry.paddock, day: row.day })
    // Their sheet has no rows.
    :mob_moves => return none
  }

  is_known = records.opening.has(id) or records.purchases.has(id) or records.sightings.has(id)
  if is_known {
    none
  } else {
    "{tag} isn't in either muster or the purchases, so it changes nothing."
  }
}

fn enter_once(edit roll: Roll, row: Row) -> Text? {
  if roll.get(row.id) is some(first) {
    return "{row.entry.tag} is listed twice. It's counted once, in {first.paddock}."
  }

  roll[row.id] = row.entry
  none
}
