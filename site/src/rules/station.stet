// Everything that's saved about a station, and how its pasted lists become records.
import json { Json }
import ./cells { PaddockNames }
import ./layout { Layout }
import ./paste { Problem, Sheet, Source }
import ./records { Decisions, Records, Roll, Transfer, Year }

pub type Kilometres = Int where 1 <= it <= 1000, "Enter from 1 to 1000 km."

pub table FenceState | label: Str {
  unchecked          | "Not checked"
  sound              | "Sound"
  mended             | "Mended"
}

pub data Station {
  name: Text,
  // The year of this season's muster.
  year: Year,
  lists: Map<Source, Text> = Map(),
  layout: Layout = Layout {},
  width: Kilometres = 24,
  // Whether a paddock was mustered, where the manager has said so himself.
  mustered: Map<Text, Bool> = Map(),
  decisions: Decisions = Decisions {},
  // Transfers that nobody wrote down, from an animal's id to the paddock that it was taken to.
  late_transfers: Map<Text, Text> = Map(),
  fence_states: Map<layout.Sides, FenceState> = Map(),
  is_example: Bool = false,
}

pub Station is Json

pub fn Station.title(self) -> Str {
  if @name.is_blank() { "My station" } else { @name.trim() }
}

pub fn Station.length_of(self, fence: layout.Fence) -> F64 {
  F64(fence.edges.size) * F64(@width) / F64(layout.columns)
}

pub fn Station.state_of(self, fence: layout.Fence) -> FenceState {
  @fence_states.get(fence.sides) else :unchecked
}

pub fn Station.list(self, source: Source) -> Str { @lists.get(source) else "" }

pub data Reading { records: Records, paddocks: List<Text>, sheets: Map<Source, Sheet> }

pub fn Station.read(self) -> Reading {
  // Only cattle that were seen are sightings, and only they or a tick make a paddock mustered.
  claim every _, entry in result.records.sightings { entry.was_seen }
  claim if not @mustered.values().has(true) {
    every paddock in result.records.mustered {
      result.sheets.get(:this_muster) is some(sheet) and has_seen_cattle(sheet.rows, paddock)
    }
  }

  // The map's spelling of a name comes first, so that a list can't leave a paddock off the map.
  var names = PaddockNames(), paddocks = Set.of(@layout.paddocks())
  for name in paddocks { _ = names.spell(name) }

  var records = Records { year: @year }, sheets = Map<Source, Sheet>()
  for at, source in reading_order {
    invariant every _, entry in records.sightings { entry.was_seen }
    invariant every paddock in records.mustered {
      reading_order[..at].has(:this_muster)
        and sheets.get(:this_muster) is some(done)
        and has_seen_cattle(done.rows, paddock)
    }

    year = if source == :last_muster { @year - 1 } else { @year }
    var sheet = paste.read(@list(source), source, year, edit names)
    spec before = records.mustered
    for row in sheet.rows {
      invariant every _, entry in records.sightings { entry.was_seen }
      invariant every paddock in records.mustered {
        before.has(paddock) or (source == :this_muster and has_seen_cattle(sheet.rows, paddock))
      }

      if source.needs_paddock { paddocks.add(row.entry.paddock) }
      if enter(edit records, source, row) is some(message) {
        sheet.problems.push(Problem { line: row.line, message })
      }
    }

    sheet.problems.sort_by(problem => problem.line)
    sheets[source] = sheet
  }

  for id, typed in @late_transfers {
    paddock = names.spell(typed)
    paddocks.add(paddock)
    records.transfers.get_or_insert(id, []).push(Transfer { to: paddock })
  }

  for typed, is_mustered in @mustered {
    paddock = names.spell(typed)
    if is_mustered { records.mustered.add(paddock) } else { records.mustered.swap_remove(paddock) }
  }

  var sorted = List<Text>()
  for name in paddocks { sorted.push(name) }
  Reading { records, paddocks: sorted.sorted_by(name => name.lower_ascii()), sheets }
}

spec fn has_seen_cattle(rows: [paste.Row], paddock: Str) -> Bool {
  any row in rows { row.entry.was_seen and row.entry.paddock == paddock }
}

// The lists that bring animals in come first, so that the others can be checked against them.
const reading_order: List<Source> = [
  :last_muster, :purchases, :this_muster, :sales, :deaths, :transfers,
]

// Returns what's odd about the row, if anything.
fn enter(edit records: Records, source: Source, row: paste.Row) -> Text? {
  (id, tag) = (row.id, row.entry.tag)
  match source {
    :last_muster => return enter_once(edit records.opening, row)
    :purchases => {
      if records.opening.has(id) {
        return "{tag} was here last season, so it isn't added again."
      }

      return enter_once(edit records.purchases, row)
    }
    :this_muster => {
      if not row.entry.was_seen { return none }
      records.mustered.add(row.entry.paddock)
      return enter_once(edit records.sightings, row)
    }
    :sales => {
      if records.sold.has(id) { return "{tag} is listed twice. It's counted once." }
      records.sold.add(id)
    }
    :deaths => {
      if records.sold.has(id) { return "{tag} is in the sales too. It's counted as sold." }
      if records.dead.has(id) { return "{tag} is listed twice. It's counted once." }
      records.dead.add(id)
    }
    :transfers => records.transfers.get_or_insert(id, [])
      .push(Transfer { from: row.from, to: row.entry.paddock })
  }

  is_known = records.opening.has(id) or records.purchases.has(id) or records.sightings.has(id)
  if is_known {
    none
  } else {
    "{tag} isn't in either muster or the purchases, so it changes nothing."
  }
}

fn enter_once(edit roll: Roll, row: paste.Row) -> Text? {
  if roll.get(row.id) is some(first) {
    return "{row.entry.tag} is listed twice. It's counted once, in {first.paddock}."
  }

  roll[row.id] = row.entry
  none
}
