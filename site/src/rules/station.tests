import ./fixtures { moves_to }
import ./layout { Square }

fn station_with(lists: [(Source, Str)]) -> Station {
  Station { name: "Test", year: 2026, lists: Map.of(lists, ((source, text)) => (source, "{text}")) }
}

fn problems(station: Station, source: Source) -> List<Text> {
  station.read().sheets[source].problems.map(it => "{it.line}: {it.message}")
}

test "a paddock counts as mustered if cattle are listed in it, unless the manager says otherwise" {
  var station =
    station_with([(:last_muster, "Bore: 1\nRidge: 2"), (:this_muster, "Bore: 1\nRidge:")])
  expect station.read().records.mustered == Set.of(["Bore"])
  station.mustered["bore"] = false
  station.mustered["Ridge"] = true
  expect station.read().records.mustered == Set.of(["Ridge"])
}

test "the lists take the map's spelling of a paddock" {
  var station = station_with([(:last_muster, "BORE PADDOCK: 1\ncreek: 2"), (:transfers, "Dam: 1")])
  station.layout.paint(Square { column: 0, row: 0 }, Square { column: 1, row: 1 }, "Bore")
  expect station.read().paddocks == ["Bore", "creek", "Dam"]
}

test "an age counts back from its own list's year" {
  records =
    station_with([(:last_muster, "1, Bore, 5y"), (:this_muster, "1, Bore, 6y")]).read().records
  expect records.opening["1"].traits.born == 2020 and records.sightings["1"].traits.born == 2020
}

test "lists that contradict each other are reported" {
  station = station_with([
    (:last_muster, "Bore: 1 2\nCreek: 01"),
    (:purchases, "Bore: 2"),
    (:sales, "1\n7\n1"),
    (:deaths, "1"),
  ])

  expect problems(station, :last_muster) == ["2: 01 is listed twice. It's counted once, in Bore."]
  expect problems(station, :purchases) == ["1: 2 was here last season, so it isn't added again."]
  expect problems(station, :sales) == [
    "2: 7 isn't in either muster or the purchases, so it changes nothing.",
    "3: 1 is listed twice. It's counted once.",
  ]
  expect problems(station, :deaths) == ["1: 1 is in the sales too. It's counted as sold."]
}

test "a late transfer follows the written ones" {
  var station = station_with([(:last_muster, "Bore: 1"), (:transfers, "Creek: 1")])
  station.late_transfers["1"] = "Ridge"
  expect station.read().records.transfers["1"]
    == moves_to(["Creek"]) + [Transfer { to: "Ridge", is_late: true }]
}

test "a station reads back from its saved form" (
  decisions: Decisions,
  lists: Map<Source, Text>,
  fence_states: Map<layout.Sides, FenceState>,
) {
  station = Station { name: "Test", year: 2026, decisions, lists, fence_states }
  expect json.try_decode<Station>(json.encode(station)) == station
}

test "a tick replaces one under another spelling, and leaves the other paddocks alone" {
  var station = station_with([(:this_muster, "Bore: 1\nBore Two: 2\nCreek: 3")])
  station.set_mustered("Creek", false)
  station.set_mustered("BORE", true)
  station.set_mustered(" bore paddock", false)
  expect station.mustered.keys() == ["Creek", " bore paddock"]
  expect station.read().records.mustered == Set.of(["Bore Two"])
}

test "a paddock is the same with or without an apostrophe before it, or a second suffix" {
  var station =
    station_with([(:last_muster, "'Roo Flat: 1\n2, 'Roo Flat\nHorse Paddock paddock: 3\nHorse: 4")])
  station.layout.paint(Square { column: 0, row: 0 }, Square { column: 1, row: 1 }, "'Roo Flat")
  expect station.read().paddocks == ["'Roo Flat", "Horse"]
  expect station.read().records.opening.values().map(it => it.paddock)
    == ["'Roo Flat", "'Roo Flat", "Horse", "Horse"]
}
