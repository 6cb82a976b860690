import ./fixtures { books, pasted, sheet_of, three_in_a_row }
import ./records { Decisions, Records, Roll }
import ./report { Report }

fn roll_of(text: Str) -> Roll { Map.of(sheet_of(text).rows, row => (row.id, row.entry)) }

// Lists each newcomer's candidates, with a ! if the first is likely.
fn suggested(last: Str, this: Str) -> List<Text> {
  records = Records { year: 2026, opening: roll_of(last), sightings: roll_of(this) }
  suggest(herd.reconcile(records, Decisions {}), three_in_a_row()).map(it => {
    ids = it.candidates.map(candidate => candidate.former.id).join(" ")
    "{it.newcomer.id}: {ids}{if it.is_likely { "!" } else { "" }}"
  })
}

test "distinctive markings make a likely match, in any order and a year out" {
  last = "1, Bore, heifer, 2023, red, broken left horn\n2, Bore, heifer, 2023, black"
  expect suggested(last, "9, Bore, cow, 2022, Left horn broken; red") == ["9: 1!"]
}

test "sex or age rules an animal out, whatever its markings" {
  last = "Bore:\n1, cow, 2020, roan, bob tail\n2, steer, 2020, roan, bob tail\n3, bull, 2017, roan, bob tail"
  expect suggested(last, "9, Bore, bull, 2020, roan, bob tail") == ["9: "]

  // All four share these markings, and the age is two years out, so this is no more than possible.
  expect suggested(last, "9, Bore, steer, 2015, roan, bob tail") == ["9: 3"]
}

test "lookalikes on either side are only possible" {
  looks = "Bore, cow, 2020, roan, bob tail"
  expect suggested("1, {looks}\n2, {looks}", "9, {looks}") == ["9: 1 2"]
  expect suggested("1, {looks}", "8, {looks}\n9, {looks}") == ["8: 1", "9: 1"]
}

test "without markings, the nearest of the same age is first but never likely" {
  last = "1, Ridge, cow, 2020\n2, Creek, cow, 2020\n3, Bore, cow, 2020"
  expect suggested(last, "9, Bore, cow, 2020") == ["9: 3 2"]
}

test "another coat, or the other ear, counts against a match" {
  expect suggested("1, Bore, cow, 2020, red", "9, Bore, cow, 2020, black") == ["9: "]
  expect suggested("1, Bore, cow, 2020, torn left ear", "9, Bore, cow, 2020, torn right ear")
    == ["9: 1"]
}

test "bare tags suggest nothing, and an animal that was seen is never offered" {
  expect suggested("Bore: 1", "Bore: 9") == ["9: "]
  looks = "Bore, cow, 2020, roan, bob tail"
  expect suggested("1, {looks}", "1, {looks}\n9, {looks}") == ["9: "]
}

test "past the limit on comparisons, newcomers wait, and no match is called likely" {
  looks = "Bore, cow, 2020, roan, bob tail"
  records = Records {
    year: 2026,
    opening: roll_of("1, {looks}"),
    sightings: roll_of("8, {looks}\n9, {looks}"),
  }

  found = suggest(herd.reconcile(records, Decisions {}), [], most_comparisons: 1)
  expect found.map(it => (it.candidates.size, it.is_compared, it.is_likely))
    == [(1, true, false), (0, false, false)]
}

test "a black cow isn't likely to be a red one, however much else they share" {
  rest = "white face, torn left ear"
  expect suggested("1, Bore, cow, 2020, red, {rest}", "9, Bore, cow, 2020, black, {rest}")
    == ["9: 1"]
}

test "only markings that agree make a likely match" {
  (before, now, wanted) = each(
    ("notch left ear", "notch right ear", "9: 1"),
    ("Gray", "dun", "9: 1"),
    ("Gray", "grey roan", "9: 1!"),
    ("notch left ear", "notch ear", "9: 1!"),
  )

  rest = "Bore, cow, 2020, bob tail, white star"
  expect suggested("1, {rest}, {before}", "9, {rest}, {now}") == [wanted]
}

fn with_markings(before: Str, now: Str) -> Report {
  pasted("Bore:\n101, cow, 2019, {before}\n102", "Bore:\n900, cow, 2019, {now}\n102")
}

test "no match is likely where each has a colour or a side that the other lacks" {
  (before, now) = each(
    ("white, horned, bob tail", "black, horned, bob tail"),
    ("brindled, horned, bob tail", "black, horned, bob tail"),
    ("red, black nose, horned", "grey, black nose, horned"),
    ("red, left ear notch, right horn broken", "red, right ear notch, left horn broken"),
  )

  report = with_markings(before, now)
  expect report.suggestions.map(it => it.is_likely) == [false]
  expect report.absences.map(it => it.reason) == [:missed] and report.problem_count() == 0
}

test "a match is likely though one description says more, or says the same another way" {
  (before, now) = each(
    ("red, white face, horned, bob tail", "red, horned, bob tail"),
    ("red, left ear notch, right horn broken", "red, left ear notch, right horn broken"),
    ("red, left ear notch, right horn broken", "Right horn broken, notched left ear, red"),
    ("brindled, horned, bob tail", "brindle, horned, bob tail"),
  )

  report = with_markings(before, now)
  expect report.suggestions.map(it => it.is_likely) == [true]
  expect report.absences.map(it => it.reason) == [:lost_tag] and report.problem_count() == 0
}

// A marking, with the colour and the side that a stockman would say that it names.
table Mark   | text: Str           | colour: Str | side: Str {
  white      | "white"             | "white"     | ""
  white_face | "White-faced"       | "white"     | ""
  black      | "black"             | "black"     | ""
  black_nose | "(black nose)"      | "black"     | ""
  red        | "red."              | "red"       | ""
  gray       | "gray"              | "grey"      | ""
  grey       | "grey"              | "grey"      | ""
  brindle    | "brindle"           | "brindle"   | ""
  brindled   | "Brindled"          | "brindle"   | ""
  yellow     | "yellow"            | "yellow"    | ""
  left_ear   | "left ear notch"    | ""          | "left ear"
  left_ears  | "torn LEFT-ear"     | ""          | "left ear"
  right_ear  | "right ear notch"   | ""          | "right ear"
  left_horn  | "left horn broken"  | ""          | "left horn"
  right_horn | "right horn broken" | ""          | "right horn"
  lame       | "lame"              | ""          | ""
}

fn has_more(one: [Mark], other: [Mark], named: fn(Mark) -> Text) -> Bool {
  one.any(mark => not named(mark).is_empty() and other.all(it => named(it) != named(mark)))
}

fn expect_likely_unless_they_differ(before: [Mark], now: [Mark], separator: Str) {
  // These are enough to outweigh any difference.
  shared = "horned, bob tail, scar, rump, star, socks, blind, quiet, tall, lean, wart"
  (was, is_now) = (before.map(it => "{it.text}"), now.map(it => "{it.text}"))
  report = with_markings("{shared}, {was.join(separator)}", "{is_now.join(separator)}, {shared}")
  colours_differ = has_more(before, now, it => it.colour) and has_more(now, before, it => it.colour)
  sides_differ = has_more(before, now, it => it.side) and has_more(now, before, it => it.side)
  expect (was, is_now, report.suggestions.map(it => it.is_likely))
    == (was, is_now, [not colours_differ and not sides_differ])
}

test "a close match is likely just if they don't each name a colour or a side of their own" (
  before: List<Mark>,
  now: List<Mark>,
) {
  expect_likely_unless_they_differ(before, now, each(", ", " ", "/", " and "))
}

test "of every two markings beside a shared one, just those that clash make a match unlikely" {
  for both in Mark.all {
    for one in Mark.all {
      for other in Mark.all {
        expect_likely_unless_they_differ([both, one], [other, both], ", ")
      }
    }
  }
}

test "a side goes with its next word, though the line had no commas" {
  report = pasted(
    "Bore:\n101 cow 2019 red left ear notch right horn broken",
    "Bore:\n900 cow 2019 red right ear notch left horn broken",
  )

  expect report.suggestions.map(it => (it.candidates.size, it.is_likely)) == [(1, false)]
}

type Offer = no_offer | possible | likely

test "the score and the check on a likely match each read the colours in their own way" {
  (before, now, wanted) = each(
    ("white", "black", Offer.possible),
    ("red-brown", "black", Offer.possible),
    ("red", "black", Offer.no_offer),
    ("red/brown", "black", Offer.no_offer),
    ("red-brown, horned, bob tail", "black, horned, bob tail", Offer.possible),
    ("red-brown, horned, bob tail", "brown, horned, bob tail", Offer.likely),
  )

  report = with_markings(before, now)
  expect books(report) == "2 + 1 - 0 = 2 + 1" and report.problem_count() == 0
  expect report.suggestions.map(it => (it.candidates.map(one => one.former.id), it.is_likely))
    == [(if wanted == :no_offer { [] } else { ["101"] }, wanted == :likely)]
}
