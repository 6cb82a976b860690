// The rules that hold for every kind of line. Each part's own are beside it, in paste/.
import ./fixtures { Paddock, Tag, TagList, muster_of, outcomes, pasted, read_among, sheet_of }
import ./herd_list
import ./paste/samples { four_paddocks, refused_lines, starts, titles, totals }

const red_cow = Entry {
  tag: "1042",
  paddock: "Bore",
  traits: Traits { sex: :cow, born: 2019, markings: "red, torn ear" },
}

test "an animal is read the same with or without a header row, whatever separates its cells" {
  text = each(
    "1042, Bore, cow, 2019, red, torn ear",
    "Bore paddock:\n1042, 7y, Cow, red, torn ear",
    "Bore\r\n1042\tcow\t2019\tred, torn ear\r\n",
    "Sex\tAge\tTag No.\tWeight\tPaddock\tColour\tMarks\nC\t7\t1042\t450\tBore\tred\ttorn ear",
    "\u{feff}tag,paddock,sex,born,markings\n'1042,Bore,cow,19,\"red, torn ear\"",
    "tag;sex;born;markings\rBore:\r1042;cow;2019;red;torn ear",
  )
  sheet = sheet_of(text)
  expect sheet.rows.map(row => row.entry) == [red_cow]

  // With no colon, a new paddock could be a note.
  expect sheet.problems.map(it => it.line) == if text.starts_with("Bore\r") { [1] } else { [] }
}

test "lines that can't be read are reported by number" {
  expect refused_lines("1042\nBore:\n1043\nTotal 45 head\nRidge: not mustered") == [1, 4, 5]
  expect refused_lines("no tag\nsome steers", source: :deaths) == [1, 2]
}

type Piece = tag | name | colon | comma | tab | space | quote | newline | header | sex

test "no line with a tag in it is dropped without a word" (pieces: List<Piece>, source: Source) {
  text = pieces
    .map(piece => match piece {
      :tag => "1042"
      :name => "Bore"
      :colon => ":"
      :comma => ","
      :tab => "\t"
      :space => " "
      :quote => "\""
      :newline => "\n"
      :header => "\ntag,paddock\n"
      :sex => "cow"
    })
    .join("")

  sheet = sheet_of(text, source: source)
  for index, line in text.lines() {
    if not line.contains("1042") or line.has(':') { continue }
    expect sheet.rows.any(row => row.line == index + 1)
      or sheet.problems.any(it => it.line == index + 1)
  }
}

table Scrap | text: Str {
  known     | "Creek"
  unknown   | "Swamp"
  heading   | "Swamp: "
  moved     | "Bore to Swamp: "
  only_from | "From Bore:"
  colon     | ":"
  comma     | ","
  tab       | "\t"
  space     | " "
  tag       | " 101 "
  total     | " Total-1 "
  no_tag    | "no tag "
  remark    | " gate open "
  sex       | " cow "
  status    | " missing"
}

test "a line that's reported as left out makes no paddock, and no animal or move" (
  pieces: List<Scrap>,
  source: TagList,
) {
  for start in starts {
    for size in 1..=pieces.size {
      line = pieces[..size].map(it => "{it.text}").join("")
      (sheet, names) = read_among(four_paddocks, "{start}\n{line}\n900", source)
      if not sheet.problems.any(it => it.line == 3 and it.message.contains("left out")) { continue }
      (without, names_without) = read_among(four_paddocks, "{start}\n\n900", source)
      expect (line, names) == (line, names_without)

      // The cattle below a heading that isn't one move are left out as well.
      if sheet.problems.any(it => it.message.contains("isn't one move")) {
        expect sheet.rows.all(row => row.line < 3)
      } else {
        expect (line, sheet.rows) == (line, without.rows)
      }
    }
  }
}

// Each has # for its number.
const beasts: List<Text> = [
  "#", "Y #", "# cow red", "# red 3y", "# calf", "#, red", "#; red", "#\tred", "Y# red",
]

type Jotting = heading(u8, has_colon: Bool) | total(u8) | beast(u8)

test "a typed list has just the cattle that were written, each under its heading unless that's left out" (
  jottings: List<Jotting>,
) {
  var text = "Home:", paddock: Text = "Home", wanted = List<Text>()
  source = each(Source.last_muster, Source.this_muster, Source.purchases)
  for index, jotting in jottings {
    line = index + 2
    match jotting {
      :heading(kind, has_colon) => {
        title = titles[Int(kind) % titles.size]
        text.add("\n{title}{if has_colon { ":" } else { "" }}")
        is_left_out = sheet_of(text, source: source).problems
          .any(it => it.line == line and it.message.ends_with("left out."))
        if has_colon or not is_left_out { paddock = title }
      }
      :total(kind) => {
        text.add("\n{totals[Int(kind) % totals.size]}")
        expect refused_lines(text, source: source).has(line)
      }
      :beast(kind) => {
        text.add("\n{beasts[Int(kind) % beasts.size].replace("#", "{100 + line}")}")
        wanted.push("{line}@{paddock}")
      }
    }
  }

  expect sheet_of(text, source: source).rows.map(row => "{row.line}@{row.entry.paddock}") == wanted
}

test "the herd list, pasted as this season's muster, tells the same story" (
  last: Map<Tag, Paddock>,
  this: Map<Tag, Paddock>,
  has_header: Bool,
) {
  first = pasted(muster_of(last), muster_of(this))
  lines = herd_list.to_csv(first.animals).lines()
  again = pasted(muster_of(last), lines[if has_header { 0 } else { 1 }..].join("\n"))
  expect outcomes(again) == outcomes(first)
  expect again.paddocks.map(it => it.is_mustered) == first.paddocks.map(it => it.is_mustered)
  if has_header { expect again.problem_count() == 0 }
}
