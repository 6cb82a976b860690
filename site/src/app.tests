import test_tabs { BrowserTab, css, open_tab }
import ./rules/paste { Source }
import ./screens { Screen }
import ./steps { books, books_now, go_to, open_with }

with test_tabs

test "the first visit shows the example's books" {
  tab = open_tab("/")
  expect tab.texts(css("h1")) == ["Mulga Downs"]
  expect books(tab) == "370 47 31 319 33 34"
  expect tab.is_visible("386 head")
  expect tab.texts(css(".term small")) == [
    "on the 2025 list",
    "35 born, 3 bought, 9 to identify",
    "27 sold, 4 died",
    "at the 2026 muster",
    "and still on the books",
    "so not counted as missing",
  ]
}

test "each paddock has its own books, and an unmustered one has nothing missing" {
  tab = open_tab("/")
  rows = tab.texts(css("#paddock-books tbody td")).chunks(11).map(row => row.join(" "))
  expect tab.texts(css("#paddock-books thead th")).join("|")
    == "Paddock|Opening|Added|Removed|Transfers|Strays|Seen|Missing|Not mustered|Found 2025|Found 2026"
  expect rows.size == 7
  expect rows[0] == "Bore 75 +16 – −16 +9 81 3 – 100% 96%"
  expect rows[1] == "Claypan 62 +1 −27 – – 34 2 – 97% 94%"
  expect rows[5] == "Ironstone 37 – – – −3 0 – 34 100% –"
}

test "every screen has something to say about an empty station" {
  tab = open_with("", "")
  for (screen, words) in [
    ("Overview", "No cattle yet"),
    ("Map", "Choose a paddock, and then drag across the map to draw it."),
    ("Settle", "Nothing is missing from the paddocks that were mustered."),
    ("Fences", "There's no map yet"),
    ("Herd", "There are no cattle here."),
  ] {
    go_to(tab, screen)
    expect tab.is_visible(words)
  }
}

test "the overview warns when a line was left out" {
  tab = open_with("Bore: 1\n2 and 3?", "Bore: 1\n??")
  go_to(tab, "Overview")
  expect tab.has_text(css(".alert"), "the lists have 2 lines to check")
}

test "every screen fits a phone" {
  tab = open_tab("/")
  tab.resize(360, 740)
  for screen in ["Overview", "Lists", "Map", "Settle", "Fences", "Herd"] {
    go_to(tab, screen)
    expect not tab.overflows_horizontally(css("html"))
  }
}

// The page's background is the body's.
fn fills(tab: BrowserTab, width: Int, height: Int) -> Bool {
  body = tab.bounding_box(css("body"))
  body.x <= 0.0 and body.y <= 0.0 and body.width >= F64(width) and body.height >= F64(height)
}

test "the background fills the window behind Fences with no map" {
  tab = open_with("", "")
  tab.resize(1280, 1000)
  go_to(tab, "Fences")
  expect fills(tab, 1280, 1000)
}

test "the background fills a tall window behind every screen, however little is on it" {
  set_time_limit(120s)
  tab = open_with("", "")
  for (width, height) in [(1920, 2400), (360, 3000)] {
    tab.resize(width, height)
    for screen in Screen.all {
      go_to(tab, screen.label)
      expect (screen, fills(tab, width, height)) == (screen, true)
    }
  }
}

test "no run of presses breaks the page" {
  set_time_limit(120s)
  open_tab("/").run_random_steps(80)
}

const looks: List<Text> = ["red", "red, white face", "grey, horned", "black", "brindle, bob tail"]

fn muster(head: Int, tag_of: fn(Int) -> Text?) -> Text {
  var text = "Tag,Paddock,Sex,Born,Markings\n"
  for n in 0..head {
    text.add("{tag_of(n) else continue},Run {n % 30},cow,{2014 + n % 11},{looks[n % 7 % 5]}\n")
  }

  text
}

fn open_with_files(last: Str, this: Str, transfers: Str = "", moves: Str = "") -> BrowserTab {
  tab = open_with("", "")
  for (list, text) in [
    ("Last season's muster", last),
    ("This season's muster", this),
    ("Transfers", transfers),
    ("Mob moves", moves),
  ] {
    tab.add_file("{list}.csv", "text/csv", text.bytes)
    tab.drop_files(list, ["{list}.csv"])
  }

  tab
}

// Settle and Herd are drawn on the way, since they list the most.
fn books_after_the_long_screens(tab: BrowserTab) -> Text {
  for screen in ["Settle", "Herd"] { go_to(tab, screen) }
  books_now(tab)
}

test "ten thousand head, of which a thousand are unseen and half of those have new tags" {
  set_time_limit(120s)
  this = muster(10_000, n => if n < 9000 { "Y{n}" } else if n < 9500 { "G{n}" } else { none })
  tab = open_with_files(muster(10_000, n => "Y{n}"), this)
  expect books_after_the_long_screens(tab) == "10,000 500 0 9,500 1,000"
}

test "ten thousand head that all have new tags" {
  set_time_limit(120s)
  tab = open_with_files(muster(10_000, n => "Y{n}"), muster(10_000, n => "G{n}"))
  expect books_after_the_long_screens(tab) == "10,000 10,000 0 10,000 10,000"
}

test "ten thousand head that were all transferred, of which a thousand are marked as missing" {
  set_time_limit(120s)
  var this = "Tag,Paddock,Status\n", transfers = "Tag,Paddock,Destination,Date\n"
  for n in 0..10_000 {
    to = "Run {(n + 1) % 30}"
    this.add("Y{n},{to},{if n < 9000 { "Seen" } else { "Missing" }}\n")
    transfers.add("Y{n},Run {n % 30},{to},3/4/2026\n")
  }

  tab = open_with_files(muster(10_000, n => "Y{n}"), this, transfers: transfers)
  expect tab.count(css(".problems")) == 0 and books_now(tab) == "10,000 0 0 9,000 1,000"
  go_to(tab, "Fences")
  expect tab.count(css("#far-strays, #back-again")) == 0
}

test "ten thousand head with two tags, two transfers listed newest first, and a move from the yards" {
  set_time_limit(120s)
  var this = "EID,VID,Paddock,Seen,Moved to\n", transfers = "Date,EID,VID,From,To\n"
  for n in 0..10_000 {
    both = "982{n.zero_pad(12)},Y{n}"
    runs = List.filled_by(4, step => "Run {(n + step) % 30}")
    this.add("{both},{runs[2]},{if n < 9000 { "Y,{runs[3]}" } else { "N," }}\n")
    transfers.add("2/6/26,{both},{runs[1]},{runs[2]}\n5/3/26,{both},{runs[0]},{runs[1]}\n")
  }

  tab = open_with_files(muster(10_000, n => "Y{n}"), this, transfers: transfers)
  expect tab.count(css(".problems")) == 0 and books_now(tab) == "10,000 0 0 9,000 1,000"
  go_to(tab, "Fences")
  expect tab.count(css("#far-strays, #back-again")) == 0
  go_to(tab, "Herd")
  tab.click("Start next season…")
  tab.click("Start 2027")
  expect books_now(tab) == "10,000 0 0 0 0 10,000"
}

test "ten thousand head that all have a count, and their next season" {
  set_time_limit(120s)
  last = List.filled_by(10_000, n => "Y{n},Run {n % 30},{n % 100}").join("\n")
  tab = open_with_files("Tag,Paddock,Times missed\n{last}", muster(5000, n => "Y{n}"))
  expect tab.count(css(".problems")) == 0 and books_now(tab) == "10,000 0 0 5,000 5,000"
  expect tab.is_visible("Among the other missing cattle, 4950 may have died.")
  go_to(tab, "Herd")
  tab.click("Times missed")
  tab.click("Times missed")
  expect tab.texts(css("#herd tbody td"))[6] == "99"
  tab.click("Start next season…")
  tab.click("Start 2027")
  expect tab.value("Last season's muster").lines().count(line => line.ends_with(",99")) == 100
}

// Each move goes on from the run where the last one ended.
fn two_hundred_moves(head: Str) -> Text {
  List
    .filled_by(
      200,
      at => "{at % 25 + 1}/{at / 25 + 1}/26, Run {at % 30}, Run {(at + 1) % 30}, {head}",
    )
    .join("\n")
}

test "ten thousand head that two hundred moves gather into one mob" {
  set_time_limit(120s)
  tab = open_with_files(
    muster(10_000, n => "Y{n}"),
    "Run 20: {List.filled_by(9000, n => "Y{n}").join(" ")}",
    moves: two_hundred_moves("all"),
  )
  taken = tab.texts(css(".taken li"))
  expect taken.size == 200 and taken[0] == "Line 1 took 334 head from Run 0 to Run 1."
  expect taken[199] == "Line 200 took 10,000 head from Run 19 to Run 20."
  expect tab.count(css(".problems")) == 0 and books_now(tab) == "10,000 0 0 9,000 1,000"
  go_to(tab, "Fences")
  expect tab.count(css("#far-strays, #back-again")) == 0
}

test "ten thousand head that two hundred part moves may have taken anywhere, and their next season" {
  set_time_limit(120s)
  this = List.filled_by(9000, n => "Run {(n + 1) % 29}: Y{n}").join("\n")
  tab = open_with_files(muster(10_000, n => "Y{n}"), this, moves: two_hundred_moves("50"))
  expect tab.count(css(".problems")) == 0 and books_now(tab) == "10,000 0 0 9,000 0 1,000"
  go_to(tab, "Fences")
  expect tab.count(css("#far-strays, #back-again")) == 0
  go_to(tab, "Herd")
  tab.click("Start next season…")
  tab.click("Start 2027")
  expect books_now(tab) == "10,000 0 0 0 0 10,000"
}

// With no header row, the second cell is the paddock.
test "ten thousand head whose electronic tags are taken for paddocks don't freeze the page" {
  set_time_limit(120s)
  list = List.filled_by(10_000, n => "Y{n}\t982 {n.zero_pad(12)}\tBore").join("\n")
  expect books_after_the_long_screens(open_with_files(list, list)) == "500 0 0 500 0"
}

test "a paddock with one sighting is queried, and then has nothing missing" {
  tab = open_with("Ridge: 1 2 3 4 5 6 7", "Ridge: 1")
  expect books_now(tab) == "7 0 0 1 6"
  expect tab.has_text(css(".alert"), "Only 1 of 7 turned up in Ridge.")
  tab.click("Ridge wasn't mustered")
  expect books(tab) == "7 0 0 1 0 6" and tab.count(css(".alert")) == 0
}

test "a paddock that's said to be mustered keeps its missing, and isn't queried in a new spelling" {
  tab = open_with("Ridge: 1 2 3 4 5 6 7", "Ridge: 1")
  go_to(tab, "Overview")
  tab.click("Ridge was mustered")
  expect books(tab) == "7 0 0 1 6" and tab.count(css(".alert")) == 0
  go_to(tab, "Lists")
  tab.type("Last season's muster", "RIDGE: 1 2 3 4 5 6 7")
  expect books_now(tab) == "7 0 0 1 6" and tab.count(css(".alert")) == 0
}

test "the manager is told if his saved station can't be read" {
  tab = open_tab("/")
  tab.store(:local, "station", "\{ half a station")
  tab.reload()
  expect tab.is_visible("What this browser had saved can't be read. Open a backup from the menu.")
}

test "work goes on when the browser's storage is full" {
  tab = open_with("Bore: 1 2 3", "Bore: 1")
  tab.set_storage_full(true)
  tab.type("Sales", "2")
  tab.type("Known deaths", "3")
  expect books_now(tab) == "3 0 2 1 0"
}

test "the manager is warned if he pastes his musters over the example, and leaves its sales" {
  tab = open_tab("/")
  go_to(tab, "Lists")
  tab.type("Last season's muster", "Bore: Y100")
  tab.type("This season's muster", "Bore: Y100")
  go_to(tab, "Overview")
  expect tab.texts(css("#made-up")) == [
    "These figures still include the example's made-up lists: Sales, Known deaths, Transfers, Purchases.",
  ]
}

test "each of the example's lists is named until it's been replaced" {
  tab = open_tab("/")
  expect tab.count(css("#made-up")) == 0
  made_up = Source.all.filter(it => it != :mob_moves)
  for at, source in made_up {
    go_to(tab, "Lists")
    tab.type(source.title, "Bore: 1")
    go_to(tab, "Overview")
    left = made_up[at + 1..].map(it => "{it.title}")
    named = tab.texts(css("#made-up")).map(text => "{text.cut(':').1 else ""}")
    expect named == if left.is_empty() { [] } else { [" {left.join(", ")}."] }
  }
}
