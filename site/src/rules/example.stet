// A made-up station, for the first visit. Its season is scripted, so tests know what really
// happened.
import random
import ./layout { Layout }
import ./paste { Source }
import ./station { Station }

const year = 2026

table Place | title: Str  | letter: u8 {
  ten_mile  | "Ten Mile"  | 'T'
  bore      | "Bore"      | 'B'
  ironstone | "Ironstone" | 'I'
  coolibah  | "Coolibah"  | 'C'
  homestead | "Homestead" | 'H'
  gidgee    | "Gidgee"    | 'G'
  claypan   | "Claypan"   | 'P'
}

const map = """
  ........BBBBBBBB........
  .TTTTTTTBBBBBBBBIIIIII..
  .TTTTTTTBBBBBBBBIIIIIIII
  TTTTTTTTBBBBBBBBIIIIIIII
  TTTTTTTTBBBBBBBBIIIIIIII
  TTTTTTTTBBBBBBBBIIIIIIII
  TTTTTTTTBBBBBBBBIIIIIIII
  TTTTTTTTCCCCCCCGGGGGGGGG
  PPPPPPCCCCCCCCCGGGGGGGGG
  PPPPPPCCCCCCCCCGGGGGGGGG
  PPPPPPCCCCCCCCCGGGGGGGGG
  PPPPPPCCCCCCCCCGGGGGGGG.
  PPPPPPPPHHHHHHHGGGGGGGG.
  .PPPPPPPHHHHHHHGGGGGGGG.
  ..PPPPPPHHHHHHHGGGGG....
  ........HHHHHHH.........
  """

type Story =
  | stayed
  | unseen
  | sold
  | died
  | transferred(Place)
  | strayed(Place)
  | retagged(Place)
  | calved
  | bought

// Each row is a paddock, what its cattle did, their sex and how many there were.
const season: List<(Place, Story, Text, Int)> = [
  (:ten_mile, :stayed, "cow", 58),
  (:ten_mile, :unseen, "cow", 9),
  (:ten_mile, :calved, "", 14),
  (:ten_mile, :strayed(:bore), "cow", 11),
  (:ten_mile, :strayed(:claypan), "cow", 1),
  (:ten_mile, :died, "cow", 2),
  (:ten_mile, :retagged(:ten_mile), "cow", 1),
  (:ten_mile, :retagged(:bore), "cow", 1),
  (:bore, :stayed, "cow", 54),
  (:bore, :unseen, "cow", 2),
  (:bore, :calved, "", 12),
  (:bore, :strayed(:ten_mile), "cow", 2),
  (:bore, :transferred(:coolibah), "heifer", 16),
  (:bore, :retagged(:bore), "cow", 1),
  (:bore, :bought, "bull", 2),
  (:ironstone, :unseen, "cow", 34),
  (:ironstone, :strayed(:gidgee), "cow", 3),
  (:coolibah, :stayed, "heifer", 38),
  (:coolibah, :unseen, "heifer", 1),
  (:coolibah, :strayed(:gidgee), "heifer", 6),
  (:coolibah, :retagged(:coolibah), "heifer", 1),
  (:homestead, :stayed, "bull", 9),
  (:homestead, :died, "bull", 1),
  (:homestead, :bought, "bull", 1),
  (:gidgee, :stayed, "cow", 41),
  (:gidgee, :unseen, "cow", 12),
  (:gidgee, :calved, "", 9),
  (:gidgee, :died, "cow", 1),
  (:gidgee, :retagged(:gidgee), "cow", 1),
  (:claypan, :stayed, "steer", 31),
  (:claypan, :sold, "steer", 27),
  (:claypan, :unseen, "steer", 2),
  (:claypan, :strayed(:gidgee), "steer", 1),
]

const usual_looks: List<Text> = [
  "red", "red", "red", "red, white face", "red, horned", "grey", "grey, horned", "black", "brindle",
  "black, white face",
]

// How each retagged animal was described last season, and then this season.
const retagged_looks: List<(Text, Text)> = [
  ("red, broken left horn", "red, left horn broken"),
  ("grey, bob tail", "grey, bob tail, poor condition"),
  ("brindle, white star, torn right ear", "brindle, star, right ear torn"),
  ("black, white socks", "black, four white socks"),
  ("roan, scar on shoulder", "roan, shoulder scar"),
]

// These are the cases that take some judgment.
const oddities: List<(Source, Text)> = [
  (:last_muster, "Y901, Gidgee, cow, 2020, red, white face, horned"),
  (:last_muster, "Y902, Gidgee, cow, 2020, red, white face, horned"),
  (:this_muster, "no tag, Gidgee, cow, 2020, red, white face, horned"),
  (:this_muster, "W044, Ten Mile, cow, 2017, cream, lop ear"),
  (:this_muster, "W051, Gidgee, cow, 2016, dun, one horn"),
  (:this_muster, "KD77, Claypan, bull, 2021, tan, Kurrajong brand"),
  (:last_muster, "Y903, Claypan, steer, 2023, black"),
  (:this_muster, "Y903, Claypan, steer, 2023, black"),
  (:sales, "Y903"),
]

pub const mulga_downs: Station = build()

type Writer { dice: random.Rng, lists: Map<Source, Text> = Map(), head: Int = 0, retags: Int = 0 }

fn build() -> Station {
  var writer = Writer { dice: random.new(7) }
  for source in [Source.last_muster, :this_muster, :purchases] {
    writer.write(source, "Tag, Paddock, Sex, Born, Markings")
  }

  writer.write(:transfers, "Tag, From, To")
  for (place, story, sex, head) in season {
    for _ in 0..head { writer.tell(place, story, sex) }
  }

  for (source, line) in oddities { writer.write(source, line) }
  Station {
    name: "Mulga Downs",
    year,
    lists: writer.lists,
    layout: read_map(),
    width: 30,
    is_example: true,
  }
}

fn read_map() -> Layout {
  letters = map.replace("\n", "")
  Layout {
    squares: letters.bytes.map(
      letter => "{Place.all.first_where(it => it.letter == letter)?.title else ""}"
    ),
  }
}

fn Writer.write(edit self, source: Source, line: Str) {
  @lists.get_or_insert(source, "").add("{line}\n")
}

fn Writer.tell(edit self, place: Place, story: Story, sex: Str) {
  @head += 1
  (tag, new_tag) = ("Y{100 + @head}", "G{100 + @head}")
  age = if sex == "cow" {
    @dice.between(4, 13)
  } else if sex == "bull" {
    @dice.between(4, 7)
  } else {
    @dice.between(2, 3)
  }

  coat = usual_looks[@dice.below(usual_looks.size)]
  (was, is_now) = if story is :retagged(_) { retagged_looks[@retags] } else { (coat, coat) }
  entry = "{tag}, {place.title}, {sex}, {year - age}, {was}"
  if story is not (:calved | :bought) { @write(:last_muster, entry) }
  match story {
    :stayed => @write(:this_muster, entry)
    :unseen => {}
    :sold => @write(:sales, tag)
    :died => @write(:deaths, tag)
    :transferred(to) | :strayed(to) => {
      if story is :transferred(_) { @write(:transfers, "{tag}, {place.title}, {to.title}") }
      @write(:this_muster, "{tag}, {to.title}, {sex}, {year - age}, {is_now}")
    }
    :retagged(to) => {
      @write(:this_muster, "{new_tag}, {to.title}, {sex}, {year - age - @retags % 2}, {is_now}")
      @retags += 1
    }
    :calved => {
      calf = if @dice.chance(0.5) { "heifer" } else { "steer" }
      @write(:this_muster, "{new_tag}, {place.title}, {calf}, {year}, {coat}")
    }
    :bought => for source in [Source.purchases, :this_muster] { @write(source, entry) }
  }
}

// The example's lists that are still in a station, which may otherwise be the manager's own.
pub fn lists_left_in(saved: Station) -> List<Source> {
  Source.all.filter(
    source => mulga_downs.lists.has(source) and saved.list(source) == mulga_downs.list(source)
  )
}
