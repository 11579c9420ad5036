import random

const header = "store,flavor,wanted,minimum,shelf\n"
const packing = Packing { carton_size: 6, max_mixes: 2, flavor_count: 2 }

fn chain_mistake(text: Str) -> Text {
  _ = read_chain(text) catch e { return e.message }
  "accepted"
}

fn mixes_mistake(rows: Str) -> Text {
  _ = read_mixes("mix,flavor,units\n{rows}", ["ume", "yuzu"], packing) catch e { return e.message }
  "accepted"
}

test "a store's rows are gathered, and a flavor that it leaves out isn't wanted" {
  chain = read_chain("{header}Ueno,ume,5,2,8\nGinza,yuzu,3,,\nUeno,total,,4,12\n")
  expect chain.flavors == ["ume", "yuzu"]
  expect chain.stores == [
    Store {
      name: "Ueno",
      needs: [Need { wanted: 5, limits: Limits { minimum: 2, shelf: 8 } }, Need {}],
      total: Limits { minimum: 4, shelf: 12 },
    },
    Store { name: "Ginza", needs: [Need {}, Need { wanted: 3 }] },
  ]
}

test "a spreadsheet's marks, empty rows, case and full-width characters make no difference" {
  typed = "\u{feff}Wanted, Store ,FLAVOR\r\n１２,渋谷\u{3000},Ume\r\n,,\r\n3,上野,ｕｍｅ\r\n"
  expect read_chain(typed) == read_chain("{header}渋谷,Ume,12,,\n上野,Ume,3,,")
}

test "a mistake in a store's row is reported with its line" {
  (row, message) = each(
    ("a,UME,1,,", "a already has a row for UME"),
    (",yuzu,1,,", "store is blank"),
    ("b\u{1b},yuzu,1,,", "store has a control character"),
    ("\"b\nc\",yuzu,1,,", "store has a control character"),
    ("a,yuzu,,,", "wanted is blank"),
    ("a,yuzu,-1,,", "wanted must be a whole number from 0 to 1,000,000"),
    ("a,yuzu,1,1.5,", "minimum must be a whole number from 0 to 1,000,000"),
    ("a,yuzu,1,,12①", "shelf must be a whole number from 0 to 1,000,000"),
    ("a,yuzu,1,,1000001", "shelf must be a whole number from 0 to 1,000,000"),
    ("a,yuzu,1,3,2", "the minimum is above the shelf limit"),
    ("a,total,9,,", "a total row only has limits, so leave wanted blank"),
  )
  expect chain_mistake("{header}a,ume,1,,\n{row}") == "line 3: {message}"
}

test "a file with the wrong columns or no rows is refused" {
  expect chain_mistake("") == "the header has no column named store"
  expect chain_mistake("store,flavor,wanted,shlef") == "the header has an unknown column, 'shlef'"
  expect chain_mistake(header) == "no store lists a flavor"
  expect chain_mistake("{header}a,ume").contains("line 2")
  expect chain_mistake("store,flavor,wanted,shelf,Shelf\na,ume,1,2,3").contains("line 1")
}

test "the current mixes keep their names, and take the stores' order of flavors" {
  current = read_mixes("mix,flavor,units\nB,yuzu,4\nA,ume,6\nB,Ume,2", ["ume", "yuzu"], packing)
  expect current == [NamedMix { name: "B", recipe: [2, 4] }, NamedMix { name: "A", recipe: [6, 0] }]
}

test "current mixes that the packer wouldn't take are refused" {
  expect mixes_mistake("A,ume,5") == "A totals 5, but a carton holds 6"
  expect mixes_mistake("A,ume,6\nB,ume,6\nC,ume,6") == "it has 3 mixes, but needs from 1 to 2"
  expect mixes_mistake("") == "it has 0 mixes, but needs from 1 to 2"
  expect mixes_mistake("A,ume,3\nA,ume,3") == "line 3: A already has a row for ume"
  expect mixes_mistake("A,nori,6") == "line 2: no store lists nori, even as 0 wanted"
}

test "only plain and full-width digits count in a quantity" {
  var digits = ""
  for code in 0..0x20000 {
    c = Char.of(u32(code)) else continue
    row = Row { line: 2, cells: Map.of_pairs([("shelf", "1{c}")]) }
    units = row.units("shelf") catch _ { continue }
    expect units == 10 + digits.char_count() % 10
    digits.push_char(c)
  }

  expect digits == "0123456789０１２３４５６７８９"
}

// Default_Ignorable_Code_Point, from Unicode's DerivedCoreProperties.txt.
const invisible_ranges: List<(Int, Int)> = [
  (0xad, 0xad),
  (0x34f, 0x34f),
  (0x61c, 0x61c),
  (0x115f, 0x1160),
  (0x17b4, 0x17b5),
  (0x180b, 0x180f),
  (0x200b, 0x200f),
  (0x202a, 0x202e),
  (0x2060, 0x206f),
  (0x3164, 0x3164),
  (0xfe00, 0xfe0f),
  (0xfeff, 0xfeff),
  (0xffa0, 0xffa0),
  (0xfff0, 0xfff8),
  (0x1bca0, 0x1bca3),
  (0x1d173, 0x1d17a),
  (0xe0000, 0xe0fff),
]

const direction_marks =
  "\u{61c}\u{200e}\u{200f}\u{202a}\u{202b}\u{202c}\u{202d}\u{202e}\u{2066}\u{2067}\u{2068}\u{2069}"

// Every invisible character that a name may hold.
fn invisible_characters() -> List<Char> {
  var found = List<Char>()
  for (first, last) in invisible_ranges {
    for code in first..=last {
      found.push(Char.of(u32(code)) else panic("none is a surrogate"))
    }
  }

  found.filter(c => not direction_marks.chars.has(c))
}

// The name with `c` at each place in it, and then beyond spaces at its ends.
fn spellings_with(c: Char, name: Str) -> List<Text> {
  unicode.char_indices(name).map(((at, _)) => "{name[..at]}{c}{name[at..]}")
    + ["{name}{c}", "{c} {name}\u{3000}{c}{c}"]
}

test "a store's limits apply to it, whatever invisible character its rows hold" {
  plain = read_chain("{header}渋谷,ゆず,1,,\n銀座,ゆず,5,2,8\n渋谷,total,,4,12")
  for c in invisible_characters() {
    // The voicing mark is a character of its own here, so `c` also comes between it and す.
    (stores, flavors) = (spellings_with(c, "渋谷"), spellings_with(c, "ゆす\u{3099}"))
    for at, total in spellings_with(c, "total") {
      (store, flavor) = (stores[at % stores.size], flavors[at % flavors.size])
      expect read_chain("{header}渋谷,ゆず,1,,\n銀座,{flavor},5,2,8\n{store},{total},,4,12")
        == plain
    }
  }
}

test "the current mixes' names match, whatever invisible character they hold" {
  for c in invisible_characters() {
    current =
      read_mixes("mix{c},flavor,units\nA{c},u{c}me,2\n{c}A,yuzu,4", ["ume", "yuzu{c}"], packing)
    expect current == [NamedMix { name: "A{c}", recipe: [2, 4] }]
  }
}

test "an invisible character doesn't hide a blank name, an empty row or a repeated one" {
  for c in invisible_characters() {
    expect chain_mistake("{header}{c},ume,1,,") == "line 2: store is blank"
    expect chain_mistake("{header}a,{c} {c},1,,") == "line 2: flavor is blank"
    expect mixes_mistake("{c},ume,6") == "line 2: mix is blank"
    expect mixes_mistake("{c},,\nA,ume,6") == "accepted"
    expect chain_mistake("{header}a{c},{c}ume,1,,\na,ume,1,,")
      == "line 3: a already has a row for ume"
  }
}

test "a name keeps its first spelling, with any variation selector" {
  chain = read_chain("{header}葛\u{e0100}飾,ume\u{200b},1,,\n葛飾,total,,,9\n上野,ume,1,,")
  expect chain.flavors == ["ume\u{200b}"]
  expect chain.stores.map(store => store.name) == ["葛\u{e0100}飾", "上野"]
}

test "a mark that changes the text's direction is refused, though it's invisible" {
  for c in direction_marks.chars {
    expect chain_mistake("{header}a,ume,1,,\na{c},total,,,9")
      == "line 3: store has a control character"
    expect chain_mistake("{header}a,ume,1,,\na,total{c},,,9")
      == "line 3: flavor has a control character"
    expect mixes_mistake("{c},ume,6") == "line 2: mix has a control character"
    expect chain_mistake("store,flavor,wanted,shelf{c}")
      == "the header has an unknown column, 'shelf{c}'"
  }
}

test "every spelling of a total row is read as `total` is, whatever else the file holds" {
  spelling = each("合計", " 合計\u{3000}", "合\u{200b}計\u{fe00}", "ＴＯＴＡＬ")
  cells = "{each("", "0", "9")},{each("", "4", "20")},{each("", "12", "x")}"
  other = each("", "a,ume,1,,", "b,ume,1,,", "a,ume,1,,\na,total,,,7", "b,ume,1,,\nb,合計,,,7")
  rows = each("a,@,{cells}\n{other}", "{other}\na,@,{cells}")
  (typed, plain) = (header + rows.replace("@", spelling), header + rows.replace("@", "total"))
  expect chain_mistake(typed).replace(unicode.trim(spelling), "total") == chain_mistake(plain)
  if chain_mistake(plain) == "accepted" { expect read_chain(typed) == read_chain(plain) }
}

// Puts spaces of either width, and invisible characters, anywhere among a name's letters.
fn spaced(name: Str, edit rng: random.Rng) -> Text {
  var text = ""
  for c in name.chars {
    text.push_char(c)
    while rng.chance(0.4) {
      text.push_char([' ', '\u{3000}', '\u{a0}', '\u{200b}'][rng.below(4)])
    }
  }

  unicode.trim(text)
}

test "a sum is never a store or a flavor, however it's spaced" (seed: Int) {
  var rng = random.new(seed)
  for label in ["total", "Total", "ＴＯＴＡＬ", "合計"] {
    (sheet, sum) = ("{header}a,ume,9,,\n", spaced(label, edit rng))
    for cells in ["ume,9,,", "yuzu,0,,", ",9,,", "{sum},9,,", "{sum},,,12"] {
      expect chain_mistake("{sheet}{sum},{cells}\nb,ume,1,,")
        == "line 3: {sum} is a total and not a store, so leave this row out"
    }

    expect chain_mistake("{sheet}a,{sum},9,,12")
      == "line 3: a total row only has limits, so leave wanted blank"
    expect chain_mistake("{sheet}a,total,,,7\na,{sum},,,12")
      == "line 4: a already has a row for {sum}"

    store = Store {
      name: "a",
      needs: [Need { wanted: 9 }],
      total: Limits { minimum: 4, shelf: 12 },
    }

    expect read_chain("{sheet}a,{sum},,4,12") == Chain { flavors: ["ume"], stores: [store] }
  }
}

test "any other name is taken as written, spaces and all" (seed: Int) {
  var rng = random.new(seed)
  for (start, end) in [("合計", "味"), ("小", "計"), ("sub", "total"), ("tot", "-al"), ("a", "b")] {
    names: List<Text> = [start + end, "{spaced(start, edit rng)} {spaced(end, edit rng)}"]
    chain = read_chain(header + names.map(name => "{name},{name},1,,").join("\n"))
    expect chain.flavors == names and chain.stores.map(store => store.name) == names
  }
}

test "合計 only means total as the whole of a name" {
  chain = read_chain("{header}合計店,合計味,1,,\ntotals,合計味,2,,")
  expect chain.flavors == ["合計味"]
    and chain.stores.map(store => store.name) == ["合計店", "totals"]
}

// These would trouble a CSV file, a spreadsheet or the matching of names.
const awkward: List<Text> = [
  "a",
  "A",
  "抹茶",
  "１",
  ",",
  "\"",
  "'",
  "=",
  "-",
  "@",
  "#",
  " ",
  "\u{3000}",
  "\u{feff}",
  "\u{200b}",
  "total",
]

test "any mixes that can be read are saved, and read back the same" (seed: Int) {
  var rng = random.new(seed), cells = List<Text>()
  for at in 0..5 {
    pieces = List.filled_by(rng.between(0, 4), _ => awkward[rng.below(awkward.size)])
    pieces_after = List.filled_by(rng.between(0, 2), _ => awkward[rng.below(awkward.size)])
    name = "{pieces.join("")}{"vwxyz"[at..=at]}{pieces_after.join("")}"
    cells.push("\"{name.replace("\"", "\"\"")}\"")
  }

  flavors = read_chain("{header}a,{cells[0]},1,,\na,{cells[1]},1,,").flavors
  var rows = "mix,flavor,units\n"
  for name in cells[2..] {
    units = rng.between(0, 6)
    rows.add("{name},{cells[1]},{units}\n{name},{cells[0]},{6 - units}\n")
  }

  roomy = Packing { ..packing, max_mixes: 3 }
  current = read_mixes(rows, flavors, roomy)
  expect read_mixes(write_mixes(current, flavors, roomy), flavors, roomy) == current
}
