const header = "store,flavor,wanted,minimum,shelf\n"
const packing = Packing { carton_size: 6, max_mixes: 2, flavor_count: 2 }

fn chain_mistake(text: Str) -> Text {
  _ = read_chain(text) catch e { return e.message }
  "accepted"
}

fn mixes_mistake(rows: Str) -> Text {
  _ = read_mixes("mix,flavor,units\n{rows}", ["ume", "yuzu"], packing) catch e { return e.message }
  "accepted"
}

test "a store's rows are gathered, and a flavor that it leaves out isn't wanted" {
  chain = read_chain("{header}Ueno,ume,5,2,8\nGinza,yuzu,3,,\nUeno,total,,4,12\n")
  expect chain.flavors == ["ume", "yuzu"]
  expect chain.stores == [
    Store {
      name: "Ueno",
      needs: [Need { wanted: 5, limits: Limits { minimum: 2, shelf: 8 } }, Need {}],
      total: Limits { minimum: 4, shelf: 12 },
    },
    Store { name: "Ginza", needs: [Need {}, Need { wanted: 3 }] },
  ]
}

test "a spreadsheet's marks, empty rows, case and full-width characters make no difference" {
  typed = "\u{feff}Wanted, Store ,FLAVOR\r\n１２,渋谷\u{3000},Ume\r\n,,\r\n3,上野,ｕｍｅ\r\n"
  expect read_chain(typed) == read_chain("{header}渋谷,Ume,12,,\n上野,Ume,3,,")
}

test "a mistake in a store's row is reported with its line" {
  (row, message) = each(
    ("a,UME,1,,", "a already has a row for UME"),
    (",yuzu,1,,", "store is blank"),
    ("b\u{1b},yuzu,1,,", "store has a control character"),
    ("\"b\nc\",yuzu,1,,", "store has a control character"),
    ("a,yuzu,,,", "wanted is blank"),
    ("a,yuzu,-1,,", "wanted must be a whole number from 0 to 1,000,000"),
    ("a,yuzu,1,1.5,", "minimum must be a whole number from 0 to 1,000,000"),
    ("a,yuzu,1,,12①", "shelf must be a whole number from 0 to 1,000,000"),
    ("a,yuzu,1,,1000001", "shelf must be a whole number from 0 to 1,000,000"),
    ("a,yuzu,1,3,2", "the minimum is above the shelf limit"),
    ("a,total,9,,", "a total row only has limits, so leave wanted blank"),
  )
  expect chain_mistake("{header}a,ume,1,,\n{row}") == "line 3: {message}"
}

test "a file with the wrong columns or no rows is refused" {
  expect chain_mistake("") == "the header has no column named store"
  expect chain_mistake("store,flavor,wanted,shlef") == "the header has an unknown column, 'shlef'"
  expect chain_mistake(header) == "no store lists a flavor"
  expect chain_mistake("{header}a,ume").contains("line 2")
  expect chain_mistake("store,flavor,wanted,shelf,Shelf\na,ume,1,2,3").contains("line 1")
}

test "the current mixes keep their names, and take the stores' order of flavors" {
  current = read_mixes("mix,flavor,units\nB,yuzu,4\nA,ume,6\nB,Ume,2", ["ume", "yuzu"], packing)
  expect current.names == ["B", "A"]
  expect current.mixes.recipes == [[2, 4], [6, 0]]
}

test "current mixes that the packer wouldn't take are refused" {
  expect mixes_mistake("A,ume,5") == "A totals 5, but a carton holds 6"
  expect mixes_mistake("A,ume,6\nB,ume,6\nC,ume,6") == "it has 3 mixes, but needs from 1 to 2"
  expect mixes_mistake("") == "it has 0 mixes, but needs from 1 to 2"
  expect mixes_mistake("A,ume,3\nA,ume,3") == "line 3: A already has a row for ume"
  expect mixes_mistake("A,nori,6") == "line 2: no store lists nori, even as 0 wanted"
}

test "only plain and full-width digits count in a quantity" {
  var digits = ""
  for code in 0..0x20000 {
    c = Char.of(u32(code)) else continue
    row = Row { line: 2, cells: Map.of_pairs([("shelf", "1{c}")]) }
    units = row.units("shelf") catch _ { continue }
    expect units == 10 + digits.char_count() % 10
    digits.push_char(c)
  }

  expect digits == "0123456789０１２３４５６７８９"
}
