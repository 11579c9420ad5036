// Reads the merchandiser's two CSV files: the stores' demand, and the current mixes. It also writes
// the second.

import csv
import unicode
import ./demand { Chain, Limits, Need, Store, Units, max_units }
import ./mixes { Packing }
import ./terms { NamedMix, make_a_set }

pub data Mistake { message: Text }

fn mistake_at(line: Int, message: Str) -> Mistake { Mistake { message: "line {line}: {message}" } }

type Row { line: Int, cells: Map<Text, Text> }

// A column that the file leaves out reads as blank.
fn Row.cell(self, column: Str) -> Str { @cells.get(column) else "" }

fn Row.name(self, column: Str) -> Str {
  name = @cell(column)
  if is_blank(name) { fail mistake_at(@line, "{column} is blank") }
  if name.chars.any(c => c.is_unsafe_to_print()) {
    fail mistake_at(@line, "{column} has a control character")
  }

  name
}

// NFKC turns the full-width digits of a Japanese keyboard into plain ones. It would do the same to
// a footnote mark, such as ① or ².
fn number_in(cell: Str) -> Int? {
  if not cell.chars.all(c => c is '!'..='~' | '！'..='～') { return none }
  unicode.nfkc(cell).to_int()
}

fn Row.optional_units(self, column: Str) -> Units? {
  cell = @cell(column)
  if cell.is_empty() { return none }
  if number_in(cell) is some(number) and Units.of(number) is some(units) { return units }
  fail mistake_at(@line, "{column} must be a whole number from 0 to {max_units.with_commas()}")
}

fn Row.units(self, column: Str) -> Units {
  @optional_units(column) else fail mistake_at(@line, "{column} is blank")
}

fn Row.limits(self) -> Limits {
  limits = Limits { minimum: @optional_units("minimum") else 0, shelf: @optional_units("shelf") }
  if limits.shelf is some(shelf) and limits.minimum > shelf {
    fail mistake_at(@line, "the minimum is above the shelf limit")
  }

  limits
}

// An unknown column is refused, since a misspelled "shelf" would otherwise drop every limit.
fn check_header(header: [Text], required: [Str], optional: [Str]) {
  for column in required {
    if not header.any(name => name == column) {
      fail Mistake { message: "the header has no column named {column}" }
    }
  }

  for name in header {
    if not required.has(name) and not optional.has(name) {
      fail Mistake { message: "the header has an unknown column, '{name}'" }
    }
  }
}

fn read_rows(text: Str, required: [Str], optional: [Str]) -> List<Row> {
  var rows = List<Row>()
  {
    var reader = csv.named_reader(text, ',')
    reader.rename_columns(name => key_of(name))
    check_header(reader.names, required, optional)
    while reader.next() {
      var cells = Map<Text, Text>()
      for at, column in reader.names { cells[column] = unicode.trim(reader.row[at]) }
      if cells.any((_, cell) => not is_blank(cell)) { rows.push(Row { line: reader.line, cells }) }
    }
  } catch csv.ParseError(e) {
    fail Mistake { message: "{e}" }
  }

  rows
}

// Marks that change the direction of text are invisible too, but they're refused.
fn is_ignored(c: Char) -> Bool {
  unicode.is_default_ignorable(c) and not c.is_unsafe_to_print()
}

fn is_blank(cell: Str) -> Bool { cell.chars.all(c => c.is_space() or is_ignored(c)) }

// Ignored characters go first, since one could keep a letter from joining its accent.
pub fn key_of(name: Str) -> Text {
  var visible = ""
  for c in name.chars {
    if not is_ignored(c) { visible.push_char(c) }
  }

  unicode.name_key(unicode.nfkc(visible))
}

// Numbers names in the order that they first appear, and keeps each one's first spelling.
type Numbering { spellings: List<Text> = [], numbers: Map<Text, Size> = Map() }

fn Numbering.number(edit self, name: Str) -> Size {
  key = key_of(name)
  if @numbers.get(key) is some(known) { return known }
  @numbers[key] = @spellings.size
  @spellings.push(name)
  @spellings.size - 1
}

// 合計 is Japanese for "total", and sheets often space it out. A key has no wide spaces.
fn means_total(key: Str) -> Bool { key.replace(" ", "") is "total" | "合計" }

fn Row.flavor_key(self) -> Text {
  key = key_of(@cell("flavor"))
  if means_total(key) { "total" } else { key }
}

// Such a row limits all of a store's flavors together.
fn Row.is_total(self) -> Bool { @flavor_key() == "total" }

pub fn read_chain(text: Str) -> Chain {
  rows = read_rows(text, ["store", "flavor", "wanted"], ["minimum", "shelf"])
  var flavors = Numbering {}
  for row in rows {
    store = row.name("store")
    if means_total(key_of(store)) {
      fail mistake_at(row.line, "{store} is a total and not a store, so leave this row out")
    }

    if not row.is_total() { _ = flavors.number(row.name("flavor")) }
  }

  if flavors.spellings.is_empty() { fail Mistake { message: "no store lists a flavor" } }

  var stores = Map<Text, Store>(), seen = Set<(Text, Text)>()
  no_needs = List.filled(flavors.spellings.size, Need {})
  for row in rows {
    name = row.name("store")
    flavor = row.name("flavor")
    if not seen.add((key_of(name), row.flavor_key())) {
      fail mistake_at(row.line, "{name} already has a row for {flavor}")
    }

    edit store = stores.get_or_insert(key_of(name), Store { name, needs: no_needs })
    if not row.is_total() {
      store.needs[flavors.number(flavor)] = Need {
        wanted: row.units("wanted"),
        limits: row.limits(),
      }
    } else if row.cell("wanted").is_empty() {
      store.total = row.limits()
    } else {
      fail mistake_at(row.line, "a total row only has limits, so leave wanted blank")
    }
  }

  Chain { flavors: flavors.spellings, stores: stores.values() }
}

pub fn read_mixes(text: Str, flavors: [Text], packing: Packing) -> List<NamedMix> {
  require flavors.size == packing.flavor_count
  claim if succeeds { make_a_set(result, packing) }

  flavor_keys = flavors.map(flavor => key_of(flavor))
  var names = Numbering {}, mixes = List<NamedMix>(), seen = Set<(Int, Int)>()
  for row in read_rows(text, ["mix", "flavor", "units"], []) {
    invariant every known in mixes { known.recipe.size == flavors.size }

    mix_name = row.name("mix")
    flavor_name = row.name("flavor")
    flavor = flavor_keys.find(key_of(flavor_name))
      else fail mistake_at(row.line, "no store lists {flavor_name}, even as 0 wanted")
    mix = names.number(mix_name)
    if not seen.add((mix, flavor)) {
      fail mistake_at(row.line, "{mix_name} already has a row for {flavor_name}")
    }

    if mix == mixes.size {
      mixes.push(NamedMix { name: mix_name, recipe: List.filled(flavors.size, 0) })
    }

    mixes[mix].recipe[flavor] = row.units("units")
  }

  for at, mix in mixes {
    invariant every checked in mixes[..at] { checked.recipe.sum() == packing.carton_size }

    total = mix.recipe.sum(units => Int(units))
    if total != packing.carton_size {
      fail Mistake {
        message: "{mix.name} totals {total}, but a carton holds {packing.carton_size}",
      }
    }
  }

  if not 1 <= mixes.size <= packing.max_mixes {
    fail Mistake { message: "it has {mixes.size} mixes, but needs from 1 to {packing.max_mixes}" }
  }

  mixes
}

// Names are written as they are, since a mark that kept Excel from running one would be read back
// as part of it. Excel needs the byte-order mark to show Japanese.
pub fn write_mixes(mixes: [NamedMix], flavors: [Text], packing: Packing) -> Text {
  claim any read_mixes(text, its_flavors, its_packing) returned read_back {
    text == result and its_flavors == flavors and its_packing == packing and read_back == mixes
  }

  var writer = csv.Writer.for_programs(',', line_ending: :lf)
  writer.write_row(["mix", "flavor", "units"])
  for mix in mixes {
    for flavor, units in mix.recipe {
      if units > 0 { writer.write_row([mix.name, flavors[flavor], "{units}"]) }
    }
  }

  // This may replace the only copy of the current mixes.
  text = "\u{feff}{writer.take_text()}"
  read_back = some(read_mixes(text, flavors, packing)) catch _ { none }
  if read_back != mixes { panic("saved mixes read back the same") }
  text
}
