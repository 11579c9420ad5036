import cli
import io
import system
import ./demand { Chain, Store, Units }
import ./design { Effort }
import ./input { Mistake, key_of }
import ./mixes { CartonSize, MixCount, Mixes, Packing, SleeveSize }
import ./plans { Advice, Plan, advise, stands_against_unmixed }
import ./report
import ./search/trials { usual_work }
import ./terms { NamedMix, Terms, make_a_set }

// Designs a few mixed-flavor cartons whose whole multiples come close to what each store wants.
data Options {
  stores: cli.File,        // a CSV file of store,flavor,wanted and optionally minimum,shelf
  size: CartonSize,        // the units in a carton
  mixes: MixCount,         // how many different mixes the packer allows
  sleeve: SleeveSize = 1,  // make each added mix of whole sleeves of this many units
  current: cli.File?,      // today's mixes, as a CSV file of mix,flavor,units
  pin: List<Text>,         // keep this current mix in the set
  changes: Units?,         // add at most this many mixes
  retool: Units?,          // charge this many units for each added mix
  save: cli.File?,         // write the advised mixes here, for next week's --current
  effort: Multiplier = 1,  // search this many times as long
  seed: Int = 1,           // another seed searches differently
}
  where current is not none or pin.is_empty(), "--pin needs --current",
    current is not none or changes is none, "--changes needs --current",
    current is not none or retool is none, "--retool needs --current",
    current is not none or size % sleeve == 0,
    "--sleeve doesn't divide --size, so no mix can be designed"

Options is cli.Cli { stores as "STORES", pin as "--pin NAME" }

type Multiplier = Int where 1 <= it <= 1_000_000
type Refusal { message: LogLine }
type Unsaved { message: LogLine }

fn load<T: Owned>(file: cli.File, parse: fn(Str) -> T fails Mistake) -> T {
  text = io.read_text(file.path()) catch e {
    // Excel in Japan saves plain CSV as Shift JIS.
    if e.reason is :not_utf8 { fail Refusal { message: "{file}: save it as CSV UTF-8" } }
    fail Refusal { message: "{file}: {e.reason}" }
  }

  parse(text) catch e {
    fail Refusal { message: "{file}: {system.unquoted_line(e.message)}" }
  }
}

fn load_chain(file: cli.File) -> Chain { load(file, text => input.read_chain(text)) }

fn load_mixes(file: cli.File, flavors: [Text], packing: Packing) -> List<NamedMix> {
  claim if succeeds { make_a_set(result, packing) }

  load(file, text => input.read_mixes(text, flavors, packing))
}

spec fn differ_only_in_pins(mixes: [NamedMix], others: [NamedMix]) -> Bool {
  mixes.size == others.size and every at, mix in mixes {
    mix.name == others[at].name and mix.recipe == others[at].recipe
  }
}

fn terms_for(today: [NamedMix], options: Options) -> Terms {
  claim if succeeds { differ_only_in_pins(result.current, today) }

  var current = copy today
  for name in options.pin {
    at = current.find_where(mix => key_of(mix.name) == key_of(name))
      else fail cli.invalid("cartons", "--pin: no current mix is named {name}")
    current[at].is_pinned = true
  }

  Terms { current, max_added: options.changes, retool: options.retool else 0 }
}

spec fn added_to(current: Mixes, advised: Mixes) -> Int {
  advised.recipes.count(recipe => not current.recipes.has(recipe))
}

proof fn added_is_counted(terms: Terms, current: Mixes, advised: Mixes) {
  require current.recipes == terms.current.map(mix => mix.recipe)
  claim added_to(current, advised) == terms.added_count(advised.recipes)
}

// Each flavor's units are a multiple of `sleeve`, in every mix that isn't a current one.
spec fn adds_whole_sleeves(current: Mixes?, advised: [List<Units>], sleeve: SleeveSize) -> Bool {
  every recipe in advised {
    (current is some(today) and today.recipes.has(recipe))
      or every units in recipe { units % sleeve == 0 }
  }
}

// Designs mixes for these stores, and compares them with the current ones on the same stores.
fn recommend(stores: [Store], packing: Packing, terms: Terms, effort: Effort) -> Advice {
  spec current = terms.current_set(packing)
  proved require make_a_set(terms.current, packing) or terms == Terms {}

  claim if succeeds {
    result.chosen().is_for(stores) and result.chosen().mixes.packing == packing
  }

  claim if current is none { succeeds }
  claim fails or match result {
    :start(_) => current is none
    :keep(today) => current == today.mixes
    :switch(today, designed) =>
      current == today.mixes and today.is_for(stores) and designed.score.beats(today.score)
  }

  // Every pinned mix is advised, and no more mixes are added than are allowed.
  claim fails or every mix in terms.current {
    if mix.is_pinned { result.chosen().mixes.recipes.has(mix.recipe) }
  }

  claim if succeeds and current is some(today) and terms.max_added is some(most) {
    added_to(today, result.chosen().mixes) <= most
  }

  claim fails or adds_whole_sleeves(current, result.chosen().mixes.recipes, packing.sleeve)

  // A switch serves more stores, or as many and saves more units than its retooling costs.
  claim if succeeds and result is :switch(today, designed) {
    designed.score.unserved < today.score.unserved
      or (designed.score.unserved == today.score.unserved
        and today.score.units_off - designed.score.units_off
          > terms.retool * added_to(today.mixes, designed.mixes))
  }

  claim if succeeds { result.chosen().terms == terms }
  claim fails or result is :keep(_) or terms.are_sorted(result.chosen().mixes.recipes)
  claim if succeeds and terms.unmixed_with_pins(packing) is not none {
    stands_against_unmixed(result.chosen().score, stores, packing, terms, effort.work)
  }

  // A switch never retires a mix and leaves a place empty, if keeping that mix would be better.
  claim if succeeds and result is :switch(_, designed) {
    designed.wastes_no_place(stores, effort.work)
  }

  // No set of mixes is worked on for longer than --effort allows.
  claim before Plan.attempt(_, _, _, spare_work) { spare_work <= effort.work }

  today = terms.current_set(packing)
      .map(mixes => Plan.attempt(stores, mixes, terms, effort.work)) catch hard {
    fail Refusal {
      message: "with the current mixes, finding the closest order for {system.unquoted_line(hard.name)} takes too long. Raise --effort, or leave out --current",
    }
  }

  designed = design.design(stores, packing, today, effort)
  proof if current is some(mixes) {
    added_is_counted(terms, mixes, mixes)
    added_is_counted(terms, mixes, designed.mixes)
  }

  advise(today, designed)
}

fn save(file: cli.File, advised: [NamedMix], flavors: [Text], packing: Packing) {
  io.save(file.path(), input.write_mixes(advised, flavors, packing)) catch e {
    fail Unsaved { message: "{file} couldn't be saved: {e.reason}" }
  }
}

// A path that can't be looked at is reported when it's read or saved.
fn would_replace_stores(options: Options) -> Bool {
  file = options.save else return false
  io.is_same_file(file.path(), options.stores.path()) catch _ { false }
}

fn run(options: Options) -> Text {
  claim before recommend(stores, packing, terms, _) {
    packing.carton_size == options.size
      and packing.max_mixes == options.mixes
      and packing.sleeve == options.sleeve
      and terms.max_added == options.changes
      and terms.retool == (options.retool else 0)
      and terms.current.is_empty() == (options.current is none)
      and any load_chain(_) returned chain { stores == chain.stores }
      and if not terms.current.is_empty() {
        any load_mixes returned today { differ_only_in_pins(terms.current, today) }
      }
  }

  claim before report.report(advice, _) {
    any recommend returned made { advice == made }
  }

  claim before save(_, advised, _, packing) {
    any recommend returned made {
      advised.map(mix => mix.recipe) == made.chosen().mixes.recipes
        and packing == made.chosen().mixes.packing
    }
  }

  // Next week's file never has the packer split a sleeve for a mix that it isn't set up for.
  claim before save(_, advised, _, _) {
    any recommend(_, packing, terms, _) returned _ {
      adds_whole_sleeves(terms.current_set(packing), advised.map(mix => mix.recipe), options.sleeve)
    }
  }

  // A run that's refused writes nothing.
  claim before io.save(_, _, _) { recommend returned _ }

  if would_replace_stores(options) { fail cli.invalid("cartons", "--save names the stores' file") }

  chain = load_chain(options.stores)
  packing = Packing {
    carton_size: options.size,
    max_mixes: options.mixes,
    flavor_count: chain.flavors.size,
    sleeve: options.sleeve,
  }

  terms = match options.current {
    some(file) => terms_for(load_mixes(file, chain.flavors, packing), options)
    none => Terms {}
  }

  effort = Effort { work: options.effort * usual_work, seed: options.seed }
  advice = recommend(chain.stores, packing, terms, effort)
  text = report.report(advice, chain.flavors)
  if options.save is some(file) {
    save(file, report.advised_mixes(advice), chain.flavors, packing)
  }

  text
}

fn main() -> u8 {
  options = cli.read<Options>("cartons") catch e { return cli.report(e) }
  text = run(options) catch e {
    return match e {
      Refusal(refusal) => io.report(1, "cartons: {refusal.message}")
      cli.Error(bad_option) => cli.report(bad_option)
      Unsaved(unsaved) => io.report(3, "cartons: {unsaved.message}")
    }
  }

  io.with_stdout(add => add(text)) catch e { return io.report(3, "cartons: output was lost: {e}") }

  0
}
