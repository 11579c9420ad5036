import cli
import io
import system
import ./design { Effort, usual_work }
import ./input { Mistake, NamedMixes }
import ./mixes { CartonSize, MixCount, Packing }
import ./plans { Plan, advise }
import ./report { Names }

// Designs a few mixed-flavor cartons whose whole multiples come close to what each store wants.
data Options {
  stores: cli.File,        // a CSV file of store,flavor,wanted and optionally minimum,shelf
  size: CartonSize,        // the units in a carton
  mixes: MixCount,         // how many different mixes the packer allows
  current: cli.File?,      // today's mixes, as a CSV file of mix,flavor,units
  effort: Multiplier = 1,  // search this many times as long
  seed: Int = 1,           // another seed searches differently
}

Options is cli.Cli { stores as "STORES" }

type Multiplier = Int where 1 <= it <= 1_000_000
type BadFile { message: LogLine }

fn load<T: Owned>(file: cli.File, parse: fn(Str) -> T fails Mistake) -> T {
  text = io.read_text(file.path()) catch e {
    // Excel in Japan saves plain CSV as Shift JIS.
    if e.reason is :not_utf8 { fail BadFile { message: "{file}: save it as CSV UTF-8" } }
    fail BadFile { message: "{file}: {e.reason}" }
  }

  parse(text) catch e {
    fail BadFile { message: "{file}: {system.unquoted_line(e.message)}" }
  }
}

fn run(options: Options) -> Text {
  chain = load(options.stores, text => input.read_chain(text))
  packing = Packing {
    carton_size: options.size,
    max_mixes: options.mixes,
    flavor_count: chain.flavors.size,
  }

  current: NamedMixes? = if options.current is some(file) {
    load(file, text => input.read_mixes(text, chain.flavors, packing))
  } else {
    none
  }

  effort = Effort { work: options.effort * usual_work, seed: options.seed }

  today = current.map(named => Plan.of(chain.stores, named.mixes))
  advice = advise(today, design.design(chain.stores, packing, today, effort))
  report.report(advice, Names { flavors: chain.flavors, current_mixes: current?.names else [] })
}

fn main() -> u8 {
  options = cli.read<Options>("cartons") catch e { return cli.report(e) }
  text = run(options) catch e { return io.report(1, "cartons: {e.message}") }
  io.with_stdout(add => add(text)) catch e { return io.report(3, "cartons: output was lost: {e}") }

  0
}
