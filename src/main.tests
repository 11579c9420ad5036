// Runs the whole command on a simulated machine.

import server/scenarios {
  CommandResult, check_all_or_nothing, main_host, read_file, run_command, write_file,
}

const stores = """
  store,flavor,wanted,minimum,shelf
  渋谷,ume,8,,
  渋谷,yuzu,4,,
  Ueno,ume,5,,
  Ueno,yuzu,1,,
  Kiosk,ume,3,,
  Kiosk,total,,2,5
  """

// Runs `scene` beside a few small files, for cartons of 6.
fn with_small_files(scene: fn()) {
  files: [(Str, [u8])] = [
    ("stores", stores),
    ("even", "mix,flavor,units\nEven,ume,3\nEven,yuzu,3"),
    ("best", "mix,flavor,units\nSour,ume,4\nSour,yuzu,2"),
    ("pair", "mix,flavor,units\nSour,ume,4\nSour,yuzu,2\nPlum,ume,5\nPlum,yuzu,1"),
    ("rivals", "store,flavor,wanted,minimum,shelf\nBig,ume,60,6,\nBig,yuzu,0,,0\nSmall,yuzu,3,3,"),
    ("shift-jis", [0x8f, 0x61, 0x92, 0x4a]),
  ]
  scenarios.run(main, autostart: false, files: files, scene)
}

// Each case is a folder, cases/TOPIC/NAME. It holds stores.csv, any current.csv, and the reports
// that are expected of them.
const cases = embed "cases/"

// Runs `scene` beside the files of one case.
fn with_case(folder: Str, scene: fn()) {
  var files = List<(Str, [u8])>()
  for (path, contents) in cases {
    if path.strip_prefix("{folder}/") is some(name) { files.push((name, contents)) }
  }

  scenarios.run(main, autostart: false, files: files, scene)
}

// Expects the case's stores to get the report that's in one of its files.
fn expect_report(options: Str, report_file: Str = "report.txt") {
  expect run_command("stores.csv {options}")
    == CommandResult { stdout: read_file(report_file) else panic("the case has that report") }
}

// The advice and its report

test "a better set is recommended, with its recipes, orders and reasons" with scenarios {
  with_small_files(() => {
    expect run_command("stores --size 6 --mixes 1 --current even") == CommandResult {
      stdout: """
        Switch to the new mixes: they beat the current ones.
        Mixes    Unserved stores  Units off  Exact fits
        Current                1         11      0 of 3
        New                    1          5      1 of 3
        Added: Mix 1
        Retired: Even

        Recipes, for cartons of 6
        Mix    ume  yuzu  Cartons to pack
        Mix 1    4     2                3

        Orders: cartons of each mix, then units of each flavor (over or under what's wanted)
        Store     Mix 1     ume    yuzu  Surplus  Short
        渋谷          2       8       4        0      0
        Ueno          1  (-1) 4  (+1) 2        1      1
        Kiosk  unserved

        Unserved
          Kiosk: it takes 2 to 5 units, and no multiple of 6 is in that range.

        Why an exact fit is impossible
          Every order totals a multiple of the carton size, 6.
            Kiosk would need 3, which leaves 3
          In every mix, and so in every order, ume is a multiple of 4.
            Ueno would need 5, which leaves 1
            Kiosk would need 3, which leaves 3
          In every mix, and so in every order, yuzu is a multiple of 2.
            Ueno would need 1, which leaves 1

        """,
    }
  })
}

test "current mixes that can't be beaten are kept, under their own names" with scenarios {
  with_small_files(() => {
    printed = run_command("stores --size 6 --mixes 1 --current best").stdout
    expect printed.starts_with("Keep the current mixes") and printed.contains("Sour    4     2")
    expect run_command("stores --size 6 --mixes 1").stdout.starts_with("These are the best")
  })
}

test "new mixes are sorted, and the same ones keep their order if they're current" with scenarios {
  with_small_files(() => {
    expect run_command("stores --size 6 --mixes 2 --current even --seed {each(1..=4)}").stdout
      .contains("Mix 1    5     1                1\nMix 2    4     2                2\n")
    expect run_command("stores --size 6 --mixes 2 --current pair").stdout
      .contains("Sour    4     2                2\nPlum    5     1                1\n")
  })
}

test "a kept mix has its first name, and an added one skips the current names" with scenarios {
  with_small_files(() => {
    write_file(
      "taken",
      "mix,flavor,units\nＭＩＸ　１,yuzu,6\nmix\u{200b} 2,ume,4\nmix 2,yuzu,2\nB,ume,4\nB,yuzu,2",
    )
    printed = run_command("stores --size 6 --mixes 3 --current taken").stdout
    expect printed.contains("\nKept: mix\u{200b} 2\nAdded: Mix 3\nRetired: ＭＩＸ　１, B\n\n")
  })
}

test "a store that the new mixes drop is named" with scenarios {
  with_small_files(() => {
    printed = run_command("rivals --size 6 --mixes 1 --current even").stdout
    expect printed.contains("Warning: Small is served today, but not by the new mixes.\n")
  })
}

test "a switch may drop one store to serve two, and says why" with scenarios {
  with_case("report/dropped_store", () => {
    expect_report("--size 12 --mixes 1 --current current.csv")
  })
}

test "each unserved store is given its own reason" with scenarios {
  with_case("report/unserved_reasons", () => {
    expect_report("--size 12 --mixes 1 --current current.csv --changes 0")
  })
}

test "a demand that would take negative cartons is explained" with scenarios {
  with_case("report/negative_cartons", () => {
    expect_report("--size 12 --mixes 3 --current current.csv --sleeve 5")
  })
}

test "a reason may be about two flavors together" with scenarios {
  with_case("report/equal_flavors", () => {
    expect_report("--size 2 --mixes 1 --current current.csv --pin Pair")
  })
}

// Bad files and options

test "a bad file exits with 1, and says which file and why" with scenarios {
  (arguments, message) = each(
    ("missing --size 6", "missing: no such file or folder"),
    ("shift-jis --size 6", "shift-jis: save it as CSV UTF-8"),
    ("even --size 6", "even: the header has no column named store"),
    ("stores --size 7 --current even", "even: Even totals 6, but a carton holds 7"),
  )
  with_small_files(() => {
    expect run_command("{arguments} --mixes 1")
      == CommandResult { exit_code: 1, stderr: "cartons: {message}\n" }
  })
}

test "current mixes with a flavor that no store lists are refused" with scenarios {
  with_case("refused/discontinued_flavor", () => {
    expect run_command("stores.csv --size 12 --mixes 1 --current current.csv") == CommandResult {
      exit_code: 1,
      stderr: "cartons: current.csv: line 3: no store lists sakura, even as 0 wanted\n",
    }
  })
}

test "a bad option exits with 2" with scenarios {
  options =
    each("--size 0 --mixes 1", "--size 6 --mixes 0", "--size 6", "--size 6 --mixes 1 --effort 0")
  with_small_files(() => { expect run_command("stores {options}").exit_code == 2 })
}

test "a pin that names no current mix is a bad option" with scenarios {
  with_case("terms/weekly", () => {
    expect run_command("stores.csv --size 12 --mixes 2 --current current.csv --pin Gift")
      == CommandResult {
        exit_code: 2,
        stderr: "cartons: --pin: no current mix is named Gift (see --help)\n",
      }
  })
}

test "an option that goes with --current is refused without it" with scenarios {
  (option, value) =
    each(("--pin", "Even"), ("--changes", "0"), ("--changes", "1"), ("--retool", "0"))
  with_small_files(() => {
    expect run_command("stores --size 6 --mixes 1 {option} {value}")
      == CommandResult { exit_code: 2, stderr: "cartons: {option} needs --current (see --help)\n" }
  })
}

test "N is from 0 to 1,000,000" with scenarios {
  option = each("--changes", "--retool")
  (number, exit_code) = each(("-1", 2), ("0", 0), ("1000000", 0), ("1000001", 2), ("1.5", 2))
  with_small_files(() => {
    write_file("one", "store,flavor,wanted\nUeno,ume,3\nUeno,yuzu,3")
    ended = run_command("one --size 6 --mixes 1 --current even {option} {number}")
    expect ended.exit_code == exit_code and ended.stderr.contains(option) == (exit_code == 2)
  })
}

test "a sleeve holds from 1 to 1,000,000 units" with scenarios {
  (number, exit_code) =
    each(("-3", 2), ("0", 2), ("1", 0), ("1000000", 0), ("1000001", 2), ("1.5", 2), ("few", 2))
  with_small_files(() => {
    write_file("one", "store,flavor,wanted\nUeno,ume,1000000")
    ended = run_command("one --size 1000000 --mixes 1 --sleeve {number}")
    expect ended.exit_code == exit_code and ended.stderr.contains("--sleeve") == (exit_code == 2)
  })
}

// Names and sum rows

test "a shelf limit applies though its row has U+200B after the store's name" with scenarios {
  with_case("names/invisible_character", () => expect_report("--size 24 --mixes 1"))
}

test "other names keep their spaces, and may have the word total in them" with scenarios {
  with_case("names/spaces", () => expect_report("--size 24 --mixes 1"))
}

test "a 合計 row limits the whole store" with scenarios {
  with_case("sum_rows/as_limit", () => expect_report("--size 24 --mixes 1"))
}

test "a 合計 row with spaces in it limits the whole store" with scenarios {
  with_case("sum_rows/as_limit_spaced", () => expect_report("--size 24 --mixes 1"))
}

test "a 合計 row with a wanted quantity is refused" with scenarios {
  with_case("sum_rows/as_flavor", () => {
    expect run_command("stores.csv --size 24 --mixes 1") == CommandResult {
      exit_code: 1,
      stderr: "cartons: stores.csv: line 6: a total row only has limits, so leave wanted blank\n",
    }
  })
}

test "a sheet's sum row is refused, and isn't served or packed" with scenarios {
  (name, message) = each(
    ("as_store", "合計 is a total and not a store, so leave this row out"),
    ("as_store_in_english", "TOTAL is a total and not a store, so leave this row out"),
    ("as_flavor_spaced", "a total row only has limits, so leave wanted blank"),
  )
  with_case("sum_rows/{name}", () => {
    expect run_command("stores.csv --size 24 --mixes {each(1, 2)}")
      == CommandResult { exit_code: 1, stderr: "cartons: stores.csv: line 4: {message}\n" }
  })
}

// Chains that are hard for the search

test "unmixed cartons are advised where they fit every store" with scenarios {
  set_time_limit(120s)
  with_case("unmixed/six_flavors", () => expect_report("--size 24 --mixes 6"))
}

test "unmixed cartons of 30 flavors get their report" with scenarios {
  with_case("unmixed/thirty_flavors", () => {
    expect_report("--size 24 --mixes 30 --current current.csv --changes 0")
  })
}

test "orders of unmixed cartons keep to a store's limits on its total" with scenarios {
  with_case("unmixed/limited_totals", () => {
    expect_report("--size 12 --mixes 3 --current current.csv --changes 0")
  })
}

test "four stores that take one unit over or under are all fitted" with scenarios {
  set_time_limit(120s)
  with_case("tight_limits/four_stores", () => expect_report("--size 24 --mixes 3"))
}

test "two kiosks get mixes of their own, beside the current ones" with scenarios {
  with_case("tight_limits/two_kiosks", () => {
    expect_report("--size 24 --mixes 5 --current current.csv --retool 1")
  })
}

test "a set or a store that's too hard for the search doesn't cost the report" with scenarios {
  (name, mix_count) = each(("swap", 5), ("shake", 6), ("stand_in", 7))
  with_case("too_hard/{name}", () => expect_report("--size 24 --mixes {mix_count}"))
}

// Pins, changes and retooling

test "with nothing limited or charged, both mixes are replaced" with scenarios {
  with_case("terms/weekly", () => {
    expect_report("--size 12 --mixes 2 --current current.csv", "free.txt")
  })
}

test "pinned mixes stay though nobody orders one, and a store is left unserved" with scenarios {
  with_case("terms/two_pins", () => {
    expect_report("--size 12 --mixes 3 --current current.csv --pin Green --pin Even")
  })
}

test "of mixes that share a recipe, the pinned ones are kept, each in its own place"
    with scenarios {
  (pins, lines) = each(
    ("--pin c", "Kept: C\nAdded: Mix 1\nRetired: A, B\n"),
    ("--pin c --pin Ｃ\u{200b} --pin B", "Kept: B, C\nAdded: Mix 1\nRetired: A\n"),
    ("--pin C --pin A", "Kept: A, C\nAdded: Mix 1\nRetired: B\n"),
    ("--pin C --pin B --pin A --mixes 4", "Kept: A, B, C\nAdded: Mix 1\n\n"),
  )
  with_small_files(() => {
    write_file("twins", "mix,flavor,units\nA,yuzu,6\nB,ume,1\nB,yuzu,5\nC,yuzu,6")
    write_file("plums", "store,flavor,wanted\nUeno,ume,6\nUeno,yuzu,0")
    expect run_command("plums --size 6 --mixes 3 --current twins {pins}").stdout.contains(lines)
  })
}

test "a mix is retired for its pinned twin, to make room for another" with scenarios {
  with_case("terms/pinned_twin", () => {
    expect_report("--size 12 --mixes 2 --current current.csv --pin Gift")
  })
}

test "with one change allowed, the best one is made" with scenarios {
  with_case("terms/weekly", () => {
    expect_report("--size 12 --mixes 2 --current current.csv --changes 1", "one_change.txt")
  })
}

test "with no changes allowed, the current mixes are kept though a store is unserved"
    with scenarios {
  with_small_files(() => {
    printed = run_command("rivals --size 6 --mixes 2 --current even --changes 0").stdout
    expect printed.starts_with("Keep the current mixes") and printed.contains("\nUnserved\n  Big:")
  })
}

test "where one change pays and two don't, that one is made" with scenarios {
  with_case("terms/weekly", () => {
    expect_report("--size 12 --mixes 2 --current current.csv --retool 7", "retooled.txt")
  })
}

test "a change that saves just what it costs isn't made" with scenarios {
  with_case("terms/weekly", () => {
    expect_report("--size 12 --mixes 2 --current current.csv --retool 10", "tie.txt")
  })
}

test "a store is served whatever the retooling, and a pin matches in any width" with scenarios {
  with_case("terms/kiosk", () => {
    expect_report("--size 12 --mixes 3 --current current.csv --pin ＧＩＦＴ --retool 1000")
  })
}

// Sleeves

test "a first design is the best in whole sleeves, even if a store is left unserved"
    with scenarios {
  (name, option, report_file) = each(
    ("first_design", "--sleeve 3", "of_three.txt"),
    ("first_design", "--sleeve 1", "of_one.txt"),
    ("first_design", "", "of_one.txt"),
    ("kiosk", "--sleeve 3", "report.txt"),
    ("one_sleeve", "--sleeve 12", "report.txt"),
  )
  with_case("sleeves/{name}", () => expect_report("--size 12 --mixes 2 {option}", report_file))
}

test "a current mix that splits sleeves is kept, saved, and kept again next week" with scenarios {
  options = "--size 12 --mixes 2 --current current.csv --sleeve 3"
  with_case("sleeves/split", () => {
    expect_report("{options} --save current.csv")
    expect read_file("current.csv") == """
      \u{feff}mix,flavor,units
      Green,matcha,7
      Green,sakura,4
      Green,yuzu,1
      Mix 1,sakura,6
      Mix 1,yuzu,6

      """
    expect_report(options, "next_week.txt")
  })
}

test "a mix that splits sleeves can be pinned, beside one change that's charged" with scenarios {
  options =
    "--size 12 --mixes 3 --current current.csv --pin Green --changes 1 --retool 2 --sleeve 2"
  with_case("sleeves/split_pinned", () => expect_report(options))
}

test "if sleeves can't fill a carton, the current mixes are kept, and there have to be some"
    with scenarios {
  command = "rivals --size 6 --mixes 2 --sleeve {each(4, 7, 1_000_000)} --save next"
  with_small_files(() => {
    expect run_command(command) == CommandResult {
      exit_code: 2,
      stderr: "cartons: --sleeve doesn't divide --size, so no mix can be designed (see --help)\n",
    }

    expect read_file("next") is none
    expect run_command("{command} --current even")
      == run_command("rivals --size 6 --mixes 2 --current even --changes 0")
    expect read_file("next") == "\u{feff}mix,flavor,units\nEven,ume,3\nEven,yuzu,3\n"
  })
}

test "a small chain gets the best set in sleeves, though no good set is near it" with scenarios {
  options = "--size 24 --mixes 2 --current current.csv --changes 2 --retool 8 --sleeve 3"
  with_case("sleeves/lone_best", () => {
    printed = run_command("stores.csv {options}").stdout
    expect printed.lines()[3] == "New                    2        223         16      0 of 7"
  })
}

// Saving

test "the mixes that are saved over the current ones are kept next week" with scenarios {
  options = "--size 12 --mixes 2 --current current.csv --retool 7"
  with_case("terms/weekly", () => {
    expect_report("{options} --save current.csv", "retooled.txt")
    expect read_file("current.csv") == """
      \u{feff}mix,flavor,units
      Mix 2,matcha,7
      Mix 2,sakura,3
      Mix 2,yuzu,2
      Mix 3,matcha,4
      Mix 3,sakura,3
      Mix 3,yuzu,5

      """
    expect_report(options, "next_week.txt")
  })
}

test "a first design and a kept set are saved too, without the flavors they lack" with scenarios {
  (options, rows) = each(
    ("--mixes 1", "Mix 1,ume,6\n"),
    ("--mixes 3 --current spare", "柚子,yuzu,6\nB,ume,6\nA,ume,6\n"),
  )
  with_small_files(() => {
    write_file("plums", "store,flavor,wanted\nUeno,ume,6\nUeno,yuzu,0")
    write_file("spare", "mix,flavor,units\n柚子,UME,0\n柚子,YUZU,6\nB,ume,6\nA,ume,6")
    expect run_command("plums --size 6 {options} --save next")
      == run_command("plums --size 6 {options}")
    expect read_file("next") == "\u{feff}mix,flavor,units\n{rows}"
  })
}

test "names that Excel would take for formulas are saved as they're printed" with scenarios {
  with_small_files(() => {
    write_file("sums", "store,flavor,wanted\nUeno,+ume,6")
    write_file("cells", "mix,flavor,units\n=A1,+ume,6")
    expect run_command("sums --size 6 --mixes 1 --current cells --save next").exit_code == 0
    expect read_file("next") == "\u{feff}mix,flavor,units\n=A1,+ume,6\n"
  })
}

test "saving over the stores' file is a bad option" with scenarios {
  with_case("refused/saving_over_stores", () => {
    expect run_command("stores.csv --size 12 --mixes 1 --save ./stores.csv") == CommandResult {
      exit_code: 2,
      stderr: "cartons: --save names the stores' file (see --help)\n",
    }
  })
}

test "a run that's refused writes nothing" with scenarios {
  (options, exit_code) = each(
    ("--size 7 --current even --save even", 1),
    ("--size 7 --current even --save next", 1),
    ("--size 6 --current even --pin Odd --save even", 2),
    ("--size 6 --retool 1 --save next", 2),
    ("--size 6 --save ./stores", 2),
  )
  with_small_files(() => {
    before = read_file("even")
    expect run_command("stores --mixes 1 {options}").exit_code == exit_code
    expect read_file("even") == before and read_file("stores") == stores
    expect read_file("next") is none
  })
}

test "if saving fails, the file is named and left as it was, with no report" with scenarios {
  with_small_files(() => {
    before = read_file("even")
    main_host().edit_disk(disk => { disk.free_bytes = 0 })
    ended = run_command("stores --size 6 --mixes 1 --current even --save even")
    expect ended == CommandResult {
      exit_code: 3,
      stderr: "cartons: even couldn't be saved: the disk is full\n",
    }

    expect read_file("even") == before
  })
}

test "the current file is replaced whole or not at all, whatever fails" with scenarios {
  with_small_files(() => {
    write_file("plums", "store,flavor,wanted\nUeno,ume,6\nUeno,yuzu,0")
    check_all_or_nothing("plums --size 6 --mixes 1 --current even --save even")
  })
}
