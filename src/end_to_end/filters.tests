// The options that choose pearls for `sheet` and `pairs`.
import server/scenarios { CommandResult, run_command }
import ../cases
import ../main { Heading, output_of, scan_line, scans_of, with_tool }

// ## Which pearls pass

fn names_in(printed: Str) -> Text { printed.lines()[1..].map(line => line.cut(' ').0).join(" ") }

test "a sheet has the pearls that pass all the filters" with scenarios {
  lot_heading = Heading { level: 4, tolerance: 400 }.of_sheet()
  with_tool(() => {
    _ = output_of("pack - -o lot --tolerance 400", scans_of(cases.sheet_lot()))
    expect output_of("sheet lot --from 10 --under 11 --max-rings 1 --max-dimples 1").lines() == [
      lot_heading,
      "plain round 10.00 10.00 0 0",
      "one-ring circled 10.20 10.20 1 0",
      "one-ring-b circled 10.28 10.28 1 0",
      "oval semi-baroque 10.50 11.34 0 0",
    ]

    expect names_in(output_of("sheet lot --class semi-baroque")) == "oval"
    expect names_in(output_of("sheet lot --from 10.5")) == "oval eleven"
    expect names_in(output_of("sheet lot --from 0 --under 10.00")) == "shy"
    expect names_in(output_of("sheet lot --from 10.2 --under 10.21")) == "one-ring two-rings"
    expect names_in(output_of("sheet lot --class circled --max-dimples 0")) == "one-ring one-ring-b"
    for none_pass in ["--under 0", "--from 1000", "--class circled --max-rings 0"] {
      expect output_of("sheet lot {none_pass}") == "{lot_heading}\n"
    }
  })
}

test "pairs can be filtered, and held to the same number of rings" with scenarios {
  with_tool(() => {
    expect output_of("pack - -o lot --tolerance 0 --quiet", scans_of(cases.sheet_lot())) == ""
    expect output_of("pairs lot --from 10 --same-rings")
      == "pitted plain round 10.00 18\none-ring one-ring-b circled 10.23 80\n"
    expect output_of("pairs lot --class circled --within 200").contains("two-rings")
    expect output_of("pairs lot --class baroque") == ""
  })
}

// This picks the scans by what `classify --sheet` prints, and packs those by themselves.
test "filters give the sheet and the pairs of a catalog of just the pearls that pass"
    with scenarios {
  (filters, sizes, max_rings, max_dimples) = each(
    ("--from 10.5 --under 12.25", (10.5, 12.25), 99, 99),
    ("--max-rings 0 --max-dimples 0", (0.0, 99.0), 0, 0),
    ("--under 12 --max-rings 1", (0.0, 12.0), 1, 99),
  )

  with_tool(() => {
    scanned = output_of("sample --count 80 --level 3")
    graded = output_of("classify - --sheet", scanned)
    var passing = ""
    for i, line in graded.lines() {
      [size, _, rings, dimples] =
        line.words().filter_map(word => word.to_float()) else panic("it has four numbers")
      if sizes.0 <= size < sizes.1 and rings <= F64(max_rings) and dimples <= F64(max_dimples) {
        passing.add("{scanned.lines()[i]}\n")
      }
    }

    expect 20 < passing.lines().size < 70
    _ = output_of("pack - -o all", scanned)
    _ = output_of("pack - -o some", passing)
    for command in ["sheet", "pairs --within 500", "pairs --within 500 --same-rings"] {
      expect output_of("{command} all {filters}") == output_of("{command} some")
    }
  })
}

// ## Filters that are wrong or repeated

test "a wrong filter is a wrong command line" with scenarios {
  filters = each(
    "--class round --from 10.5 --under 10.50",
    "--from 11 --under 10",
    "--class oval",
    "--class semi_round",
    "--from -1",
    "--under -0.01",
    "--max-rings -1",
    "--max-dimples -1",
    "--max-rings 1.5",
    "--from 10.001",
    "--under 10.500",
    "--from 1e1",
    "--from 1..",
    "--from .",
  )

  command = each("sheet", "pairs")
  with_tool(() => {
    _ = output_of("pack - -o lot", scan_line("a"))
    ran = run_command("{command} lot {filters}")
    expect (ran.exit_code, ran.stdout) == (2, "")
  })
}

fn is_refused_as_repeated(ran: CommandResult, filter: Str) -> Bool {
  ran.exit_code == 2
    and ran.stdout == ""
    and ran.stderr.lines()[0].contains("{filter}: a filter can't be given twice")
}

test "a filter that's given twice is refused by its name, even with the same value" with scenarios {
  command = each("sheet", "pairs")
  (filters, repeated) = each(
    ("--max-dimples 0 --max-dimples 5", "--max-dimples"),
    ("--max-dimples 0 --from 9 --max-dimples 5", "--max-dimples"),
    ("--class round --class circled", "--class"),
    ("--max-rings 1 --max-rings 1", "--max-rings"),
    ("--from 12 --from=9 --under 11", "--from"),
    ("--from 10 --under 11 --under 9", "--under"),
  )

  with_tool(() => {
    _ = output_of("pack - -o lot", scan_line("a"))
    ran = run_command("{command} lot {filters}")
    expect ran.exit_code == 2
    expect is_refused_as_repeated(ran, repeated)
  })
}

table Typed   | option: Str     | value: Str {
  round       | "--class"       | "round"
  circled     | "--class"       | "circled"
  from_9      | "--from"        | "9"
  from_10     | "--from"        | "10"
  under_11    | "--under"       | "11"
  under_12    | "--under"       | "12"
  no_rings    | "--max-rings"   | "0"
  few_rings   | "--max-rings"   | "5"
  no_dimples  | "--max-dimples" | "0"
  few_dimples | "--max-dimples" | "5"
}

fn number(text: Str) -> F64 { text.to_float() else panic("it's a number") }

// It takes the words of a pearl's line on the sheet.
fn Typed.is_met_by(self, words: [Str]) -> Bool {
  [_, class, size, _, rings, dimples] = words else panic("it has six words")
  match @option {
    "--class" => class == @value
    "--from" => number(size) >= number(@value)
    "--under" => number(size) < number(@value)
    "--max-rings" => number(rings) <= number(@value)
    else => number(dimples) <= number(@value)
  }
}

type FewTyped = List<Typed> where it.size <= 5

test "no line and no pair names a pearl that fails a filter that was typed" (typed: FewTyped)
    with scenarios {
  filters = typed.map(filter => "{filter.option} {filter.value}").join(" ")
  repeated = typed.filter(filter => typed.count(other => other.option == filter.option) > 1)
  with_tool(() => {
    _ = output_of("pack - -o lot", output_of("sample --count 30 --level 3"))
    everything = output_of("sheet lot")
    lines = everything.lines()[1..].map(line => line.words().list())
    passing =
      lines.filter(words => typed.all(filter => filter.is_met_by(words))).map(words => words[0])
    shown = run_command("sheet lot {filters}")
    paired = run_command("pairs lot --within 9000 {filters}")
    for line in shown.stdout.lines().filter(line => not line.starts_with("#")) {
      expect passing.has(line.cut(' ').0)
    }

    for line in paired.stdout.lines() {
      expect line.words().list()[..2].all(name => passing.has(name))
    }

    for ran in [shown, paired] {
      if repeated.is_empty() {
        expect ran.exit_code == 0
      } else {
        expect repeated.any(filter => is_refused_as_repeated(ran, filter.option))
      }
    }
  })
}

test "the help lists the filters, and doesn't say that they can be repeated" with scenarios {
  with_tool(() => {
    help = output_of(each("sheet --help", "help pairs"))
    expect help.contains("only a size below this\n") and not help.contains("repeated")
  })
}

test "any other option may be given twice, and the last counts" with scenarios {
  with_tool(() => {
    _ = output_of("pack - -o other -o lot -t 9 -t 0", scan_line("a") + scan_line("b", 5100))
    expect output_of("pairs lot --within 0 --same-rings --within 50 --same-rings --from 9")
      == "a b round 10.01 50\n"
  })
}
