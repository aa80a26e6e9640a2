// How `pack` and `classify` read a file of scans, and what they refuse.
import server/scenarios { CommandResult, read_file_bytes, run_command, write_file }
import ../main { SmallLevel, output_of, refusal, scan_line, with_tool }
import ../scans { Radius }
import ../sphere

test "a bad scan is reported by its line" with scenarios {
  (input, message) = each(
    ("# nothing\n", "there are no scans in the input"),
    (
      "\n" + scan_line("a", 0),
      "line 2: radius 1 isn't a whole number of micrometers from 1 to 65535",
    ),
    (scan_line("a") + scan_line("b") + scan_line("a"), "line 3: there's already a pearl named a"),
    (
      scan_line("a") + "b" + " 9".repeat(42) + "\n",
      "line 2: this scan has level 1, and the first has level 0",
    ),
  )

  with_tool(() => {
    expect run_command("classify -", input: input) == refusal(message)
  })
}

// ## Joined files

// Windows programs often begin a file with a byte-order mark, and `cat` leaves it in the middle.
test "a pearl from the second of two joined files keeps its name" with scenarios {
  with_tool(() => {
    _ = output_of("pack - -o lot", "\u{feff}" + scan_line("a") + "\u{feff}" + scan_line("b"))
    expect output_of("unpack lot b") == scan_line("b")
  })
}

type ScanLine = scan | indented_scan | comment | blank

data ScanFile { has_mark: Bool, has_crlf: Bool, lines: List<ScanLine> }

test "joined files give just their own pearls, however each was saved" (files: [ScanFile; 3])
    with scenarios {
  var joined = "", expected = ""
  for f, file in files {
    if file.has_mark { joined.add("\u{feff}") }
    for i, kind in file.lines {
      scan = scan_line("P{f}-{i}", 5000 + i)
      line = match kind {
        :scan => scan
        :indented_scan => " \t{scan}"
        :comment => "# lot {f}\n"
        :blank => "\n"
      }

      joined.add(if file.has_crlf { line.replace("\n", "\r\n") } else { line })
      if kind is :scan | :indented_scan { expected.add(scan) }
    }
  }

  with_tool(() => {
    _ = output_of("pack - -o lot -t 0", joined + scan_line("last"))
    expect output_of("unpack lot") == expected + scan_line("last")
  })
}

// ## Files that are cut short

fn no_ending(line: Int) -> CommandResult {
  refusal("line {line}: this line has no line ending, so the file may be cut short")
}

test "a file that's cut inside its last radius is refused" with scenarios {
  command = each("pack scans.txt -o lot.prl", "classify scans.txt")
  with_tool(() => {
    write_file("scans.txt", scan_line("a") + "b{" 5000".repeat(11)} 50")
    expect run_command(command) == no_ending(2)
    expect read_file_bytes("lot.prl") is none
  })
}

test "a last line that's a comment needs no ending" with scenarios {
  with_tool(() => {
    expect output_of("classify -", "a{" 5000".repeat(12)}\r\n# the end") == "a round\n"
  })
}

// A scan of level 1 that's cut after 12 radii would pass for one of level 0.
test "wherever a file is cut, only whole scans are packed or classified" with scenarios {
  (mark, ending) = each(("", "\n"), ("\u{feff}", "\r\n"))
  (a, b) = ("a{" 50".repeat(42)}", "b{" 51".repeat(42)}")
  file = [mark + a, "#7", " ", mark + b, ""].join(ending)
  with_tool(() => {
    for size in mark.size + 1..=file.size {
      (cut, out) = (file.bytes[..size], "lot{size}")
      results = ["pack - -o {out} -t 0", "classify -"].map(line => run_command(line, input: cut))
      unended = cut[(cut.find_last('\n') else -1) + 1..]
      if ["", "#", "#7", "#7\r", " ", mark].any(harmless => unended == harmless.bytes) {
        has_b = size == file.size
        expect results[0].exit_code == 0
        expect output_of("unpack {out}") == if has_b { "{a}\n{b}\n" } else { "{a}\n" }
        expect results[1].stdout == if has_b { "a round\nb round\n" } else { "a round\n" }
      } else {
        refused = no_ending(1 + cut.count(byte => byte == '\n'))
        expect results == [refused, refused]
        expect read_file_bytes(out) is none
      }
    }
  })
}

// ## Comments

fn scan_in_comment(line: Int) -> CommandResult {
  refusal("line {line}: this begins with #, as a comment does, but it looks like a scan")
}

test "a scan that would be taken for a comment is refused by its line" with scenarios {
  command = each("pack - -o lot.prl --quiet", "classify -", "classify - --sheet")
  (a, b, c) = (" 5000".repeat(12), " 5100".repeat(12), " 5200".repeat(12))
  (input, line) =
    each(("P0001{a}\n#12{b}\nP0003{c}\n", 2), ("a{a}\n\n# end of tray 1" + "b{b}\nc{c}\n", 3))

  with_tool(() => {
    expect run_command(command, input: input) == scan_in_comment(line)
    expect read_file_bytes("lot.prl") is none
  })
}

test "other comments are skipped, though they have numbers" with scenarios {
  input = "# trays 1 2 3 4 5 6 7 8 9 10 11\n"
    + "a{" 5000".repeat(12)}\n"
    + "# 1 2 3 4 5 6 7 8 9 10 11 12 are done\n"
    + "#1 2 3 4 5 6 7 8 9 10 11 12\n"
    + "b{" 5100".repeat(12)}\n"
    + "# end of tray 1"
  with_tool(() => {
    expect output_of("classify -", input) == "a round\nb round\n"
  })
}

table Lead   | chars: Str {
  nothing    | ""
  blanks     | " \t"
  mark       | "\u{feff}"
  hash       | "#"
  blank_hash | " # "
  comment    | "# end of tray 1"
}

table Gap | chars: Str {
  space   | " "
  tab     | "\t"
  wide    | " \t "
}

// `leads` are what comes before the name, such as the unended last line of the file before.
data WrittenScan { leads: List<Lead>, gap: Gap, has_last_gap: Bool, has_crlf: Bool }

test "however scans are named or joined, pack stores them all or refuses" (
  written: [WrittenScan; 3],
  level: SmallLevel,
) with scenarios {
  radii =
    List.filled_by(written.size, i => List.filled(sphere.point_count(level), Radius(5000 + u16(i))))
  var input = ""
  for i, scan in written {
    input.add("{scan.leads.map(lead => lead.chars).join("")}P{i}")
    for radius in radii[i] { input.add("{scan.gap.chars}{radius}") }
    if scan.has_last_gap { input.add(scan.gap.chars) }
    input.add(if scan.has_crlf { "\r\n" } else { "\n" })
  }

  with_tool(() => {
    ran = run_command("pack - -o lot -t 0", input: input)
    if ran.exit_code == 0 {
      // A name may begin with a mark, which `lines` would drop.
      unpacked = output_of("unpack lot")
      expect unpacked.trim_end().split('\n').map(line => scans.parse(line).radii) == radii
    } else {
      expect ran.exit_code == 1 and read_file_bytes("lot") is none

      // A mark between blanks is a word, and so makes a bad line too.
      expect written.any(scan => scan.leads.any(lead => lead.chars.contains("#") or lead is :mark))
    }
  })
}

test "a name that's a mark and then # is stored, and isn't lost if it's packed again"
    with scenarios {
  scan = scan_line("\u{feff}#P0")
  with_tool(() => {
    _ = output_of("pack - -o lot", " \t{scan}")
    expect output_of("unpack lot") == scan
    expect run_command("pack - -o again", input: scan_line("a") + scan) == scan_in_comment(2)
  })
}

// Only spaces and tabs separate words, and digits needn't make a radius.
test "a comment is refused just if its last twelve words, after its first, are digits"
    with scenarios {
  numbers = ["5000", "0", "007", "65536", "9".repeat(30)]
  (first, gap, ending) = each(("#", " ", "\n"), (" #12", "\t", " \r\n"), ("#", " \t ", ""))
  with_tool(() => {
    for (count, odd_word) in [(11, "7"), (12, "7"), (12, "-7"), (13, "7.0"), (14, "7\r7")] {
      for odd_at in 0..count {
        var words = List.filled_by(count, i => numbers[i % numbers.size])
        words[odd_at] = odd_word
        input = "{scan_line("a")}{first}{gap}{words.join(gap)}{ending}"
        if count >= 12 and (odd_word == "7" or odd_at < count - 12) {
          expect run_command("classify -", input: input) == scan_in_comment(2)
        } else {
          expect output_of("classify -", input) == "a round\n"
        }
      }
    }
  })
}

// ## Names

// One program writes an accented letter as one character, and another as a letter and its accent.
test "a pearl can't be entered twice by writing its accent another way" with scenarios {
  with_tool(() => {
    expect run_command("pack - -o lot", input: scan_line("po\u{113}") + scan_line("poe\u{304}"))
      == refusal("line 2: there's already a pearl named \"poe\u{304}\"")
  })
}

table Letter  | whole: Str | in_parts: Str {
  e           | "e"        | "e"
  capital_e   | "E"        | "E"
  e_macron    | "\u{113}"  | "e\u{304}"
  e_acute     | "\u{e9}"   | "e\u{301}"
  two_accents | "\u{1ec7}" | "e\u{302}\u{323}"
  syllable    | "\u{d55c}" | "\u{1112}\u{1161}\u{11ab}"
}

table Invisible    | chars: Str {
  nothing          | ""
  soft_hyphen      | "\u{ad}"
  zero_width_space | "\u{200b}"
  word_joiner      | "\u{2060}"
  byte_order_mark  | "\u{feff}"
}

data Spelling { is_in_parts: Bool, extra: Invisible }

fn Spelling.name(self, letter: Letter) -> Text {
  "po{@extra.chars}{if @is_in_parts { letter.in_parts } else { letter.whole }}"
}

test "two names are one pearl's just if they read the same" (
  letters: [Letter; 2],
  spellings: [Spelling; 3],
) with scenarios {
  [first, second, asked] = spellings
  (a, b) = (scan_line(first.name(letters[0])), scan_line(second.name(letters[1]), 5100))
  with_tool(() => {
    ran = run_command("pack - -o lot -t 0", input: a + b)
    if letters[0] == letters[1] {
      expect ran.exit_code == 1
      expect ran.stderr.starts_with("pearls: line 2: there's already a pearl named ")
    } else {
      expect output_of("unpack lot {asked.name(letters[1])} {asked.name(letters[0])}") == b + a
    }
  })
}
