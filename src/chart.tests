import ./samples

fn stitches_of(chart: Str) -> Text {
  parse(chart).stitches.map(stitch => "{stitch.first.name()}-{stitch.last.name()}").join(" ")
}

test "each stroke joins the holes at its ends" {
  expect stitches_of("o-o\n|X|\no-o") == "A1-B1 A1-A2 A1-B2 B1-A2 B1-B2 A2-B2"
  expect stitches_of(". o .\n / \\\no . o\n") == "B1-A2 B1-C2"
}

test "a stroke over a hole makes one long stitch" {
  expect stitches_of("o---o-o") == "A1-C1 C1-D1"
  expect stitches_of("o . o\n \\ /\n. x .\n / \\\no . o") == "A1-C3 C1-A3"
}

test "the grid reaches the farthest holes, used or not" {
  expect parse("o-o-o .\n\n.\n\n\n").corner.name() == "D2"
}

test "a chart may have a byte-order mark and CR LF" {
  expect stitches_of("\u{feff}o-o\r\n|\r\no\r\n") == "A1-B1 A1-A2"
}

test "a mistake is reported where it is" {
  expect parse("o-o-o?") fails :at(Place { line: 0, offset: 5 }, :unknown_mark)
  expect parse("o-o–o") fails :at(Place { line: 0, offset: 3 }, :unknown_mark)
  expect parse("o--o") fails :at(Place { line: 0, offset: 3 }, :off_grid)
  expect parse("o-o\no-o") fails :at(Place { line: 1, offset: 0 }, :off_grid)
  expect parse("o-o-o-") fails :at(Place { line: 0, offset: 5 }, :loose_stroke)
  expect parse(" -o-o-o") fails :at(Place { line: 0, offset: 1 }, :loose_stroke)
  expect parse("o\n|X\no-o") fails :at(Place { line: 1, offset: 1 }, :loose_stroke)
}

test "the grid ends at Z26" {
  expect parse("o-o-o" + "\n".repeat(50) + ". ".repeat(26)).corner.name() == "Z26"
  expect parse(". ".repeat(27)) fails :at(Place { line: 0, offset: 52 }, :too_far)
  expect parse(".\n\n".repeat(27)) fails :at(Place { line: 52, offset: 0 }, :too_far)
}

test "a design has 2 to 60 stitches" {
  sixty = ("o-".repeat(20) + "o\n\n").repeat(3)
  expect parse("") fails :stitch_count(0)
  expect parse("o-o") fails :stitch_count(1)
  expect parse(sixty).stitches.size == 60
  expect parse(sixty + "o-o") fails :stitch_count(61)
}

test "any text is read or refused, without a panic" (marks: List<u8>, rest: Text) {
  alphabet = "ooo---|/\\X \n"
  var chart = ""
  for mark in marks { chart.push_char(Char(alphabet[mark % alphabet.size])) }
  _ = parse(chart) catch _ {}
  _ = parse(chart + rest) catch _ {}
}

// The claims only speak of charts that are accepted.
test "any design that's drawn as a chart is accepted, and read back with its grid" (seed: Int) {
  drawn = samples.drawing(seed, each(5, 60))
  design = parse(drawn.chart)
  expect design.corner == drawn.corner
  expect design.stitches.size == drawn.stitches.size
  expect Set.of(design.stitches) == Set.of(drawn.stitches)
}

test "a chart that has lost a stroke is refused, or loses just that stitch" (seed: Int, pick: u16) {
  drawn = samples.drawing(seed, 20)
  strokes = List.filled_by(drawn.chart.size, at => at).filter(at => `-|/\`.has(drawn.chart[at]))
  at = strokes.get(Int(pick) % max(strokes.size, 1)) else return
  design = parse("{drawn.chart[..at]} {drawn.chart[at + 1..]}") catch e {
    expect e is :at(_, :loose_stroke) | :stitch_count(1)
    return
  }

  expect design.stitches.size == drawn.stitches.size - 1
  expect design.stitches.all(stitch => drawn.stitches.has(stitch))
}
