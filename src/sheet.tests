import ./chart

fn running_stitch() -> Puzzle { puzzle.make(chart.parse("o-o o-o . . ."), 1) }

test "the puzzle shows every stitch, and only the hints' numbers" {
  svg = puzzle_sheet(running_stitch(), "Dashes")
  expect svg.count(`class="stitch"`) == 3
  expect svg.count(`class="number"`) == 1
}

test "a back stitch near the front's left edge is drawn near the right" {
  (front, some(back)) =
    puzzle_sheet(running_stitch(), "").cut_text(`class="back"`) else panic("no back")
  expect front.contains("M 0.0 0.0 Q 44.0 0.0 88.0 0.0")
  expect back.contains("M 440.0 0.0 Q 396.0 0.0 352.0 0.0")
}

test "a title can't add markup" {
  expect puzzle_sheet(running_stitch(), "<Pins & needles>").contains("&lt;Pins &amp; needles&gt;")
}

test "the key numbers every stitch, and lists them in order" {
  made = running_stitch()
  svg = key_sheet(made, "Dashes")
  expect svg.count(`class="number"`) == 3
  steps = svg.split_text(`class="step"`).list()
  expect steps.size == 4
  for at, side in ["front", "back", "front"] {
    expect steps[at + 1].contains(">{at + 1}<") and steps[at + 1].contains(">{side}<")
    expect steps[at + 1].contains("{made.key[at].from.name()} → {made.key[at].to.name()}")
  }
}
