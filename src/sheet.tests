import ./chart
import ./handout { Handout, make }
import ./samples

fn running_stitch(title: Str) -> Handout { make(chart.parse("o-o o-o . . ."), 1, title) }

test "the puzzle shows every stitch, and only the hints' numbers" {
  svg = running_stitch("Dashes").puzzle_svg
  expect svg.count(`class="stitch"`) == 3
  expect svg.count(`class="number"`) == 1
}

test "the puzzle shows its level" {
  expect running_stitch("").puzzle_svg.count(">Level: easy<") == 1
  expect make(chart.parse(samples.house), 1, "").puzzle_svg.count(">Level: medium<") == 1
}

test "the puzzle says that its crossings are no clue, and the key doesn't" {
  sheets = make(chart.parse(samples.crosses), 1, "")
  warning = ">Crossings are no clue: the thread on top may have been sewn first.<"
  expect sheets.puzzle_svg.count(warning) == 1 and not sheets.key_svg.contains("no clue")
  expect (sheets.made.hints.size, sheets.level, sheets.nudged_steps.size) == (3, :medium, 1)
  expect sheets.readable_on == :a4
}

test "a back stitch near the front's left edge is drawn near the right" {
  (front, some(back)) = running_stitch("").puzzle_svg.cut_text(`class="back"`) else panic("no back")
  expect front.contains("M 0.0 0.0 Q 44.0 0.0 88.0 0.0")
  expect back.contains("M 440.0 0.0 Q 396.0 0.0 352.0 0.0")
}

test "a title can't add markup" {
  expect running_stitch("<Pins & needles>").puzzle_svg.contains("&lt;Pins &amp; needles&gt;")
}

test "the key numbers every stitch, and lists them in order" {
  sheets = running_stitch("Dashes")
  (made, svg) = (sheets.made, sheets.key_svg)
  expect svg.count(`class="number"`) == 3
  steps = svg.split_text(`class="step"`).list()
  expect steps.size == 4
  for at, side in ["front", "back", "front"] {
    expect steps[at + 1].contains(">{at + 1}<") and steps[at + 1].contains(">{side}<")
    expect steps[at + 1].contains("{made.key[at].from.name()} → {made.key[at].to.name()}")
  }
}

// Returns the title's font size, and the room from where it starts to the edge of the drawing.
fn title_size_and_room(sheet: Str) -> (F64, F64) {
  (_, some(svg)) = sheet.cut_text("<svg x=") else panic("no drawing")
  (number_after(svg, `y="68" font-size="`), number_after(svg, `viewBox="0 0 `) - F64(margin))
}

fn number_after(svg: Str, start: Str) -> F64 {
  (_, some(rest)) = svg.cut_text(start) else panic("no such attribute")
  rest.cut('"').0.cut(' ').0.to_float() else panic("not a number")
}

test "a long title in Japanese stays on the page" {
  title = "一本の糸で縫う表と裏：刺繍ギルド春の特別講習会のための一筆書き"
  (size, room) = title_size_and_room(running_stitch(title).puzzle_svg)
  expect size * F64(title.char_count()) < room  // Each of these characters is square.
}

test "a title of any length and letter is shown whole, on both sheets" {
  // Each is given the width that it has in Georgia or a usual fallback, as a share of its size.
  (letter, width) =
    each(("n", 0.6), ("m", 0.88), ("O", 0.75), ("W", 0.98), ("Щ", 1.13), ("糸", 1.0), ("🧵", 1.25))
  length = each(1, 24, 40, 100, 2000)
  sheets = running_stitch(letter.repeat(length))
  for svg in [sheets.puzzle_svg, sheets.key_svg] {
    (size, room) = title_size_and_room(svg)
    expect 0.0 < size * width * F64(length) < room
  }
}

test "a key with a long list is upright, though its puzzle is on its side" {
  sheets = make(chart.parse(samples.frame(5, 3, length: 1)), 1, "")
  expect sheets.puzzle_svg.contains(`width="297mm" height="210mm"`)
  expect sheets.key_svg.contains(`width="210mm" height="297mm"`)
}
