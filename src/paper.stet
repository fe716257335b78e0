// Chooses the paper for the sheets, and which way up each one goes.

// Lengths on paper are in millimetres.
pub table Paper | label: Str | short: Int | long: Int {
  a4            | "A4"       | 210        | 297
  a3            | "A3"       | 297        | 420
  a2            | "A2"       | 420        | 594
  a1            | "A1"       | 594        | 841
  a0            | "A0"       | 841        | 1189
}

pub const margin = 10
const min_points = 6

pub data Page { width: Int, height: Int }

// The size of a drawing, and of the type that each stitch's number is set in, in its own pixels.
pub data Measures { width: Int, height: Int, number_sizes: List<Int> } where width > 0, height > 0

// A drawing is scaled evenly until it meets the margins one way or the other, so a number has to
// come to 6 points at both of those scales. 720 points are 254 mm.
pub spec fn is_readable(drawing: Measures, width: Int, height: Int) -> Bool {
  every size in drawing.number_sizes {
    size * (width - 20) * 720 >= 6 * 254 * drawing.width
      and size * (height - 20) * 720 >= 6 * 254 * drawing.height
  }
}

pub spec fn is_enough(paper: Paper, drawing: Measures) -> Bool {
  is_readable(drawing, paper.short, paper.long) or is_readable(drawing, paper.long, paper.short)
}

// Turns the paper whichever way draws it larger. Only a square drawing is a tie.
pub fn Paper.page_for(self, drawing: Measures) -> Page {
  claim min(result.width, result.height) == @short and max(result.width, result.height) == @long
  claim is_readable(drawing, result.width, result.height) == is_enough(self, drawing)

  if drawing.width > drawing.height {
    Page { width: @long, height: @short }
  } else {
    Page { width: @short, height: @long }
  }
}

// The part of the page that's inside its margins.
pub fn Page.room(self) -> Page {
  Page { width: @width - 2 * margin, height: @height - 2 * margin }
}

fn Paper.suits(self, drawing: Measures) -> Bool {
  claim result == is_enough(self, drawing)

  room = @page_for(drawing).room()
  drawing.number_sizes.all(
    size => is_large_enough(size, drawing.width, room.width)
      and is_large_enough(size, drawing.height, room.height)
  )
}

// Whether type of this size can be read, if that many pixels are printed in that many millimetres.
fn is_large_enough(size: Int, pixels: Int, millimetres: Int) -> Bool {
  size * millimetres * 720 >= min_points * 254 * pixels
}

// Every drawing can be read on the chosen paper, and that isn't so of any smaller one. If none was
// chosen, it isn't so of any paper.
pub spec fn is_right_choice(chosen: Paper?, drawings: [Measures]) -> Bool {
  every paper: Paper {
    if (every drawing in drawings { is_enough(paper, drawing) }) {
      chosen is some(least) and least.long <= paper.long
    } else {
      chosen != paper
    }
  }
}

pub fn smallest_for(drawings: [Measures]) -> Paper? {
  claim is_right_choice(result, drawings)

  Paper.all.first_where(paper => drawings.all(drawing => paper.suits(drawing)))
}
