// Finds the largest level rectangle that's wholly covered, given the covered rows of each column.
import ./pictures { Area }

// The rows from `top` up to `bottom`.
pub data Span { top: Size, bottom: Size }

pub fn Span.height(self) -> Int { @bottom - @top }

pub type Column = List<Span>

pub spec fn has_row(column: [Span], y: Int) -> Bool {
  any span in column { span.top <= y < span.bottom }
}

pub spec fn is_covered(area: Area, columns: [Column]) -> Bool {
  area.left + area.width <= columns.size and every x in area.left..area.left + area.width {
    every y in area.top..area.top + area.height { has_row(columns[x], y) }
  }
}

// Joins the spans that touch. The other functions here need that to have been done.
pub fn merged(spans: [Span]) -> Column {
  claim every y: Int {
    if has_row(result, y) { has_row(spans, y) }
  }

  var found = Column()
  for span in spans.sorted_by(each => each.top) {
    if edit found.last() is some(last) and span.top <= last.bottom {
      last.bottom = max(last.bottom, span.bottom)
    } else {
      found.push(span)
    }
  }

  found
}

fn common(first: [Span], second: [Span]) -> Column {
  claim every span in result { is_inside(span, first) and is_inside(span, second) }

  var found = Column()
  for a in first {
    for b in second {
      both = Span { top: max(a.top, b.top), bottom: min(a.bottom, b.bottom) }
      if both.height() > 0 { found.push(both) }
    }
  }

  found
}

spec fn is_inside(span: Span, column: [Span]) -> Bool {
  any each in column { each.top <= span.top and span.bottom <= each.bottom }
}

fn common_to_all(columns: [Column]) -> Column {
  claim every span in result {
    every column in columns { is_inside(span, column) }
  }

  var found = copy columns[0]
  for column in columns { found = common(found, column) }
  found
}

// Returns the tallest rectangle that has just the columns from `left` up to `right`.
pub fn band(columns: [Column], left: Size, right: Size) -> Area? {
  claim if result is some(area) {
    is_covered(area, columns) and area.left == left and area.width == right - left
  }

  span = try common_to_all(columns[left..right]).max_by(each => each.height())
  Area { left, top: span.top, width: right - left, height: span.height() }
}

// Its area is within 1% of the largest that's at most `widest` across.
pub fn largest(columns: [Column], widest: Size) -> Area? {
  claim if result is some(area) { is_covered(area, columns) }

  tallest = try columns.flat_map(column => column.map(span => span.height())).max()
  var block = max(widest / 500, 1)
  loop {
    blocks = columns.chunks(block).filter(each => each.size == block).map(common_to_all)
    (left, right, area) = best_run(blocks, widest / block)

    // Less than a block is lost at each side, and the best is at least `area / tallest` blocks
    // wide.
    if area / tallest >= 200 or block == 1 { return band(columns, left * block, right * block) }
    block /= 2
  }
}

// Returns the left and the right of the largest rectangle, and its area.
fn best_run(columns: [Column], widest: Size) -> (Size, Size, Int) {
  var best: (Size, Size, Int) = (0, 1, 0)
  for left, first in columns {
    end = min(left + widest, columns.size)
    var spans = copy first
    for x in left..end {
      spans = common(spans, columns[x])
      height = spans.max_by(span => span.height())?.height() else break
      if height * (end - left) <= best.2 { break }
      if height * (x + 1 - left) > best.2 { best = (left, x + 1, height * (x + 1 - left)) }
    }
  }

  best
}
