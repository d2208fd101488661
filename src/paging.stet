// Divides the worklist into pages. It has a card for each supplier, which has their parts, and a
// part takes a line for each assembly that's waiting for it.

// The parts of one card that are on one page.
pub data Piece { card: Int, start: Int, end: Int }

// `cards` has the number of lines for each part. A card is only split if it's longer than a page,
// and a part never is, so one with more than `max_lines` has a page to itself.
pub fn pages(cards: [List<Int>], max_cards: Int, max_lines: Int) -> List<List<Piece>> {
  var full = List<List<Piece>>(), page = List<Piece>(), lines = 0
  for card, line_counts in cards {
    if page.size == max_cards or (lines > 0 and lines + line_counts.sum() > max_lines) {
      full.push(replace(edit page, []))
      lines = 0
    }

    var start = 0
    for at, count in line_counts {
      if lines > 0 and lines + count > max_lines {
        full.push([Piece { card, start, end: at }])
        (start, lines) = (at, 0)
      }

      lines += count
    }

    page.push(Piece { card, start, end: line_counts.size })
  }

  if not page.is_empty() { full.push(page) }
  full
}
