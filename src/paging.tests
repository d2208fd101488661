type Small = Int where 1 <= it <= 6

fn pieces_of(cards: [List<Int>]) -> List<List<(Int, Int, Int)>> {
  pages(cards, max_cards: 2, max_lines: 4).map(page => page.map(it => (it.card, it.start, it.end)))
}

test "a page is filled with whole cards, and a long card goes on to the next" {
  expect pieces_of([]) == []
  expect pieces_of([[1], [1], [1]]) == [[(0, 0, 1), (1, 0, 1)], [(2, 0, 1)]]
  expect pieces_of([[2], [1, 1]]) == [[(0, 0, 1), (1, 0, 2)]]
  expect pieces_of([[3], [1, 1]]) == [[(0, 0, 1)], [(1, 0, 2)]]
  expect pieces_of([[2, 2, 5, 1], [3]]) == [[(0, 0, 2)], [(0, 2, 3)], [(0, 3, 4), (1, 0, 1)]]
}

test "each part is on one page, in order, and no page is too long" (
  drawn: List<(Small, List<Small>)>,
  max_cards: Small,
  half_page: Small,
) {
  cards = drawn.map(((first, rest)) => ([first] + rest).map(count => Int(count)))
  max_lines: Int = half_page * 2
  var expected = List<(Int, Int)>(), shown = List<(Int, Int)>()
  for card, counts in cards { expected += List.filled_by(counts.size, at => (card, at)) }
  for page in pages(cards, max_cards, max_lines) {
    expect 1 <= page.size <= max_cards and Set.of(page.map(it => it.card)).size == page.size
    line_counts = page.flat_map(it => cards[it.card][it.start..it.end])
    expect line_counts.sum() <= max_lines or line_counts.size == 1
    for Piece { card, start, end } in page {
      expect start < end and (end - start == cards[card].size or cards[card].sum() > max_lines)
      for at in start..end { shown.push((card, at)) }
    }
  }

  expect shown == expected
}
