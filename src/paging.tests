test "the pages show each card once, in order" {
  pile = List.filled_by(each(0..17), position => position)
  var seen = List<Int>()
  for number in 1..=page_count(pile.size) {
    (start, end) = View.page(number).span(pile.size)
    expect 1 <= end - start <= 5
    seen.extend(pile[start..end])
  }

  expect seen == pile
}

test "a page past the end is empty, however far past" {
  expect View.page(each(3, Int.max_value())).span(10) == (10, 10)
}
