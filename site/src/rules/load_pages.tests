import ./examples { example_tickets }

test "turning pages shows every load once, and then starts again" {
  example = example_tickets(Clock.now())[0]
  loads = List.filled_by(21, at => Ticket(at, example.opened, example.heading, example.limits, 0))
  pages = List.filled_by(4, turns => page_of(loads, turns, 10))
  expect pages.map(page => "{page.number}/{page.count}") == ["1/3", "2/3", "3/3", "1/3"]
  expect pages[..3].flat_map(page => page.rows.map(row => row.number)) == loads.map(it => it.number)
  expect page_of([], 5, 10) == LoadPage { rows: [], number: 1, count: 1 }
}
