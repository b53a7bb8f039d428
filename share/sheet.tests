fn asking(distributor_id: Str, new_cases: Cases, minimum: Cases = 0) -> Entry {
  Entry { distributor_id, carried: 0, request: Request { new_cases, kept_cases: 0 }, minimum }
}

test "a sheet's figures add up in a shortage" {
  sheet = split(100, [asking("a", 90, minimum: 20), asking("b", 90), asking("c", 9, minimum: 30)])
  expect sheet.lines.map(line => line.allotted) == [56, 35, 9]
  expect sheet.lines.map(line => line.from_minimum()) == [20, 0, 9]
  expect sheet.lines.map(line => line.unmet()) == [34, 55, 0]
  expect (sheet.need(), sheet.allotted(), sheet.unmet(), sheet.left_over) == (189, 100, 89, 0)
  expect sheet.even_share() == 35
  expect sheet.lines.map(line => line.has_odd_case(35)) == [true, false, false]
}

test "what nobody needs is left over" {
  sheet = split(100, [asking("a", 30), asking("b", 0, minimum: 50)])
  expect sheet.left_over == 70 and sheet.even_share() is none
  expect split(5, []).left_over == 5
}

test "a carried case counts just as a new one does" {
  silent = Entry { distributor_id: "a", carried: 500, request: none, minimum: 0 }
  expect split(100, [silent, asking("b", 60)]).lines.map(line => line.allotted) == [50, 50]
}

test "the odd case goes round those who are short, however much they ask for" {
  var ids: List<Text> = ["small", "a", "b", "c"], winners = List<Text>()
  needs = Map.of([("small", 1), ("a", 20), ("b", 9_000), ("c", 50)], pair => pair)
  for _ in 0..6 {
    sheet = split(32, ids.map(id => asking(id, needs.get(id) else 0)))
    for line in sheet.lines {
      if line.allotted == 11 { winners.push(line.entry.distributor_id) }
    }

    ids = sheet.next_in_line(["a", "b", "c", "small"])
  }

  expect winners == ["a", "b", "c", "a", "b", "c"]
}

test "a newcomer joins the back of the line, and someone who has gone leaves it" {
  sheet = split(4, [asking("a", 9), asking("b", 9), asking("c", 9)])
  expect sheet.next_in_line(["new", "a", "c"]) == ["c", "a", "new"]
}

test "padding that brings no case doesn't buy a better place in line" {
  sheet = split(3, [asking("b", 2), asking("a", each(1, 2, 500))])
  expect sheet.lines.map(line => line.allotted) == [2, 1]
  expect sheet.next_in_line(["a", "b"]) == ["a", "b"]
}

test "nobody loses their place unless the stock ran out partway through a round" {
  sheets = [
    split(4, [asking("b", 2), asking("a", 1)]),  // A case is left over.
    split(4, [asking("b", 9), asking("a", 9)]),  // The last round reached everyone.
    split(6, [asking("b", 9), asking("a", 1)]),  // The last rounds were b's alone.
    split(4, [asking("b", 9, minimum: 3), asking("a", 0, minimum: 1)]),  // a is below its minimum.
  ]

  for sheet in sheets { expect sheet.next_in_line(["a", "b"]) == ["b", "a"] }
}
