// A proof says nothing if what it supposes never happens. These tests play real runs of weeks.
import ./sheet { Entry, Request }

// With small numbers, a need often falls right on the even share.
type Few = Int where 0 <= it <= 4
data Drawn { supply: Few, rivals: [Few; 2], own: Few, padding: Few, keeps_padding: Bool }

const everyone: List<Text> = ["north", "south", "us"]

fn carried(previous: Sheet, id: Str) -> Cases { previous.line_for(id)?.unmet() else 0 }

// North has a minimum of 1, and the rivals keep all that they carry.
fn play_week(previous: Sheet, drawn: Drawn, own: Request) -> Sheet {
  entries = previous.next_in_line(everyone).map(id => {
    rival = drawn.rivals[if id == "north" { 0 } else { 1 }]
    request = if id == "us" {
      own
    } else {
      Request { new_cases: rival, kept_cases: carried(previous, id) }
    }

    Entry {
      distributor_id: id,
      carried: carried(previous, id),
      request,
      minimum: if id == "north" { 1 } else { 0 },
    }
  })

  sheet.split(1 + 2 * drawn.supply, entries)
}

fn outcome(week: Sheet) -> List<(Text, Cases)> {
  week.lines.map(line => (line.entry.distributor_id, line.allotted))
}

test "padding changes no allotment until some of it is delivered" (weeks: List<Drawn>) {
  var honest = sheet.split(0, []), padded = sheet.split(0, [])
  for drawn in weeks {
    (honest_before, padded_before) = (copy honest, copy padded)
    owed = carried(honest, "us")
    kept_cases = if drawn.keeps_padding { carried(padded, "us") } else { owed }
    honest = play_week(honest, drawn, Request { new_cases: drawn.own, kept_cases: owed })
    padded = play_week(padded, drawn, Request { new_cases: drawn.own + drawn.padding, kept_cases })
    claim follows(honest, honest_before, everyone) and follows(padded, padded_before, everyone)
    claim is_padding_of(padded, honest, "us")
    if (padded.line_for("us")?.allotted else 0) > owed + drawn.own { return }
    claim not is_oversupplied(padded, honest, "us")
    expect outcome(padded) == outcome(honest)
  }
}

// This is where the proof stops (NOTES.md, Padding).
test "a buyer who isn't rationed is sent its padding, which can move a rival back" {
  (start, drawn) = (
    sheet.split(0, []),
    Drawn { supply: 2, rivals: [4, 1], own: 0, padding: 0, keeps_padding: false },
  )
  honest = play_week(start, drawn, Request { new_cases: 0, kept_cases: 0 })
  padded = play_week(start, drawn, Request { new_cases: 4, kept_cases: 0 })
  expect honest.lines.map(line => line.allotted) == [4, 1, 0]
    and honest.next_in_line(everyone) == everyone
  expect padded.lines.map(line => line.allotted) == [3, 1, 1]
    and padded.next_in_line(everyone) == ["south", "us", "north"]
}

// ## What the proofs leave out, and NOTES.md allows

// Plays a week for each (supply, what we ask for, what the rival asks for), and returns what we and
// the rival got in each. The numbers are whole needs, and we start at the front of the line.
fn duel(weeks: [(Cases, Cases, Cases)]) -> List<(Cases, Cases)> {
  var week = sheet.split(0, []), got = List<(Cases, Cases)>()
  for (supply, ours, theirs) in weeks {
    week = sheet.split(supply, week.next_in_line(["us", "rival"]).map(id => Entry {
      distributor_id: id,
      carried: carried(week, id),
      request: Request { new_cases: if id == "us" { ours } else { theirs }, kept_cases: 0 },
      minimum: 0,
    }))

    ours_got = week.line_for("us")?.allotted else panic("we take part")
    got.push((ours_got, week.allotted() - ours_got))
  }

  got
}

// We need 60 once, and the rival always needs 500. Ordering 200 leaves 150 carried.
test "padding that's carried over is delivered later, out of a short rival's share" {
  expect duel([(100, 60, 500), (100, 10, 500)]) == [(50, 50), (10, 90)]
  expect duel([(100, 200, 500), (100, 150, 500)]) == [(50, 50), (50, 50)]
}

// Everyone is satisfied in the weeks with 3 cases, yet we go to the back each time.
test "a distributor can lose its place before every odd case" {
  expect duel([(3, 2, 1), (1, 1, 1), (3, 2, 1), (1, 1, 1)]) == [(2, 1), (0, 1), (2, 1), (0, 1)]
}

// Each needs one case in the first week, and one in the last.
test "a buyer who puts off an order to an ample week keeps its turn at an odd case" {
  expect duel([(1, 1, 1), (9, 0, 1), (1, 1, 1)]) == [(1, 0), (0, 1), (0, 1)]
  expect duel([(1, 0, 1), (9, 1, 0), (1, 1, 1)]) == [(0, 1), (1, 0), (1, 0)]
}
