// Which of several mistakes is the one that's reported.
import server/scenarios
import ../main { usual_size, with_pieces, with_tool }
import ./helpers { changes_of, close_month, new_asset, refused, register_of, repeated_id, truck }

// Each case mends the mistake that the one before it was refused for. With small pieces, the row is
// in another piece than the one that it repeats.
test "a change's mistakes come in the order action, space, unused cell, repeat and value"
    with scenarios {
  (row, message) = each(
    (
      "scrap,A ,,ten,,,6,,,",
      `action is "scrap", but has to be buy, move, improve, revise, writedown or sell`,
    ),
    ("improve,A ,,ten,,,6,,,", `id is "A ", but may not begin or end with a space`),
    ("improve,A,,ten,,,6,,,", `life is "6", but has to be blank for improve`),
    ("improve,A,,ten,,,,,,", "this asset is improved twice"),
    ("writedown,A,,ten,,,,,,", `cost is "ten", but has to be an amount such as 1250.00`),
  )

  changes = changes_of("improve,A,,100,,,,,,\n{row}\nimprove,A,,100,,,,,,\n")
  with_pieces(each(24, usual_size), () => {
    expect close_month(register_of(new_asset), changes) == refused("changes.csv", 3, message)
  })
}

test "a repeated action is reported before a mistake on a later line" with scenarios {
  changes = changes_of("sell,A,,,,,,,,1\nsell,A,,,,,,,,2\nimprove,A,,ten,,,,,,\n")
  with_pieces(each(24, usual_size), () => {
    expect close_month(register_of(new_asset), changes)
      == refused("changes.csv", 3, "this asset is sold twice")
  })
}

test "a stray space is reported even in a department that has to be blank" with scenarios {
  with_tool(() => {
    expect close_month(register_of(new_asset), changes_of("sell,A,Ops ,,,,,,,900\n"))
      == refused("changes.csv", 2, `department is "Ops ", but may not begin or end with a space`)
  })
}

test "a repeated id is reported before a change that one of its rows can't have" with scenarios {
  changes = changes_of("writedown,T,,2,,,,,,\nbuy,T,Fleet,1,0,2027-01-20,60,straight,,")
  with_tool(() => {
    expect close_month(register_of(truck), changes) == repeated_id("T")
  })
}
