// Cells that are well formed, but likely mistyped: a rate, a purchase's year, or a stray space.
import random
import time
import server/scenarios { run_command }
import ../main { with_tool }
import ./helpers {
  changes_header, changes_of, close_month, december, new_asset, refused, register_of, simd_or_plain,
}

test "a rate of 0.4 isn't taken for 0.4%, in either file" with scenarios {
  terms = "T,Fleet,48000,6000,2027-01-01,60,{each("declining", "switched")},0.4"
  (file, held, given) = each(("in.csv", "{terms},0,,", ""), ("changes.csv", "", "buy,{terms},"))
  message = `rate is "0.4", but has to be a yearly percentage from 1 to 1200 (write 40 for 40%)`
  with_tool(() => {
    expect close_month(register_of(held), changes_of(given), simd_or_plain())
      == refused(file, 2, message)
  })
}

fn life_ended(start: Str, life: Int) -> Text {
  "start is \"{start}\" and life is \"{life}\", so this purchase's life ended before this month"
}

test "a purchase with a mistyped year isn't charged at once" with scenarios {
  start = each("2017-01-20", "2022-01-20")
  with_tool(() => {
    changes = changes_of("buy,V,Fleet,30000,0,{start},60,straight,,")
    expect close_month(december, changes, simd_or_plain())
      == refused("changes.csv", 2, life_ended(start, 60))
  })
}

test "in any month, a purchase is refused just if its life has ended, whatever else changes" (
  seed: u64,
) with scenarios {
  set_time_limit(120s)
  var rng = random.new(seed)
  month = time.YearMonth { year: 200 + rng.below(9000), month: 1 + rng.below(12) }
  life = 1 + rng.below([2, 60, 1200][rng.below(3)])
  other = ["", "revise,V,,,,,9999,,,", "revise,V,,,,,1,,,", "sell,V,,,,,,,,1"][rng.below(4)]
  with_tool(() => {
    // That's how long after this month the life's last one is.
    for later in [-1 - rng.below(120), -1, 0, 1 + rng.below(120)] {
      first = month.plus_months(later - (life - 1)) else panic("the years leave room")
      start = "{first}-{(1 + rng.below(28)).zero_pad(2)}"
      terms = "Fleet,30000,0,{start},{life},straight,"

      // A row of the register may have any life.
      register = register_of("A,{terms},0,,")
      changes = changes_of("{other}\nbuy,V,{terms},")
      result = close_month(register, changes, month: "{month}", out: "out{later}")
      if later < 0 {
        expect result == refused("changes.csv", 3, life_ended(start, life))
      } else {
        expect result.exit_code == 0
      }
    }
  })
}

fn stray_space(column: Str, name: Str) -> Text {
  "{column} is \"{name}\", but may not begin or end with a space"
}

test "a stray space doesn't make a second asset" with scenarios {
  with_tool(() => {
    changes = changes_of("buy,A ,Ops,1200,0,2027-01-01,12,straight,,\n")
    expect close_month(register_of("{new_asset}\n"), changes, simd_or_plain())
      == refused("changes.csv", 2, stray_space("id", "A "))
  })
}

test "a stray space doesn't make a second department" with scenarios {
  with_tool(() => {
    register = register_of("{new_asset}\nB,\" Ops\",1200,0,2027-01-01,12,straight,,0,,\n")
    expect close_month(register, changes_header, simd_or_plain())
      == refused("in.csv", 3, stray_space("department", " Ops"))
  })
}

test "in any row of either file, a name is refused just if it begins or ends with a space" (
  seed: u64,
) with scenarios {
  set_time_limit(120s)
  var rng = random.new(seed)
  parts = [" ", " ", "x", "a longer word", ",", `"`, "\t", "\u{a0}"]
  name = List.filled_by(1 + rng.below(4), _ => Text(parts[rng.below(parts.size)])).join("")
  is_quoted = rng.below(2) == 0 or name.has(',') or name.has('"')
  cell = if is_quoted { "\"{name.replace(`"`, `""`)}\"" } else { copy name }
  terms = "1200,0,2027-01-01,12,straight,"
  places = [
    ("in.csv", "id", "{cell},Ops,{terms},0,,"),
    ("in.csv", "department", "B,{cell},{terms},0,,"),
    ("changes.csv", "id", "buy,{cell},Ops,{terms},"),
    ("changes.csv", "department", "buy,B,{cell},{terms},"),
    ("changes.csv", "department", "move,A0,{cell},,,,,,,"),
  ]

  count = 1 + rng.below(20)
  held = List.filled_by(count, n => "A{n},Ops,{terms},0,,, a note \n").join("")
  given = List.filled_by(count, n => "improve,A{n},,1,,,,,,, a note \n").join("")
  is_stray = name.starts_with(" ") or name.ends_with(" ")
  with_tool(() => {
    for number, (file, column, row) in places {
      last = "{row}, the last note \n"
      register = register_of(if file == "in.csv" { held + last } else { held }, ",note")
      changes = changes_of(if file == "in.csv" { given } else { given + last }, ",note")
      result = close_month(register, changes, out: "jan{number}")
      if is_stray {
        expect result.exit_code == 1
        expect result.stderr.contains("\"{file}\", line {count + 2}: {column} is ")
        expect result.stderr.ends_with(" with a space\n")
      } else {
        expect result.exit_code == 0
        expect run_command("jan{number}/register.csv --month 2027-02 --out feb{number}").exit_code
          == 0
      }
    }
  })
}
