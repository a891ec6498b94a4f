// Whether the clock is corrected, and in which parts.
import server/scenarios
import ../main { with_tool }
import ./harness { expect_golden_report, prints, write_meteors }

test "a clock that was reset is followed, or pointed out if a part is too thin" with scenarios {
  with_tool(() => {
    write_meteors([42s, 42s, 42s, 0s, 0s, 0s, 0s])
    expect prints("", "agree: 4. On the next best gap: 3.\n  Neither stands out")
    expect prints("", "Shared meteors: 4\n  The clocks are unchecked")
    expect prints("", "may be a chance pair.\n  W3 + E3")

    write_meteors(List.filled_by(13, i => if i < 9 { 42s } else { 0s }))
    expect prints("", "in 2 parts\n") and prints("", "Shared meteors: 13\n")
  })
}

test "a clock that jumps is corrected in parts" with scenarios {
  expect_golden_report(each("one_jump", "there_and_back", "small_jump"))
}

test "either line pairs streaks between two parts, and neither does in the other" with scenarios {
  expect_golden_report("between_parts")
}

test "a pair that fits the lines of two parts goes where it's straighter" with scenarios {
  expect_golden_report("fits_both_lines")
}

test "two gaps that take turns aren't a jump" with scenarios {
  expect_golden_report("gaps_that_alternate")
}

test "five loose pairs against three don't correct the clock" with scenarios {
  expect_golden_report("five_against_three")
}

test "six pairs against four loose ones don't correct the clock" with scenarios {
  expect_golden_report("six_against_four")
}
