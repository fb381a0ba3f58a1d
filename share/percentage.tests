import ./odds { Odds }
import ./plot { pick, plot_of }

test "a long shot isn't written as 0%, or a near thing as 100%" {
  odds = Odds(plot_of([2]), Map.of([(pick(1, 1), 1_000_000)], it => it))
  expect percent_text(odds.price(pick(1, 1))) == ">99%"
  expect percent_text(odds.price(pick(1, 2))) == "<1%"
  expect [0, 4_999, 5_000, 994_999, 995_000, certain].map(price => percent_text(price))
    == ["0%", "<1%", "1%", "99%", ">99%", "100%"]
}

test "a figure that's moved to 0 or 100 isn't written as impossible or certain" {
  expect [0, 6_000, 4_000, 994_000, 996_000, certain].map(
    price => Figure { price, is_moved: true }.text()
  ) == ["0%", "<1%", "1%", ">99%", "99%", "100%"]
}
