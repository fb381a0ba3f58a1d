// Turns one price into a figure, which is the whole percentage that a reader sees.
import ./odds { Price, certain }

// A percentage point, in a price's millionths.
pub const point = certain / 100

// The nearest whole percent.
pub fn percent(price: Price) -> Int { (price + point / 2) / point }

// `is_moved` says that the price is rounded away from its nearest whole percent, so that its
// question's figures add up. figures.stet decides that.
pub data Figure { price: Price, is_moved: Bool = false }

// A price that's a whole percent stays as it is either way.
pub fn Figure.percent(self) -> Int {
  claim (result * 10_000 - @price).abs() < 10_000

  (down, up) = (@price / point, (@price + point - 1) / point)
  if not @is_moved { percent(@price) } else if percent(@price) == down { up } else { down }
}

pub fn Figure.text(self) -> Text {
  claim as_read(result) is some(shown) and (shown - @price).abs() < 10_000
  claim (as_read(result) == 0) == (@price == 0)
  claim (as_read(result) == certain) == (@price == certain)

  written(@price, @percent())
}

// A price by itself, as in a record of what a guess cost.
pub fn percent_text(price: Price) -> Text {
  claim as_read(result) is some(shown) and (shown - price).abs() <= 5_000
  claim (as_read(result) == 0) == (price == 0)
  claim (as_read(result) == certain) == (price == certain)

  written(price, percent(price))
}

// How a price is written, once it's been rounded to `whole` percent.
fn written(price: Price, whole: Int) -> Text {
  match whole {
    0 if price > 0 => "<1%"
    100 if price < certain => ">99%"
    else => "{whole}%"
  }
}

// The chance that a reader takes a figure to mean, in millionths, or none if it isn't a percentage.
pub spec fn as_read(figure: [u8]) -> Int? {
  if figure == "<1%" { return 5_000 }
  if figure == ">99%" { return 995_000 }
  if not figure.ends_with("%") { return none }
  (try parsed_int(figure[..figure.size - 1])) * 10_000
}
