// Menu prices, plate costs and profits are all whole numbers of the smallest coin.
import ./fraction { Fraction }

pub type TenThousandths = Decimal(4)
pub type Coin = TenThousandths where it > 0, "has to be more than 0"

pub data Currency { symbol: Text = "", coin: Coin = 0.01 }

pub fn Currency.coin_value(self) -> Fraction { fraction.of(@coin.units, 10_000) }

// The number of decimal places that it takes to write the coin.
fn Currency.places(self) -> Size {
  var places = 4, units = @coin.units
  while places > 0 and units % 10 == 0 {
    places -= 1
    units /= 10
  }

  places
}

pub fn Currency.show(self, coins: Int) -> Text { @show_fraction(fraction.whole(coins)) }

pub fn Currency.show_fraction(self, coins: Fraction) -> Text {
  number = coins.times(@coin_value()).to_fixed(@places())
  if number.strip_prefix("-") is some(loss) { "-{@symbol}{loss}" } else { "{@symbol}{number}" }
}
