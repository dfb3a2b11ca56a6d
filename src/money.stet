// Menu prices, plate costs and profits are all whole numbers of the smallest coin.
import ./fraction { Fraction }

pub type TenThousandths = Decimal(4)
pub type Coin = TenThousandths where it > 0, "has to be more than 0"

pub data Currency { symbol: Text = "", coin: Coin = 0.01 }

pub fn Currency.coin_value(self) -> Fraction {
  claim fraction.is_same(result.ratio(), fraction.Ratio { top: @coin.units, bottom: 10_000 })

  fraction.of(@coin.units, 10_000)
}

// The number of decimal places that it takes to write the coin.
fn Currency.places(self) -> Size {
  var places = 4, units = @coin.units
  while places > 0 and units % 10 == 0 {
    places -= 1
    units /= 10
  }

  places
}

pub fn Currency.show(self, coins: Int) -> Text { @show_fraction(fraction.whole(coins)) }

pub fn Currency.amount(self, coins: Int) -> F64 { F64(coins) * F64(@coin) }

pub fn Currency.show_fraction(self, coins: Fraction) -> Text {
  @with_symbol(coins.times(@coin_value()).to_fixed(@places()))
}

// Writes a round amount that has this many decimal places, as £5 or £0.50.
pub fn Currency.show_round(self, amount: F64, places: Size) -> Text {
  @with_symbol(amount.to_fixed(if places == 0 { 0 } else { max(places, @places()) }))
}

fn Currency.with_symbol(self, number: Str) -> Text {
  if number.strip_prefix("-") is some(loss) { "-{@symbol}{loss}" } else { "{@symbol}{number}" }
}
