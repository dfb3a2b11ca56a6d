// What things cost, through any depth of recipes within recipes.
import big { Integer }
import ./fraction { Fraction, Ratio, is_nearest, is_same, product_of, quotient_of, sum_of }

// Something in the kitchen. `pack` and `batch` are how much the price buys or the recipe makes.
pub type Item = bought(price: Fraction, pack: Fraction) | made(parts: List<Part>, batch: Fraction)

// `item` is a position in the list of items, where each recipe comes after all that it uses.
pub data Part { item: Size, amount: Fraction }

// The cost of one unit of an item, as one would work it out on paper.
pub spec fn exact_cost(items: [Item], at: Int) -> Ratio {
  decreases (at, 1, 0)

  if not (0 <= at < items.size) { return Ratio { top: 0, bottom: 0 } }
  match items[at] {
    :bought(price, pack) => quotient_of(price.ratio(), pack.ratio())
    :made(parts, batch) => quotient_of(exact_total(items, at, parts), batch.ratio())
  }
}

// The cost of the parts of the recipe at `at`. A part that isn't before it has no cost at all,
// which is written 0/0.
spec fn exact_total(items: [Item], at: Int, parts: [Part]) -> Ratio {
  decreases (at, 0, parts.size)

  last = parts.last() else return Ratio { top: 0, bottom: 1 }
  if last.item >= at { return Ratio { top: 0, bottom: 0 } }
  sum_of(
    exact_total(items, at, parts[..parts.size - 1]),
    product_of(exact_cost(items, last.item), last.amount.ratio()),
  )
}

spec fn are_exact(costs: [Fraction], items: [Item]) -> Bool {
  every at in 0..costs.size { is_same(costs[at].ratio(), exact_cost(items, at)) }
}

// Returns the cost of one unit of the first item that isn't in `costs` yet.
fn next_cost(items: [Item], costs: [Fraction]) -> Fraction {
  proved require costs.size < items.size and are_exact(costs, items)
  claim is_same(result.ratio(), exact_cost(items, costs.size))

  match items[costs.size] {
    :bought(price, pack) => price.divided_by(pack) else panic("a pack isn't empty")
    :made(parts, batch) => {
      var total = fraction.whole(0)
      for done, part in parts {
        invariant is_same(total.ratio(), exact_total(items, costs.size, parts[..done]))

        share = costs[part.item].times(part.amount)
        next = total.plus(share)

        spec exact_part = exact_cost(items, part.item)
        spec amount = part.amount.ratio()
        spec exact_share = product_of(exact_part, amount)
        spec exact_before = exact_total(items, costs.size, parts[..done])
        proof fraction.products_are_same(costs[part.item].ratio(), amount, exact_part, amount)
        proof fraction.sums_are_same(total.ratio(), share.ratio(), exact_before, exact_share)
        total = next
      }

      cost = total.divided_by(batch) else panic("a batch isn't empty")
      proof fraction.quotients_are_same(
        total.ratio(),
        batch.ratio(),
        exact_total(items, costs.size, parts),
        batch.ratio(),
      )
      cost
    }
  }
}

fn unit_costs(items: [Item]) -> List<Fraction> {
  claim result.size == items.size and are_exact(result, items)

  var costs = List<Fraction>()
  while costs.size < items.size { costs.push(next_cost(items, costs)) }

  costs
}

// Returns `factor` times the cost of one unit of each item, in coins. This is the only place where
// a cost is rounded, and no rounded cost goes into another.
pub fn costs_in_coins(
  items: [Item],
  coin: Fraction,
  factor: Fraction = fraction.whole(1),
) -> List<Integer> {
  claim result.size == items.size
  claim every at in 0..items.size {
    is_nearest(
      result[at].value(),
      product_of(quotient_of(exact_cost(items, at), coin.ratio()), factor.ratio()),
    )
  }

  costs = unit_costs(items)
  var rounded = List<Integer>()
  for at, cost in costs {
    invariant rounded.size == at
    invariant every done in 0..at {
      is_nearest(
        rounded[done].value(),
        product_of(quotient_of(exact_cost(items, done), coin.ratio()), factor.ratio()),
      )
    }

    in_coins = cost.divided_by(coin) else panic("a coin is worth something")
    scaled = in_coins.times(factor)
    coins = scaled.nearest()
    spec exact = quotient_of(exact_cost(items, at), coin.ratio())
    proof fraction.quotients_are_same(
      cost.ratio(),
      coin.ratio(),
      exact_cost(items, at),
      coin.ratio(),
    )
    proof fraction.products_are_same(in_coins.ratio(), factor.ratio(), exact, factor.ratio())
    proof fraction.nearest_is_same(coins.value(), scaled.ratio(), product_of(exact, factor.ratio()))
    rounded.push(coins)
  }

  rounded
}
