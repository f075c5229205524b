// A program that uses the package. A shop has a billion products, and nearly all of them have the
// same price and no orders.
import sparse { Vector }

const products = 1_000_000_000

data TooLarge { a: Int, b: Int }

// A function that's given to a vector may fail, and then that call fails in the same way.
fn times(a: Int, b: Int) -> Int { a.checked_mul(b) else fail TooLarge { a, b } }

fn show(title: Str, vector: Vector<Int>) {
  Console.print("{title}: {vector.background} except {vector.pairs()}")
}

fn main() {
  prices = Vector.new(products, 500, [(7, 900), (42, 250)])
  discounts = Vector.new(products, 50, [(7, 450), (99, 0)])
  orders = Vector.new(products, 0, [(42, 3), (123_456_789, 2)])

  // Product 7 ends up at the usual price, so it's no longer stored.
  sale = prices.combine(discounts, (price, discount) => price - discount)
  show("Sale prices", sale)

  // Nothing times any price is nothing, so only the two ordered products are visited.
  show("Takings", sale.combine_absorbing(orders, 0, times))
  show("With tax", sale.map(price => times(price, 120) / 100))

  shelf = sale.slice(41, 43).concat(sale.gather([42, 99, 42]))
  Console.print("Shelf: {shelf.to_list()}")
  show("Shelf, rebased", shelf.rebase())

  stock = Vector.from_list([0, 12, 0, 0, 3], 0)
  show("Value of the shelf's stock", shelf.combine(stock, times))

  // Count the visits to each product's page, first from a list and then as they arrive.
  var visits = Vector.new(products, 0)
  visits.accumulate([(42, 1), (7, 1), (42, 3)], (count, more) => count + more)
  var draft = visits.draft()
  for product in [7, 900, 7] {
    count = draft.get(product) else panic("these products exist")
    draft.set(product, count + 1)
  }

  visits = draft.finish()
  show("Visits", visits)
  Console.print("Visits in all: {visits.total()}")
  if visits.highest() is some((page, count)) {
    Console.print("Busiest page: {page}, with {count} visits")
  }
}
