// Customers who want one particular piece this season. They give a potter a reason to look in the
// notebook, and to try a finish that isn't in it yet.
import random
import ./finish { Finish }
import ./pots { Form }

pub table Customer | title: Str {
  innkeeper        | "the innkeeper"
  abbot            | "the abbot"
  tea_master       | "the tea master"
  doctor           | "the doctor"
  ferryman         | "the ferryman"
  bride            | "a bride"
  brewer           | "the brewer"
  poet             | "a poet"
}

pub data Order { customer: Customer, form: Form, finish: Finish }

// What the customer pays on top of the piece's price.
pub fn Order.bonus(self) -> Int { 40 + @form.value }

const orders_a_season = 2

// No two of a season's orders are for the same finish, so a piece can fill only one.
pub fn for_season(seed: u32, season: Size) -> List<Order> {
  claim result.size == 2 and result[0].finish != result[1].finish
  claim every order in result { order.finish.is_fine() }

  var rng = random.stream(seed, season)
  finishes = rng.sample(Finish.all.filter(finish => finish.is_fine()), orders_a_season)
  prove finishes.size == 2 and finishes[0] != finishes[1]
  customers = rng.sample(Customer.all, orders_a_season)

  var orders = List<Order>()
  for i, finish in finishes {
    invariant orders.map(order => order.finish) == finishes[..i]

    orders.push(Order { customer: customers[i], form: Form.all[rng.below(Form.all.size)], finish })
  }

  orders
}
