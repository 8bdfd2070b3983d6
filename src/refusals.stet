// The 409s that the routes give in fixed words. `out_of_order` and `duplicate_payment` name a
// number or an id, so they're worded where they arise.
import error

pub table Refusal     | message: Literal {
  already_suspended   | "The reader is already suspended."
  not_suspended       | "The reader isn't suspended."
  negative_balance    | "That would take the balance below zero."
  number_taken        | "Another issue has that number."
  frozen              | "The issue's list is frozen."
  not_frozen          | "The issue's list hasn't been frozen yet."
  already_sent        | "The reader was already sent that issue. Order a replacement."
  never_sent          | "The reader was never sent that issue. Order a late copy."
  already_ordered     | "The reader already has an order waiting for that issue."
  too_many_orders     | "10,000 orders are already waiting."
  no_room_for_payment | unrecorded_payment
  not_waiting         | "The order has already been sent or cancelled."
  nothing_to_send     | "There's no waiting order that can go."
}

const unrecorded_payment: Literal =
  "The payment wasn't recorded, because its orders would leave more than 10,000 waiting."

// Clients see a case's name as the error's code, so renaming one changes the API. A payment that
// has no room for its orders has words of its own, but the same code as a single order.
pub fn Refusal.error(self) -> error.Error {
  coded_as = if self is :no_room_for_payment { Refusal.too_many_orders } else { self }
  error.conflict("{@message}", code: "{coded_as}")
}
