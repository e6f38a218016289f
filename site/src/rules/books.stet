// What the club keeps from one order to the next.
import ./billing { BilledOrder }

// `orders` are those that count toward a balance, oldest first. Undo's copies of a club share them.
pub data Books { orders: List<Frozen<BilledOrder>> = [] }

pub fn Books.is_empty(self) -> Bool { @orders.is_empty() }

pub fn Books.is_damaged(self) -> Bool { @orders.any(it => it.is_damaged()) }
