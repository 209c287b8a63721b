// The figures that both apps keep. A list of amounts has one for each envelope, or in the new app
// for each category.

pub type Money = Decimal(2)

// What the household has between one month and the next. An overspent envelope is below zero.
pub data Balances { held: List<Money>, unassigned: Money }

// What the household did in one month. Refunds count against what was spent.
pub data Activity { income: Money, allocated: List<Money>, spent: List<Money> }
  where allocated.size == spent.size

pub spec fn total(balances: Balances) -> Money { balances.held.sum() + balances.unassigned }

pub fn zeros(count: Size) -> List<Money> { List.filled(count, Money(0)) }
