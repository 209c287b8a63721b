// The old budget's file, as the household writes it. README.md describes each field.
import json { Json }
import time
import unicode
import ./ledger { Money }

pub type Name = Text where is_name(it), "must be a name on one line, and can't be blank"

fn is_name(text: Str) -> Bool {
  not unicode.trim(text).is_empty() and not text.char_list().any(c => c.is_unsafe_to_print())
}

// Case and the spaces around a name don't count.
pub spec fn same_name(first: Str, second: Str) -> Bool {
  unicode.name_key(first) == unicode.name_key(second)
}

pub spec fn all_differ(names: [Text]) -> Bool {
  every later in 0..names.size {
    every earlier in 0..later { not same_name(names[earlier], names[later]) }
  }
}

// What an envelope's money is for.
pub table Kind | label: Str {
  everyday     | "everyday spending"
  savings      | "savings"
  yearly_bill  | "yearly bills"
}

pub type Cost = Money where it > 0, "must be above zero"

// `kind` has no default, so that a yearly bill can't pass as everyday money by an oversight.
pub data Envelope {
  name: Name,
  kind: Kind,
  opening: Money = 0,
  category: Name?,
  cost: Cost? = none,
  due: time.YearMonth? = none,  // the month of its next unpaid bill
}
  where kind is :yearly_bill or (cost is none and due is none),
    "`cost` and `due` are only for a yearly bill",
    (cost is none) == (due is none), "needs both `cost` and `due`, or neither"

// The category that an envelope asks for. If it names none, that's one with its own name.
pub spec fn asks_for(envelope: Envelope) -> Text { envelope.category else envelope.name }

pub type Spilled = leftover | overspending
pub type Kept = Money where it >= 0, "can't be negative"

pub data Spill { from: Name, into: Name, what: Spilled, above: Kept? }
  where what is :leftover or above is none, "`above` is only for a leftover"

pub data Income { date: time.Date, amount: Money, source: Text? }
pub data Allocation { month: time.YearMonth, envelope: Name, amount: Money }
pub data Purchase { date: time.Date, envelope: Name, amount: Money, payee: Text? }

pub data OldFile {
  current_month: time.YearMonth? = none,  // the first month that isn't over
  opening_unassigned: Money = 0,
  envelopes: List<Envelope>,
  spills: List<Spill> = [],
  income: List<Income> = [],
  allocations: List<Allocation> = [],
  purchases: List<Purchase> = [],
}

pub OldFile is Json { null_is_none = false }

// An unknown field is refused, since skipping a misspelled one would lose money.
pub fn parse(source: [u8]) -> OldFile { json.decode_strict<OldFile>(source) }
