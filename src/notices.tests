import time { YearMonth }
import ./bill_plan { Request }
import ./ledger { Money }
import ./models/apps { is_over, play_old_month, replay }
import ./models/lookups { category_listing }
import ./new_file
import ./old_file { Allocation, OldFile, Spill }
import ./samples { Limit, PlanSample, Sample, envelope, read_amount, spill }

// The notices for one quiet month, which Food opens with `food` and Tax with 100.
fn notices_for(food: Money, spills: [Spill]) -> List<Text> {
  envelopes = [
    envelope("Food", :everyday, food),
    envelope("Tax", :yearly_bill, 100),
    envelope("Insurance", :yearly_bill),
  ]
  nothing = Allocation { month: YearMonth { year: 2026, month: 3 }, envelope: "Food", amount: 0 }
  list(migration.migrate(OldFile { envelopes, spills, allocations: [nothing] }, 2))
}

const march_is_over =
  "The history takes 2026-03 as over, and ran its spills. If it isn't over yet, "
    + "give it as current_month."

test "money that left a yearly bill is pointed out, whichever way it spilled" {
  expect notices_for(-30, [spill("Food", "Tax", :overspending)]) == [
    "In 2026-03 the old app moved 30.00 from the yearly bill Tax (now in the category Tax + "
      + "Insurance) to Food. The history keeps that move, so check that the bill is still covered.",
    "Overspending in Food will no longer spill into Tax (now in the category Tax + Insurance). "
      + "That money is for a yearly bill, so move only what the bill won't need.",
    march_is_over,
  ]
  expect notices_for(0, [spill("Tax", "Food", :leftover)])[0].starts_with(
    "In 2026-03 the old app moved 100.00 from the yearly bill Tax (now in the category Tax + "
      + "Insurance) to Food."
  )
}

test "money that went to a yearly bill is no cause for concern" {
  expect notices_for(30, [spill("Food", "Tax", :leftover)]) == [
    "A leftover in Food will no longer spill into Tax (now in the category Tax + Insurance). From "
      + "now on, move that money yourself.",
    march_is_over,
  ]
  expect notices_for(30, [spill("Tax", "Insurance", :leftover)]) == []
}

test "an ended spill that would drain a yearly bill comes with a caution, even if it never ran" {
  envelopes = [
    envelope("Treats", :everyday),
    envelope("Holiday", :savings),
    envelope("Tax", :yearly_bill, 900),
    envelope("Car", :yearly_bill, 300),
  ]
  spills = [
    spill("Treats", "Tax", :overspending),
    Spill { from: "Car", into: "Holiday", what: :leftover, above: 600 },
    spill("Treats", "Tax", :leftover),
    spill("Car", "Treats", :overspending),
    Spill { from: "Car", into: "Tax", what: :leftover, above: 700 },
  ]
  expect list(migration.migrate(OldFile { envelopes, spills }, 4)) == [
    "Overspending in Treats will no longer spill into Tax. That money is for a yearly bill, so "
      + "move only what the bill won't need.",
    "Anything above 600.00 in Car will no longer spill into Holiday. That money is for a yearly "
      + "bill, so move only what the bill won't need.",
    "A leftover in Treats will no longer spill into Tax. From now on, move that money yourself.",
    "Overspending in Car will no longer spill into Treats. From now on, move that money yourself.",
    "Anything above 700.00 in Car will no longer spill into Tax. From now on, move that money "
      + "yourself.",
  ]
}

test "a shortfall in the last month comes with advice for the next" {
  expect notices_for(-0.01, []) == [
    "Food ends 0.01 overspent. Next month the new app will take that from unassigned money, so "
      + "allocate that much less than usual to stay as you were.",
  ]
  expect notices_for(0, []) == []
}

test "a bill that uses another's money is pointed out, between the shortfalls and the spills" {
  file = OldFile {
    envelopes: [
      envelope("Treats", :everyday, -5),
      envelope("Tax", :yearly_bill, 900),
      envelope("Car", :yearly_bill, 300),
      envelope("TV", :yearly_bill, -10, category: "Small"),
      envelope("Boiler", :yearly_bill, category: "Small"),
    ],
    spills: [spill("Treats", "Car", :leftover)],
    purchases: [
      old_file.Purchase {
        date: time.Date { year: 2026, month: 3, day: 9 },
        envelope: "Car",
        amount: 500,
        payee: none,
      },
    ],
  }

  reset = "Next month the new app will take that from unassigned money, so allocate that much less "
    + "than usual to stay as you were."
  expect list(migration.migrate(file, 3)) == [
    "Treats ends 5.00 overspent. {reset}",
    "Small ends 10.00 overspent. {reset}",
    "Car (now in the category Tax + Car) ends 200.00 overspent, and is using money that was set "
      + "aside for another bill.",
    "A leftover in Treats will no longer spill into Car (now in the category Tax + Car). From now "
      + "on, move that money yourself.",
  ]
}

test "with no months, the bills' opening balances count, in the envelopes' order" {
  envelopes = [
    envelope("Tax", :yearly_bill, 0.01, category: "House"),
    envelope("Car", :yearly_bill, -1),
    envelope("Boiler", :yearly_bill, -1200, category: "House"),
    envelope("Licence", :yearly_bill, 1, category: "Car"),
    envelope("Food", :everyday, -1),
    envelope("Treats", :everyday, 2, category: "Food"),
  ]
  notices = list(migration.migrate(OldFile { envelopes }, 3))
  expect notices[0].starts_with("House ends 1,199.99 overspent. ")
  expect notices[1..] == [
    "Car (now in the category Car) ends 1.00 overspent, and is using money that was set aside for "
      + "another bill.",
    "Boiler (now in the category House) ends 1,200.00 overspent, and is using money that was set "
      + "aside for another bill.",
  ]
}

test "a last month that was taken as over is pointed out, if its spills moved anything" {
  march = time.Date { year: 2026, month: 3, day: 9 }
  file = OldFile {
    envelopes: [envelope("Food", :everyday), envelope("Holiday", :savings)],
    spills: [spill("Food", "Holiday", :leftover)],
    allocations: [Allocation { month: march.year_month(), envelope: "Food", amount: 420 }],
    purchases: [old_file.Purchase { date: march, envelope: "Food", amount: 60, payee: none }],
  }

  ended: Text =
    "A leftover in Food will no longer spill into Holiday. From now on, move that money "
      + "yourself."
  expect list(migration.migrate(file, 2)) == [ended, march_is_over]

  // The household has said which months are over.
  current_month = YearMonth { year: 2026, month: each(2, 3, 4, 5) }
  doubt: Text = "The last entry is in 2026-03, but current_month is {current_month}. Check both, "
    + "since spills run only before current_month."
  expect list(migration.migrate(OldFile { ..file, current_month }, 2))
    == if current_month.month is 3 | 4 { [ended] } else { [ended, doubt] }

  // Nothing is left to spill in April.
  april = Allocation { month: YearMonth { year: 2026, month: 4 }, envelope: "Food", amount: 0 }
  expect list(migration.migrate(OldFile { ..file, allocations: file.allocations + [april] }, 2))
    == [ended]
}

// How much less a notice says to allocate to a category, once it has ended the month with `held`.
fn advised_cut(notice: Str, category: Str, held: Int) -> Int? {
  if notice.starts_with("{category} is ") and notice.contains(" whatever you haven't covered ") {
    return max(-held, 0)
  }

  if not notice.contains(" allocate that much less ") { return none }
  figure = (try notice.strip_prefix("{category} ends ")).cut(' ').0
  (read_amount(figure) else panic("that's an amount")).units
}

// The household does all that it's told. It moves by hand what would still have spilled in the last
// month, and then allocates less.
test "doing as the notices say corrects a category's overspending just once" (
  sample: Sample,
  limit: Limit,
) {
  // The tests of new_file check which budgets are refused.
  file = sample.file()
  saved = new_file.convert(file, limit) catch _ { return }
  last = replay(file, saved).months.last() else return
  var old_app = copy last.began.old_app, new_app = copy last.ended.new_app
  transfers = play_old_month(edit old_app, OldFile { ..file, current_month: none }, last.month)
  if not is_over(file, last.month) {
    for transfer in transfers {
      new_app.add(category_listing(saved, transfer.giver).name, -transfer.cents)
      new_app.add(category_listing(saved, transfer.receiver).name, transfer.cents)
    }
  }

  for at, category in saved.categories {
    if saved.months[saved.months.size - 1].lines[at].balance >= 0 { continue }
    held = new_app.balance(category.name)
    cuts = saved.notices.filter_map(notice => advised_cut(notice, category.name, held))

    // After the reset and the cut, next month's usual allocation goes as far as in the old app.
    expect max(held, 0) - cuts.sum() == category.old_envelopes.sum(name => old_app.balance(name))
  }
}

type Slip = Int where -1200 <= it <= 1200  // how many months a mistyped one is out by

// This goes by what the slip did to the saved budget, whatever its spills are.
test "a mistyped current_month that changes any figure is shown in the final notice" (
  sample: Sample,
  limit: Limit,
  slip: Slip,
) {
  // The tests of new_file check which budgets are refused.
  file = sample.file()
  last = (new_file.convert(file, limit) catch _ { return }).months.last() else return
  meant = last.month.plus_months(each(0, 1)) else panic("that's a month")
  typed = meant.plus_months(slip) else panic("that's a month")

  // Nothing could tell that one of these is a slip.
  if 0 <= last.month.months_until(typed) <= 1 { return }

  right = new_file.convert(OldFile { ..file, current_month: meant }, limit)
  wrong = new_file.convert(OldFile { ..file, current_month: typed }, limit)
  expect not right.notices.any(notice => notice.contains("current_month"))
  if wrong.months != right.months {
    expect wrong.notices.last()?.contains("current_month is {typed}.") == true
  }
}

test "a notice says where an envelope went, even if a yearly bill now has its name" {
  envelopes = [
    envelope("Car", :everyday, category: "Fuel"),
    envelope("Road tax", :yearly_bill, 240, category: "Car"),
    envelope("Treats", :everyday),
  ]
  file = OldFile { envelopes, spills: [spill("Car", "Treats", :leftover)] }
  expect list(migration.migrate(file, 3)) == [
    "A leftover in Car (now in the category Fuel) will no longer spill into Treats. From now on, "
      + "move that money yourself.",
  ]
}

// The envelopes that a notice names, each with any note of its new category. That's both ends of an
// ended spill or of a move out of a bill, or the one bill that's using another's money. It finds
// none in any other notice, even those about a plan's bills, which do name one.
fn places_in(notice: Str) -> List<Text> {
  if notice.ends_with(" for another bill.") { return [notice.cut_text(" ends ").0] }
  if notice.cut_text(" will no longer spill into ") is (start, some(rest)) {
    from = start.cut_text(" in ").1 else panic("it says where the money was")
    return [from, rest.cut_text(". ").0]
  }

  (_, some(rest)) = notice.cut_text(" from the yearly bill ") else return []
  (bill, some(other)) = rest.cut_text(". ").0.cut_text(" to ") else panic("it says where it went")
  [bill, other]
}

// The household follows the notices in the new app, where they can only find money by category.
test "each notice leads to the categories that hold its money" (sample: Sample, limit: Limit) {
  // The tests of new_file check which budgets are refused.
  saved = new_file.convert(sample.file(), limit) catch _ { return }
  for notice in saved.notices {
    if notice.ends_with(" current_month.") { continue }  // These name only months.
    places = places_in(notice)
    expect places.size > 0 or saved.categories.any(each => {
      notice.starts_with("{each.name} ends ") or notice.starts_with("{each.name} is ")
    })

    for place in places {
      (envelope, aside) = place.cut_text(" (now in the category ")
      looked_up = aside?.strip_suffix(")") else envelope
      home = saved.categories.first_where(each => each.old_envelopes.has(envelope))
      expect home?.name == looked_up

      // Without an aside, they'd take all of the category's money to be that envelope's.
      expect (aside is none) == (home?.old_envelopes == [Text(looked_up)])
    }
  }
}

// The category in which the household would look for a place that a notice names.
fn category_at(saved: new_file.NewFile, place: Str) -> new_file.Category {
  name = place.cut_text(" (now in the category ").1?.strip_suffix(")") else place
  saved.categories.first_where(each => each.name == name) else panic("that's a category")
}

// This goes by what a notice would have the household do, and not by the spill that it's about.
test "no notice simply says to move a bill's money to another kind" (sample: Sample, limit: Limit) {
  // The tests of new_file check which budgets are refused.
  saved = new_file.convert(sample.file(), limit) catch _ { return }
  for notice in saved.notices {
    if not notice.contains(" move ") { continue }
    var places = places_in(notice)
    expect places.size == 2

    // To pass on overspending, they'd take money from the second place.
    if notice.starts_with("Overspending in ") { places.reverse() }
    drains_bill = category_at(saved, places[0]).kind == :yearly_bill
      and category_at(saved, places[1]).kind != :yearly_bill
    expect drains_bill == notice.ends_with(
      ". That money is for a yearly bill, so move only what the bill won't need."
    )
    expect drains_bill != notice.ends_with(". From now on, move that money yourself.")
  }
}

// The category that the household would take money from, to make an ended spill by hand.
fn source_of(saved: new_file.NewFile, notice: Str) -> new_file.Category {
  category_at(saved, places_in(notice)[if notice.starts_with("Overspending in ") { 1 } else { 0 }])
}

// A generated spill seldom leaves a category that has bills both with and without a cost.
fn with_every_spill(take file: OldFile) -> OldFile {
  names = file.envelopes.map(envelope => envelope.name)
  for from in names {
    for into in names {
      if from == into { continue }
      file.spills += [spill(from, into, :leftover), spill(from, into, :overspending)]
    }
  }

  file
}

// This goes by what the plan pays, and not by which bills have costs. Any bill that it saves for is
// paid within 25 months.
test "no notice says to move money out of a category that the plan pays from" (
  sample: PlanSample,
  limit: Limit,
) {
  // The tests of new_file check which plans are refused.
  file = with_every_spill(sample.file())
  saved = new_file.convert(file, limit, Request { length: 25 }) catch _ { return }
  plan = saved.plan else panic("a plan was asked for")
  payments = plan.months.flat_map(month => month.lines.filter(line => line.spent > 0))
  for notice in saved.notices {
    // An overdue bill's notice says to move its due on a year, which moves no money.
    if not notice.replace(" move its due ", " ").contains(" move ") { continue }
    source = source_of(saved, notice)
    expect not payments.any(line => line.category == source.name)
  }
}

test "with a plan, money is to be left alone just if its category has a bill with a cost" (
  sample: PlanSample,
  limit: Limit,
) {
  // The tests of new_file check which plans are refused.
  file = if each(false, true) { with_every_spill(sample.file()) } else { sample.file() }
  saved = new_file.convert(file, limit, Request { length: 1 }) catch _ { return }
  plan = saved.plan else panic("a plan was asked for")
  unplanned = new_file.convert(file, limit)
  were = unplanned.notices.filter(notice => notice.contains(" will no longer spill "))
  are = saved.notices.filter(notice => notice.contains(" will no longer spill "))
  expect are.size == were.size
  for at, was in were {
    source = source_of(saved, was)
    if plan.bills.any(bill => source.old_envelopes.has(bill.name)) {
      expect are[at]
        == "{was.cut_text(". ").0}. The plan counts on that money, so leave it where it is."
    } else {
      expect are[at] == was
    }
  }
}
