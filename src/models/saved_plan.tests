// A slow model of the plan, which follows each bill in cents and calls none of the program's code.
import ../bill_plan { Request }
import ../new_file { NewFile, PlannedLine }
import ../old_file { OldFile }
import ../samples { written }
import ./apps { App, replay }
import ./lookups { lists, month_number }

// A yearly bill in the model of the plan, and what it got and paid in the latest month.
data Saver {
  name: Text,
  cost: Int,  // 0 if it has none
  next_due: Int?,
  held: Int,
  extra: Int = 0,
  share: Int = 0,
  spent: Int = 0,
  was_skipped: Bool = false,
}

fn Saver.play(edit self, month: Int, skip: Int?) {
  @was_skipped = skip == (month - 1) % 12 + 1
  @extra = max(-@held, 0)
  @held += @extra
  due = @next_due else return
  var months_left = List<Int>()
  for later in month..=max(due, month) {
    if skip != (later - 1) % 12 + 1 { months_left.push(later) }
  }

  // With no month left to save in, the bill still has to be ready.
  if months_left.is_empty() { months_left.push(month) }
  lacking = max(@cost - @held, 0)
  @share = if months_left.has(month) {
    (lacking + months_left.size - 1) / months_left.size
  } else {
    0
  }

  @held += @share
  @spent = 0
  if due <= month {
    expect @held >= @cost
    @spent = @cost
    @held -= @cost
    @next_due = due + 12
  }
}

fn planned_sentences(bills: [Saver], reset: Int) -> List<Text> {
  var sentences = List<Text>()
  if bills.size > 1 {
    shares = bills.map(bill => "{bill.name} {written(bill.share)}")
    sentences.push("The shares are {shares.join(" + ")}.")
  }

  for bill in bills.filter(each => each.was_skipped and each.share > 0) {
    sentences.push(
      "{bill.name} is paid this month and lacks {written(bill.share)}, so it gets that much though "
        + "the month is skipped."
    )
  }

  for bill in bills.filter(each => each.extra > 0) {
    sentences.push("{bill.name} began {written(bill.extra)} overspent, so it gets that much extra.")
  }

  if reset > 0 {
    sentences.push(
      "The new app has already taken {written(reset)} of that from unassigned money, so it isn't "
        + "allocated again."
    )
  }

  if bills.size > 1 {
    spending = bills.map(bill => "{bill.name} {written(bill.spent)}")
    balances = bills.map(bill => "{bill.name} {written(bill.held)}")
    sentences.push("Spending is {spending.join(" + ")}.")
    sentences.push("The balance is {balances.join(" + ")}.")
  }

  sentences
}

// Follows one line of the plan in the new app, which has to end up with just what its bills hold.
fn check_planned_line(edit new_app: App, line: PlannedLine, bills: [Saver]) {
  reset = max(-new_app.balance(line.category), 0)
  new_app.allocate(line.category, reset + line.allocation.units)
  new_app.add(line.category, -line.spent.units)
  expect line.allocation >= 0
  expect line.allocation.units == bills.sum(bill => bill.share + bill.extra) - reset
  expect line.spent.units == bills.sum(bill => bill.spent)
  expect line.balance.units == new_app.balance(line.category) == bills.sum(bill => bill.held)
  expect line.explanation == planned_sentences(bills, reset)
}

// `start` is the `month_number` of the month in which the plan should start.
pub fn check_plan(file: OldFile, saved: NewFile, start: Int, request: Request) {
  Request { length, skip } = request
  ended = replay(file, saved).ended
  var new_app = copy ended.new_app
  var savers = file.envelopes.filter(each => each.kind == :yearly_bill).map(bill => Saver {
    name: bill.name,
    cost: bill.cost?.units else 0,
    next_due: bill.due.map(month_number),
    held: ended.old_app.balance(bill.name),
  })

  plan = saved.plan else panic("a plan was asked for")
  expect plan.bills.map(
    bill => (bill.name, month_number(bill.due), bill.cost.units, bill.held.units)
  ) == savers.filter_map(bill => (bill.name, try bill.next_due, bill.cost, bill.held))
  expect plan.months.size == length and plan.skip == skip

  categories = saved.categories.filter(category => category.kind == :yearly_bill)
  for elapsed, month in plan.months {
    expect month_number(month.month) == start + elapsed
    expect month.lines.map(line => line.category) == categories.map(category => category.name)
    for edit saver in savers { saver.play(start + elapsed, skip) }
    for at, line in month.lines {
      check_planned_line(
        edit new_app,
        line,
        savers.filter(bill => lists(categories[at], bill.name)),
      )
    }
  }
}
