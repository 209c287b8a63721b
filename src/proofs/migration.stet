// The replay goes by positions and old_history by names. These lemmas show that they agree.
part of migration

proof fn spills_agree(
  envelopes: [Envelope],
  held: [Money],
  written: [old_file.Spill],
  spills: [Spill],
) {
  require held.size == envelopes.size, old_budget.same_spills(written, spills, envelopes)
  claim old_history.after_spills(envelopes, held, written) == old_rules.after_spills(held, spills)
  decreases spills.size

  if spills.size > 0 {
    last = spills.size - 1
    spills_agree(envelopes, held, written[..last], spills[..last])
  }
}

proof fn month_agrees(
  file: OldFile,
  budget: OldBudget,
  period: Period,
  opening: Balances,
  closing: Balances,
) {
  require old_budget.same_spills(file.spills, budget.spills, file.envelopes)
  require old_budget.adds_up(file, period)
  require budget.current_month == file.current_month
  require old_rules.closes(opening, period.activity, budget.spills_in(period.month), closing)
  claim period.activity.allocated == old_history.allocated_in(file, period.month)
  claim closing.held == old_history.after_month(file, opening.held, period.month)

  held = old_rules.before_spills(opening.held, period.activity)
  spills_agree(file.envelopes, held, file.spills, budget.spills)
}

proof fn replay_agrees(file: OldFile, migration: Migration, at: Int) {
  require old_budget.is_read_from(file, migration.budget), 0 <= at < migration.history.months.size
  claim replays_month(file, migration, at)
  decreases at

  months = migration.history.months
  dates = months.map(month => month.month)
  opening = if at == 0 { migration.budget.opening } else { months[at - 1].old_month.closing }
  if at > 0 { replay_agrees(file, migration, at - 1) }
  month_agrees(
    file,
    migration.budget,
    migration.budget.periods[at],
    opening,
    months[at].old_month.closing,
  )
  prove opening.held == old_history.held_after(file, dates[..at])
}
