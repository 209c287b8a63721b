// Finds things by name in the old file and the saved one, with none of the program's code.
import time
import ../new_file { Category, NewFile }
import ../old_file { Envelope, OldFile }
import ../samples { key }

pub fn lists(category: Category, name: Str) -> Bool {
  category.old_envelopes.any(member => key(member) == key(name))
}

pub fn envelope_called(file: OldFile, name: Str) -> Envelope {
  file.envelopes.first_where(each => key(each.name) == key(name)) else panic("that's an envelope")
}

pub fn category_listing(saved: NewFile, name: Str) -> Category {
  saved.categories.first_where(each => lists(each, name)) else panic("it has a category")
}

pub fn are_together(saved: NewFile, first: Str, second: Str) -> Bool {
  saved.categories.any(each => lists(each, first) and lists(each, second))
}

pub fn month_number(month: time.YearMonth) -> Int { month.year * 12 + month.month }
