// Which of the new app's categories each old envelope goes into.
import unicode
import ./ledger { Money }
import ./old_file { Envelope, Kind, asks_for, same_name }

// `chosen_name` is there if the household named this category in its file.
pub data Category { kind: Kind, chosen_name: Text? }

pub type Grouping {
  pub readonly envelopes: List<Envelope>,
  pub readonly categories: List<Category>,  // in the order of their first envelopes
  pub readonly category_of: List<Size>,
}
  // Every envelope is in one category, which is of its own kind.
  claim @category_of.size == @envelopes.size
  claim every envelope, category in @category_of {
    category < @categories.size and @categories[category].kind == @envelopes[envelope].kind
  }

  claim follows_choices(@envelopes, @categories, @category_of)

// Envelopes that ask for one name are together. A name that the household chose is on just one
// category, which has the envelopes that asked for it and no others.
pub spec fn follows_choices(
  envelopes: [Envelope],
  categories: [Category],
  category_of: [Size],
) -> Bool {
  category_of.size == envelopes.size
    and every at, envelope in envelopes {
      (envelope.category is none or categories.get(category_of[at])?.chosen_name is not none)
        and every other_at, other in envelopes {
          if same_name(asks_for(envelope), asks_for(other)) {
            category_of[at] == category_of[other_at]
          }
        }
    }
    and every at, category in categories {
      if category.chosen_name is some(name) {
        (every envelope, its_category in category_of {
          (its_category == at) == same_name(asks_for(envelopes[envelope]), name)
        })
          and every other_at, other in categories {
            if other.chosen_name is some(other_name) and same_name(name, other_name) {
              at == other_at
            }
          }
      }
    }
}

// The household asked to put an envelope in a category that holds another kind of money.
pub data MixedKinds { envelope: Envelope, category: Text, category_kind: Kind }

pub fn MixedKinds.message(self) -> Text {
  "\"{@envelope.name}\" is for {@envelope.kind.label}, so it can't share the category "
    + "\"{@category}\" with money for {@category_kind.label}"
}

// Groups the envelopes as the file asks. One that names no category gets its own, which others may
// join by its name.
pub fn Grouping.as_chosen(envelopes: [Envelope]) -> Grouping {
  claim if succeeds { result.envelopes == envelopes }

  var categories = List<Category>(), category_of = List<Size>(), by_name = Map<Text, Size>()
  for at, envelope in envelopes {
    invariant category_of.size == at
    invariant every _, position in by_name { position < categories.size }
    invariant every key, position in by_name {
      every other_key, other in by_name {
        if position == other { key == other_key }
      }
    }

    invariant every done, its_category in category_of {
      by_name.get(unicode.name_key(asks_for(envelopes[done]))) == its_category
        and its_category < categories.size
        and categories[its_category].kind == envelopes[done].kind
        and (envelopes[done].category is none or categories[its_category].chosen_name is not none)
    }

    invariant every position, each in categories {
      if each.chosen_name is some(chosen) { by_name.get(unicode.name_key(chosen)) == position }
    }

    name = envelope.category else envelope.name
    category = by_name.get_or_insert(unicode.name_key(name), categories.size)
    if category == categories.size {
      categories.push(Category { kind: envelope.kind, chosen_name: none })
    }

    category_kind = categories[category].kind
    if category_kind != envelope.kind {
      fail MixedKinds { envelope, category: name, category_kind }
    }

    if categories[category].chosen_name is none and envelope.category is some(chosen) {
      categories[category].chosen_name = chosen
    }

    category_of.push(category)
  }

  Grouping { envelopes, categories, category_of }
}

// Moves the envelopes of a later category into an earlier one.
pub fn Grouping.merge(edit self, earlier: Size, later: Size) {
  proved require earlier < later < @categories.size
  proved require @categories[earlier].kind == @categories[later].kind
  proved require @categories[earlier].chosen_name is none
  proved require @categories[later].chosen_name is none
  claim @envelopes == old @envelopes and @categories.size == old @categories.size - 1

  _ = @categories.remove(later)
  @category_of = @category_of.map(category => {
    if category == later { earlier } else if category > later { category - 1 } else { category }
  })
}

pub fn Grouping.members(self, category: Size) -> List<Size> {
  claim result == range_list(0, @category_of.size).filter(each => @category_of[each] == category)

  var members = List<Size>()
  for envelope, its_category in @category_of {
    if its_category == category { members.push(envelope) }
  }

  members
}

// The envelopes that share this one's category, including itself.
pub fn Grouping.sharers(self, envelope: Size) -> List<Size> { @members(@category_of[envelope]) }

pub fn Grouping.are_together(self, envelope: Size, other: Size) -> Bool {
  @category_of[envelope] == @category_of[other]
}

// The sum of the amounts of one category's envelopes.
pub spec fn category_total(category_of: [Size], amounts: [Money], category: Int) -> Money {
  range_list(0, min(category_of.size, amounts.size))
    .sum(envelope => if category_of[envelope] == category { amounts[envelope] } else { Money(0) })
}

// Turns an amount for each envelope into one for each category.
pub fn Grouping.combine(self, amounts: [Money]) -> List<Money> {
  require amounts.size == @envelopes.size
  claim result.size == @categories.size and result.sum() == amounts.sum()
  claim every category, amount in result {
    amount == category_total(@category_of, amounts, category)
  }

  var combined = ledger.zeros(@categories.size)
  for envelope, amount in amounts {
    invariant every category, sum in combined {
      sum == category_total(@category_of, amounts[..envelope], category)
    }

    combined[@category_of[envelope]] += amount
  }

  combined
}
