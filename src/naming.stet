// Gives each of the new app's categories a name of its own.
import unicode
import ./grouping { Grouping }
import ./old_file { all_differ, asks_for, same_name }

spec fn is_given(grouping: Grouping, category: Int, name: Text) -> Bool {
  if grouping.categories.get(category)?.chosen_name is some(chosen) { return name == chosen }
  any at, envelope in grouping.envelopes {
    grouping.category_of[at] == category and asks_for(envelope) == name
  }
}

// The name that the household gave a category, or that its only envelope had.
fn given_name(grouping: Grouping, category: Size) -> Text? {
  claim if result is some(name) { is_given(grouping, category, name) }

  if grouping.categories[category].chosen_name is some(name) { return name }
  [only] = grouping.members(category) else return none
  Text(grouping.envelopes[only].name)
}

fn joined_name(grouping: Grouping, category: Size) -> Text {
  names = grouping.members(category).map(envelope => Text(grouping.envelopes[envelope].name))
  if names.size <= 3 { names.join(" + ") } else { "{names[0]} + {names.size - 1} more" }
}

// Each category has a different name, which is the household's if it chose one.
pub spec fn are_names_for(grouping: Grouping, names: [Text]) -> Bool {
  names.size == grouping.categories.size
    and all_differ(names)
    and every at, category in grouping.categories {
      if category.chosen_name is some(chosen) { names[at] == chosen }
    }
}

// A name that we make up gives way to a given one.
pub fn name_categories(grouping: Grouping) -> List<Text> {
  claim are_names_for(grouping, result)

  given = List.filled_by(grouping.categories.size, category => given_name(grouping, category))
  var taken = Set.of(given.filter_map(name => unicode.name_key(try name)))
  prove every at, name in given {
    every other_at, other in given {
      if name is some(first) and other is some(second) and same_name(first, second) {
        at == other_at
      }
    }
  }

  var names = List<Text>()
  for category, name in given {
    invariant names.size == category and all_differ(names)
    invariant every each in given {
      if each is some(own) { taken.has(unicode.name_key(own)) }
    }

    invariant every done in names { taken.has(unicode.name_key(done)) }
    invariant every at, done in names {
      if given[at] is some(own) {
        done == own
      } else {
        every each in given {
          if each is some(own) { not same_name(own, done) }
        }
      }
    }

    names.push(name else reserve_name(joined_name(grouping, category), edit taken))
  }

  names
}

fn reserve_name(wanted: Str, edit taken: Set<Text>) -> Text {
  claim not (old taken).has(unicode.name_key(result)) and taken.has(unicode.name_key(result))
  claim every key in old taken { taken.has(key) }

  var name = Text(wanted), number = 1
  while not taken.add(unicode.name_key(name)) {
    number += 1
    name = "{wanted} ({number})"
  }

  name
}
