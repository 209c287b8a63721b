// Which categories the saved budget has, and what they're called.
part of promises

pub spec fn names_differ(saved: NewFile) -> Bool {
  all_differ(saved.categories.map(category => category.name))
}

// Each envelope is listed by just one category, which is of its kind, and nothing else is listed.
pub spec fn places_each_envelope(file: OldFile, saved: NewFile) -> Bool {
  (every envelope in file.envelopes {
    any home, category in saved.categories {
      category.kind == envelope.kind
        and every at, other in saved.categories { lists(other, envelope.name) == (at == home) }
    }
  })
    and every category in saved.categories {
      all_differ(category.old_envelopes) and every member in category.old_envelopes {
        any envelope in file.envelopes { envelope.name == member }
      }
    }
}

// A category that the household chose has that name, and just the envelopes that asked for it.
pub spec fn keeps_choices(file: OldFile, saved: NewFile) -> Bool {
  every envelope in file.envelopes {
    every category in saved.categories {
      if envelope.category is some(chosen) and lists(category, envelope.name) {
        same_name(category.name, chosen) and every other in file.envelopes {
          lists(category, other.name) == same_name(old_file.asks_for(other), chosen)
        }
      }
    }
  }
}
