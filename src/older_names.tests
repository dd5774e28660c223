import random

test "look-alike channels that an older ledger has as two stay two through a rename" {
  var names = Names {}
  known: List<Text> = ["BBC One", "BBC  One", "Kids' TV", "Kids’ TV"]
  for name in known { names.spellings[(:channel, unicode.name_key(name))] = name }
  names.add_missing_keys()
  in_use = Set.of(known)
  expect names.rename_channel("BBC One", "bbc  one", in_use) fails Problem { .. }
  expect names.rename_channel("BBC  One", "bbc  one", in_use) fails Problem { .. }
  names.rename_channel("BBC  One", "Yesterday", in_use)
  names.rename_channel("Kids’ TV", "KIDS’ TV", in_use)
  names.add_missing_keys()
  expect known.map(name => names.printed(name)) == ["BBC One", "Yesterday", "Kids' TV", "KIDS’ TV"]
}

// The key that was saved before all quotes and dashes matched. Before that, it was `name_key`.
fn key_of_few_quotes(typed: Str) -> Text {
  var text = ""
  for character in typed.chars {
    if unicode.is_default_ignorable(character) { continue }
    text.push_char(match character {
      '‘' | '’' | 'ʼ' => '\''
      '“' | '”' => '"'
      '\u{2010}'..='\u{2014}' => '-'
      else => character
    })
  }

  unicode.name_key(unicode.words(text).join(" "))
}

fn Names.older_meaning(self, typed: Str) -> Text? {
  @spellings.get((:channel, unicode.name_key(typed)))
    else @spellings.get((:channel, key_of_few_quotes(typed)))
}

test "an older ledger's spellings keep their meanings, and no look-alike is a new name" (
  seed: u64,
  has_been_saved_since: Bool,
) {
  var rng = random.new(seed), older = Names {}
  name: Seen = [[0], [6 + rng.below(2)]]
  new_name: Seen = [[1, 6 + rng.below(2)]]
  var typed = List.filled_by(1 + rng.below(8), _ => any_spelling(name, edit rng))
  for first in typed {
    _ = older.spellings.get_or_insert((:channel, unicode.name_key(first)), unicode.trim(first))
  }

  var saved = copy older
  for _, channel in saved.spellings {
    _ = older.spellings.get_or_insert((:channel, key_of_few_quotes(channel)), channel)
  }

  // The next version learned more spellings, and gave a channel a new name.
  if has_been_saved_since {
    for _ in 0..rng.below(8) {
      later = any_spelling(name, edit rng)
      channel = older.older_meaning(later) else tidy(later)
      _ = older.spellings.get_or_insert((:channel, key_of_few_quotes(later)), channel)
      typed.push(later)
    }

    renamed = any_spelling(new_name, edit rng)
    older.spellings[(:channel, unicode.name_key(renamed))] = unicode.trim(typed[0])
    older.spellings[(:channel, key_of_few_quotes(renamed))] = unicode.trim(typed[0])
    typed += List.filled_by(10, _ => any_spelling(new_name, edit rng))
    saved = copy older
  }

  typed += List.filled_by(30, _ => any_spelling(name, edit rng))
  var meanings = Map<Text, Text>()
  for _ in 0..2 {
    saved.add_missing_keys()
    for spelling in typed {
      learned = saved.learn(:channel, spelling)
      expect older.spellings.values().has(learned)
      expect (older.older_meaning(spelling) else learned) == learned
      expect meanings.get_or_insert(spelling, learned) == learned
    }
  }
}
