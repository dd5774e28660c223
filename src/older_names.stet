// The keys that earlier versions saved names under, and what a ledger needs when it has them.
part of names

// Ignores case, and spaces at either end.
fn first_key(name: Str) -> Text { unicode.name_key(name) }

// Also ignores invisible marks and the kinds of spaces, and knows a few quotes and dashes.
fn second_key(name: Str) -> Text {
  var seen = ""
  for character in name.chars {
    if not unicode.is_default_ignorable(character) { seen.push_char(second_form(character)) }
  }

  unicode.name_key(unicode.words(seen).join(" "))
}

table second_form(character: Char) -> Char {
  '‘' or '’' or 'ʼ'       => '\''
  '“' or '”'              => '"'
  '\u{2010}'..='\u{2014}' => '-'
  else                    => character
}

// Lets an older ledger's names be found by their look-alikes too. It adds one generation at a time,
// as the versions in between would have, so that every spelling goes on meaning what it did.
pub fn Names.add_missing_keys(edit self) {
  for (subject, _), name in copy @spellings {
    _ = @spellings.get_or_insert((subject, second_key(name)), name)
  }

  // This starts from the keys, since they're all that's kept of a channel's earlier names. No
  // channel had been renamed before the second generation.
  for (subject, known), name in copy @spellings {
    _ = @spellings.get_or_insert((subject, current_key(known)), name)
  }
}
