// People type a name in different ways, and "sea wars" mustn't escape the clips in "Sea Wars". So
// each name is changed to its first spelling as it comes in, and the rest of the program compares
// text.
import unicode
import ./problem { Problem }
import ./punctuation { is_dash, is_quote }

pub type Subject = channel | clip | license | program

pub data Names {
  // Each name is here by its `key`. It may also be here by the stricter keys that older ledgers
  // have, which are `unicode.name_key` and `older_key`.
  spellings: Map<(Subject, Text), Text> = Map(),
  // What to print for each channel that has been renamed. Everything else keeps its first spelling,
  // which breaks ties between showings, so that a rename can't move a charge.
  renamed: Map<Text, Text> = Map(),
}

pub fn Names.learn(edit self, subject: Subject, typed: Str) -> Text {
  if @spelling(subject, typed) is some(known) { return known }
  @spellings.get_or_insert((subject, key(typed)), tidy(typed))
}

pub fn Names.find(self, subject: Subject, typed: Str) -> Text {
  @spelling(subject, typed) else fail Problem("there's no {subject.name} named {typed}")
}

// All that prints a channel has to go through here.
pub fn Names.channel_name(self, channel: Text) -> Text { @renamed.get(channel) else channel }

// The channel is printed by its new name, and is found by it. That name meant no other channel
// that's in use, and those are printed as before. None of them loses a spelling, nor does this one.
pub spec fn Names.is_renaming_of(
  self,
  before: Names,
  channel: Text,
  typed: Str,
  in_use: Set<Text>,
) -> Bool {
  @channel_name(channel) == tidy(typed)
    and @spelling(:channel, typed) == channel
    and @spelling(:channel, tidy(typed)) == channel
    and (every other in in_use {
      if other != channel {
        before.spelling(:channel, typed) != other
          and @channel_name(other) == before.channel_name(other)
      }
    })
    and every entry, owner in before.spellings {
      if entry.0 != :channel or in_use.has(owner) { @spellings.get(entry) == owner }
    }
}

// Its earlier names go on meaning it, or an old log that's loaded again would be counted twice. So
// it can take a name of another channel only if that isn't `in_use`, and is then forgotten.
pub fn Names.rename_channel(edit self, channel: Text, typed: Str, in_use: Set<Text>) {
  claim if fails { identical(self, old self) }
  claim if succeeds { @is_renaming_of(old self, channel, typed, in_use) }

  name = tidy(typed)
  if key(name) == "" or key(name) == "all" or name.contains(";") {
    fail Problem("a channel can't be named \"{name}\", since no license could list it")
  }

  // These two differ only where an older ledger has look-alikes.
  owners = [@spelling(:channel, typed) else channel, @spelling(:channel, name) else channel]
  others = owners.filter(owner => owner != channel)
  if others.first_where(other => in_use.has(other)) is some(other) {
    fail Problem(
      "the name {name} belongs to the channel {@channel_name(other)}, and channels are never merged"
    )
  }

  @spellings.retain(((subject, _), owner) => subject != :channel or not others.has(owner))
  @renamed.retain((owner, _) => not others.has(owner))
  @spellings[(:channel, unicode.name_key(typed))] = channel
  @spellings[(:channel, unicode.name_key(name))] = channel
  _ = @spellings.get_or_insert((:channel, older_key(name)), channel)
  _ = @spellings.get_or_insert((:channel, key(name)), channel)
  @renamed[channel] = name
}

// Look-alikes that an older ledger has as two names stay two, or a log that's loaded again would
// be counted twice. So the strictest key is tried first.
fn Names.spelling(self, subject: Subject, typed: Str) -> Text? {
  @spellings.get((subject, unicode.name_key(typed)))
    else @spellings.get((subject, older_key(typed)))
    else @spellings.get((subject, key(typed)))
}

// Lets an older ledger's names be found by their look-alikes too. The stricter keys go in first, so
// that every spelling goes on meaning what it did.
pub fn Names.add_missing_keys(edit self) {
  for (subject, _), name in copy @spellings {
    _ = @spellings.get_or_insert((subject, older_key(name)), name)
  }

  // This starts from the keys, since they're all that's kept of a channel's earlier names.
  for (subject, known), name in copy @spellings {
    _ = @spellings.get_or_insert((subject, key(known)), name)
  }
}

// Names that look alike have the same key.
fn key(name: Str) -> Text {
  var plain = ""
  for character in older_key(name).chars {
    plain.push_char(
      if is_quote(character) { '\'' } else if is_dash(character) { '-' } else { character }
    )
  }

  plain
}

// This knows only a few quotes and dashes. Ledgers have been saved with it, so it mustn't change.
fn older_key(name: Str) -> Text {
  var seen = ""
  for character in name.chars {
    if not unicode.is_default_ignorable(character) { seen.push_char(older_form(character)) }
  }

  unicode.name_key(tidy(seen))
}

table older_form(character: Char) -> Char {
  '‘' or '’' or 'ʼ'       => '\''
  '“' or '”'              => '"'
  '\u{2010}'..='\u{2014}' => '-'
  else                    => character
}

// Leaves single spaces, and no direction marks, which a report couldn't print.
fn tidy(name: Str) -> Text {
  var kept = ""
  for character in name.chars {
    is_mark = character.is_unsafe_to_print() and unicode.is_default_ignorable(character)
    if not is_mark { kept.push_char(character) }
  }

  unicode.words(kept).join(" ")
}

test "a name keeps its first spelling" {
  var names = Names {}
  expect names.learn(:program, " Café Wars ") == "Café Wars"
  expect names.learn(:program, "CAFE\u{301} WARS") == "Café Wars"
  expect names.find(:program, "café wars") == "Café Wars"
  expect names.find(:clip, "Café Wars") fails Problem { .. }
}
