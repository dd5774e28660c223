// People type a name in different ways, and "sea wars" mustn't escape the clips in "Sea Wars". So
// each name is changed to its first spelling as it comes in, and the rest of the program compares
// text.
import unicode
import ./problem { Problem }
import ./punctuation { is_dash, is_quote }

part older_names

pub type Subject = channel | clip | license | program

// Spellings that have the same key are one name. Ledgers have been saved with three generations of
// keys, each of which matches more spellings than the one before, and so none of them may change.
// A lookup tries them in this order, and the first that it finds wins. That keeps two look-alikes
// apart if an older ledger has them as two, or a log that's loaded again would be counted twice.
type Generation = first | second | current

fn Generation.key(self, name: Str) -> Text {
  match self {
    :first => first_key(name)
    :second => second_key(name)
    :current => current_key(name)
  }
}

pub data Names {
  spellings: Map<(Subject, Text), Text> = Map(),  // By the keys of any generation.
  // What to print for each channel that has been renamed. Everything else keeps its first spelling,
  // which breaks ties between showings, so that a rename can't move a charge.
  renamed: Map<Text, Text> = Map(),
}

pub fn Names.learn(edit self, subject: Subject, typed: Str) -> Text {
  if @spelling(subject, typed) is some(known) { return known }
  @spellings.get_or_insert((subject, current_key(typed)), tidy(typed))
}

pub fn Names.find(self, subject: Subject, typed: Str) -> Text {
  @spelling(subject, typed) else fail Problem("there's no {subject.name} named {typed}")
}

fn Names.spelling(self, subject: Subject, typed: Str) -> Text? {
  claim if @spellings.get((subject, first_key(typed))) is some(known) { result == known }

  for generation in Generation.all {
    if @spellings.get((subject, generation.key(typed))) is some(known) { return known }
  }

  none
}

// All that prints a channel has to go through here.
pub fn Names.channel_name(self, channel: Text) -> Text { @renamed.get(channel) else channel }

// The channel is printed by its new name, and is found by it. That name meant no other channel
// that's in use, and those are printed as before. None of them loses a spelling, nor does this one.
pub spec fn Names.is_renaming_of(
  self,
  before: Names,
  channel: Text,
  typed: Str,
  in_use: Set<Text>,
) -> Bool {
  @channel_name(channel) == tidy(typed)
    and (if @spelling(:channel, typed) returns found { found == channel })
    and (if @spelling(:channel, tidy(typed)) returns found { found == channel })
    and (every other in in_use {
      if other != channel {
        before.spelling(:channel, typed) != other
          and @channel_name(other) == before.channel_name(other)
      }
    })
    and every entry, owner in before.spellings {
      if entry.0 != :channel or in_use.has(owner) { @spellings.get(entry) == owner }
    }
}

// Its earlier names go on meaning it, or an old log that's loaded again would be counted twice. So
// it can take a name of another channel only if that isn't `in_use`, and is then forgotten.
pub fn Names.rename_channel(edit self, channel: Text, typed: Str, in_use: Set<Text>) {
  claim if fails { identical(self, old self) }
  claim if succeeds { @is_renaming_of(old self, channel, typed, in_use) }

  name = tidy(typed)
  if current_key(name) == "" or current_key(name) == "all" or name.contains(";") {
    fail Problem("a channel can't be named \"{name}\", since no license could list it")
  }

  // These two differ only where an older ledger has look-alikes.
  owners = [@spelling(:channel, typed) else channel, @spelling(:channel, name) else channel]
  others = owners.filter(owner => owner != channel)
  if others.first_where(other => in_use.has(other)) is some(other) {
    fail Problem(
      "the name {name} belongs to the channel {@channel_name(other)}, and channels are never merged"
    )
  }

  @forget_channels(others)
  prove (@spellings.get((:channel, first_key(typed))) else channel) == channel
  prove (@spellings.get((:channel, first_key(name))) else channel) == channel
  @add_keys(channel, typed)
  @add_keys(channel, name)
  @renamed[channel] = name
}

fn Names.forget_channels(edit self, channels: [Text]) {
  claim every entry: (Subject, Text) {
    @spellings.get(entry)
      == if (old @spellings).get(entry) is some(owner)
          and (entry.0 != :channel or not channels.has(owner)) {
            some(owner)
          } else {
            none
          }
  }

  claim every other: Text {
    channels.has(other) or @renamed.get(other) == (old @renamed).get(other)
  }

  @spellings.retain(((subject, _), owner) => subject != :channel or not channels.has(owner))
  @renamed.retain((owner, _) => not channels.has(owner))
}

// Makes the spelling mean the channel, if it means no other. Its first key is enough for that,
// since that one wins. A later key may belong to a look-alike from an older ledger, which has to
// keep it.
fn Names.add_keys(edit self, channel: Text, typed: Str) {
  claim @spellings.has((:channel, first_key(typed))) and identical(@renamed, old @renamed)
  claim every entry: (Subject, Text) {
    @spellings.get(entry) == (old @spellings).get(entry)
      or (not (old @spellings).has(entry) and @spellings.get(entry) == channel)
  }

  for generation in Generation.all {
    _ = @spellings.get_or_insert((:channel, generation.key(typed)), channel)
  }
}

// Ignores case, invisible marks, and the kinds of spaces, quotes and dashes.
fn current_key(name: Str) -> Text {
  var seen = ""
  for character in name.chars {
    if not unicode.is_default_ignorable(character) { seen.push_char(character) }
  }

  // The marks are replaced last, since folding the case or the accents can bring one out.
  var plain = ""
  for character in unicode.name_key(unicode.words(seen).join(" ")).chars {
    plain.push_char(
      if is_quote(character) { '\'' } else if is_dash(character) { '-' } else { character }
    )
  }

  plain
}

// Leaves single spaces, and no direction marks, which a report couldn't print.
fn tidy(name: Str) -> Text {
  var kept = ""
  for character in name.chars {
    is_mark = character.is_unsafe_to_print() and unicode.is_default_ignorable(character)
    if not is_mark { kept.push_char(character) }
  }

  unicode.words(kept).join(" ")
}

test "a name keeps its first spelling" {
  var names = Names {}
  expect names.learn(:program, " Café Wars ") == "Café Wars"
  expect names.learn(:program, "CAFE\u{301} WARS") == "Café Wars"
  expect names.find(:program, "café wars") == "Café Wars"
  expect names.find(:clip, "Café Wars") fails Problem { .. }
}
