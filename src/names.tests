import printf
import random { Rng }
import ./samples { dashes, quotes }

// Each list is the ways in which one character of a name may arrive from other people's software.
const look_alikes: List<List<Text>> = [
  ["a", "A"],
  ["b", "B"],
  ["1"],
  ["e", "E"],
  ["é", "É", "e\u{301}", "E\u{301}"],
  ["ש"],
  quotes.char_list().map(mark => "{mark}"),
  dashes.char_list().map(mark => "{mark}"),
]

const gaps: List<Text> = [" ", "  ", "\t", "\r\n", "\u{a0}", "\u{202f}", "\u{3000}", " \u{200b} "]

const unseen: List<Text> = [
  "",
  "",
  "",
  "\u{ad}",
  "\u{200b}",
  "\u{200c}",
  "\u{200e}",
  "\u{200f}",
  "\u{202b}",
  "\u{feff}",
]

// A name as a person sees it: words, whose characters are positions in `look_alikes`.
type Seen = List<List<Int>>

fn pick(choices: [Text], edit rng: Rng) -> Text { choices[rng.below(choices.size)] }

fn any_name(edit rng: Rng) -> Seen {
  List.filled_by(
    1 + rng.below(2),
    _ => List.filled_by(1 + rng.below(2), _ => rng.below(look_alikes.size)),
  )
}

fn any_spelling(name: Seen, edit rng: Rng) -> Text {
  var text = pick(unseen, edit rng)
  for at, word in name {
    if at > 0 or rng.below(4) == 0 { text += pick(gaps, edit rng) }
    for character in word {
      text += pick(look_alikes[character], edit rng)
      text += pick(unseen, edit rng)
    }
  }

  if rng.below(4) == 0 { text += pick(gaps, edit rng) }
  text
}

test "two spellings are one name just when they look alike" (subject: Subject, seed: u64) {
  var rng = random.new(seed), names = Names {}
  var first_spellings = Map<Seen, Text>()
  for _ in 0..50 {
    name = any_name(edit rng)
    learned = names.learn(subject, any_spelling(name, edit rng))
    expect first_spellings.get_or_insert(name, learned) == learned
    expect names.find(subject, any_spelling(name, edit rng)) == learned
  }

  expect Set.of(first_spellings.values()).size == first_spellings.size
}

test "every quote matches a quote, every dash a dash, and no other mark either" {
  var names = Names {}
  (quote, dash) = (names.learn(:clip, "a'b"), names.learn(:clip, "a-b"))
  for code in 0..0x20000 {
    mark = Char.of(u32(code)) else continue
    if not unicode.is_punctuation_or_symbol(mark) and not quotes.contains("{mark}") { continue }

    // Unicode takes two Greek accents to be the very same characters as ` and ´.
    same = unicode.nfc("{mark}")
    learned = names.learn(:clip, "a{mark}b")
    expect (learned == quote) == quotes.contains(same)
    expect (learned == dash) == dashes.contains(same)
  }
}

test "the spaces inside quotes count, and so do the dots of Turkish" {
  var names = Names {}
  (first, second) = each(("«Few»", "« Few »"), ("Işık", "IŞIK"))
  expect names.learn(:program, first) != names.learn(:program, second)
}

test "a name that's copied from a report is the same name" (seed: u64) {
  var rng = random.new(seed), names = Names {}
  name = names.learn(:program, any_spelling(any_name(edit rng), edit rng))
  in_table = unicode.format_table([[name]], []).trim_suffix("\n")
  in_csv = printf.replace_control_chars(name)
  expect names.learn(:program, in_table) == name and names.learn(:program, in_csv) == name
}

fn channels(known: [Str]) -> Names {
  var names = Names {}
  for name in known { _ = names.learn(:channel, name) }
  names
}

fn Names.printed(edit self, typed: Str) -> Text { @channel_name(@learn(:channel, typed)) }

test "every spelling of a channel's old and new names means it" (seed: u64) {
  var rng = random.new(seed), names = Names {}
  var had: List<Seen> = [any_name(edit rng)]
  channel = names.learn(:channel, any_spelling(had[0], edit rng))
  for _ in 0..10 {
    had.push(any_name(edit rng))
    typed = any_spelling(had[had.size - 1], edit rng)
    names.rename_channel(channel, typed, Set.of([channel]))
    expect names.channel_name(channel) == Names {}.printed(typed)
    for name in had {
      expect names.find(:channel, any_spelling(name, edit rng)) == channel
    }
  }
}

test "a channel can't have a name that no license could list" {
  var names = channels(["One"])
  typed = each("", " \u{a0}", "\u{200b}", "all", " ALL ", "a\u{ad}ll", ";", "One;Two")
  expect names.rename_channel("One", typed, Set.of(["One"])) fails Problem { .. }
  expect names == channels(["One"])
}

test "a channel can't take an old or new name of one that's in use" {
  var names = channels(["One", "Two"])
  in_use = Set.of<Text>(["One", "Two"])
  names.rename_channel("Two", "Yesterday", in_use)
  before = copy names
  expect names.rename_channel("One", each("two", "YESTERDAY"), in_use) fails Problem { .. }
  expect names == before
}

test "a channel that's out of use is forgotten when one of its names is taken" {
  var names = channels(["One", "Two"])
  _ = names.learn(:program, "Two")
  names.rename_channel("Two", "Yesterday", Set.of(["One", "Two"]))
  (taken, left) = each(("two", "yesterday"), ("yesterday", "Two"))
  names.rename_channel("One", taken, Set.of(["One"]))
  expect names.find(:channel, taken) == "One" and names.channel_name("One") == taken
  expect names.find(:channel, left) fails Problem { .. }
  expect names.printed(left) == left and names.find(:program, "two") == "Two"
}

test "look-alike channels that an older ledger has as two stay two through a rename" {
  var names = Names {}
  known: List<Text> = ["BBC One", "BBC  One", "Kids' TV", "Kids’ TV"]
  for name in known { names.spellings[(:channel, unicode.name_key(name))] = name }
  names.add_missing_keys()
  in_use = Set.of(known)
  expect names.rename_channel("BBC One", "bbc  one", in_use) fails Problem { .. }
  expect names.rename_channel("BBC  One", "bbc  one", in_use) fails Problem { .. }
  names.rename_channel("BBC  One", "Yesterday", in_use)
  names.rename_channel("Kids’ TV", "KIDS’ TV", in_use)
  names.add_missing_keys()
  expect known.map(name => names.printed(name)) == ["BBC One", "Yesterday", "Kids' TV", "KIDS’ TV"]
}

// The key that was saved before all quotes and dashes matched. Before that, it was `name_key`.
fn key_of_few_quotes(typed: Str) -> Text {
  var text = ""
  for character in typed.chars {
    if unicode.is_default_ignorable(character) { continue }
    text.push_char(match character {
      '‘' | '’' | 'ʼ' => '\''
      '“' | '”' => '"'
      '\u{2010}'..='\u{2014}' => '-'
      else => character
    })
  }

  unicode.name_key(unicode.words(text).join(" "))
}

fn Names.older_meaning(self, typed: Str) -> Text? {
  @spellings.get((:channel, unicode.name_key(typed)))
    else @spellings.get((:channel, key_of_few_quotes(typed)))
}

test "an older ledger's spellings keep their meanings, and no look-alike is a new name" (
  seed: u64,
  has_been_saved_since: Bool,
) {
  var rng = random.new(seed), older = Names {}
  name: Seen = [[0], [6 + rng.below(2)]]
  new_name: Seen = [[1, 6 + rng.below(2)]]
  var typed = List.filled_by(1 + rng.below(8), _ => any_spelling(name, edit rng))
  for first in typed {
    _ = older.spellings.get_or_insert((:channel, unicode.name_key(first)), unicode.trim(first))
  }

  var saved = copy older
  for _, channel in saved.spellings {
    _ = older.spellings.get_or_insert((:channel, key_of_few_quotes(channel)), channel)
  }

  // The next version learned more spellings, and gave a channel a new name.
  if has_been_saved_since {
    for _ in 0..rng.below(8) {
      later = any_spelling(name, edit rng)
      channel = older.older_meaning(later) else tidy(later)
      _ = older.spellings.get_or_insert((:channel, key_of_few_quotes(later)), channel)
      typed.push(later)
    }

    renamed = any_spelling(new_name, edit rng)
    older.spellings[(:channel, unicode.name_key(renamed))] = unicode.trim(typed[0])
    older.spellings[(:channel, key_of_few_quotes(renamed))] = unicode.trim(typed[0])
    typed += List.filled_by(10, _ => any_spelling(new_name, edit rng))
    saved = copy older
  }

  typed += List.filled_by(30, _ => any_spelling(name, edit rng))
  var meanings = Map<Text, Text>()
  for _ in 0..2 {
    saved.add_missing_keys()
    for spelling in typed {
      learned = saved.learn(:channel, spelling)
      expect older.spellings.values().has(learned)
      expect (older.older_meaning(spelling) else learned) == learned
      expect meanings.get_or_insert(spelling, learned) == learned
    }
  }
}
