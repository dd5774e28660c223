import printf
import random { Rng }
import ./samples { dashes, quotes }

// Each list is the ways in which one character of a name may arrive from other people's software.
const look_alikes: List<List<Text>> = [
  ["a", "A"],
  ["b", "B"],
  ["1"],
  ["e", "E"],
  ["é", "É", "e\u{301}", "E\u{301}"],
  ["ש"],
  quotes.char_list().map(mark => "{mark}"),
  dashes.char_list().map(mark => "{mark}"),
]

const gaps: List<Text> = [" ", "  ", "\t", "\r\n", "\u{a0}", "\u{202f}", "\u{3000}", " \u{200b} "]

const unseen: List<Text> = [
  "",
  "",
  "",
  "\u{ad}",
  "\u{200b}",
  "\u{200c}",
  "\u{200e}",
  "\u{200f}",
  "\u{202b}",
  "\u{feff}",
]

// A name as a person sees it: words, whose characters are positions in `look_alikes`.
type Seen = List<List<Int>>

fn pick(choices: [Text], edit rng: Rng) -> Text { choices[rng.below(choices.size)] }

fn any_name(edit rng: Rng) -> Seen {
  List.filled_by(
    1 + rng.below(2),
    _ => List.filled_by(1 + rng.below(2), _ => rng.below(look_alikes.size)),
  )
}

fn any_spelling(name: Seen, edit rng: Rng) -> Text {
  var text = pick(unseen, edit rng)
  for at, word in name {
    if at > 0 or rng.below(4) == 0 { text += pick(gaps, edit rng) }
    for character in word {
      text += pick(look_alikes[character], edit rng)
      text += pick(unseen, edit rng)
    }
  }

  if rng.below(4) == 0 { text += pick(gaps, edit rng) }
  text
}

test "two spellings are one name just when they look alike" (subject: Subject, seed: u64) {
  var rng = random.new(seed), names = Names {}
  var first_spellings = Map<Seen, Text>()
  for _ in 0..50 {
    name = any_name(edit rng)
    learned = names.learn(subject, any_spelling(name, edit rng))
    expect first_spellings.get_or_insert(name, learned) == learned
    expect names.find(subject, any_spelling(name, edit rng)) == learned
  }

  expect Set.of(first_spellings.values()).size == first_spellings.size
}

test "every quote matches a quote, every dash a dash, and no other mark either" {
  var names = Names {}
  (quote, dash) = (names.learn(:clip, "a'b"), names.learn(:clip, "a-b"))
  for code in 0..0x20000 {
    mark = Char.of(u32(code)) else continue
    if not unicode.is_punctuation_or_symbol(mark) and not quotes.contains("{mark}") { continue }

    // Unicode takes two Greek accents to be the very same characters as ` and ´.
    same = unicode.nfc("{mark}")
    learned = names.learn(:clip, "a{mark}b")
    expect (learned == quote) == quotes.contains(same)
    expect (learned == dash) == dashes.contains(same)
  }
}

test "the spaces inside quotes count, and so do the dots of Turkish" {
  var names = Names {}
  (first, second) = each(("«Few»", "« Few »"), ("Işık", "IŞIK"))
  expect names.learn(:program, first) != names.learn(:program, second)
}

test "a name that's copied from a report is the same name" (seed: u64) {
  var rng = random.new(seed), names = Names {}
  name = names.learn(:program, any_spelling(any_name(edit rng), edit rng))
  in_table = unicode.format_table([[name]], []).trim_suffix("\n")
  in_csv = printf.replace_control_chars(name)
  expect names.learn(:program, in_table) == name and names.learn(:program, in_csv) == name
}

fn channels(known: [Str]) -> Names {
  var names = Names {}
  for name in known { _ = names.learn(:channel, name) }
  names
}

fn Names.printed(edit self, typed: Str) -> Text { @channel_name(@learn(:channel, typed)) }

test "every spelling of a channel's old and new names means it" (seed: u64) {
  var rng = random.new(seed), names = Names {}
  var had: List<Seen> = [any_name(edit rng)]
  channel = names.learn(:channel, any_spelling(had[0], edit rng))
  for _ in 0..10 {
    had.push(any_name(edit rng))
    typed = any_spelling(had[had.size - 1], edit rng)
    names.rename_channel(channel, typed, Set.of([channel]))
    expect names.channel_name(channel) == Names {}.printed(typed)
    for name in had {
      expect names.find(:channel, any_spelling(name, edit rng)) == channel
    }
  }
}

test "a channel can't have a name that no license could list" {
  var names = channels(["One"])
  typed = each("", " \u{a0}", "\u{200b}", "all", " ALL ", "a\u{ad}ll", ";", "One;Two")
  expect names.rename_channel("One", typed, Set.of(["One"])) fails Problem { .. }
  expect names == channels(["One"])
}

test "a channel can't take an old or new name of one that's in use" {
  var names = channels(["One", "Two"])
  in_use = Set.of<Text>(["One", "Two"])
  names.rename_channel("Two", "Yesterday", in_use)
  before = copy names
  expect names.rename_channel("One", each("two", "YESTERDAY"), in_use) fails Problem { .. }
  expect names == before
}

test "a channel that's out of use is forgotten when one of its names is taken" {
  var names = channels(["One", "Two"])
  _ = names.learn(:program, "Two")
  names.rename_channel("Two", "Yesterday", Set.of(["One", "Two"]))
  (taken, left) = each(("two", "yesterday"), ("yesterday", "Two"))
  names.rename_channel("One", taken, Set.of(["One"]))
  expect names.find(:channel, taken) == "One" and names.channel_name("One") == taken
  expect names.find(:channel, left) fails Problem { .. }
  expect names.printed(left) == left and names.find(:program, "two") == "Two"
}
