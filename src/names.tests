import printf
import random { Rng }

// Each list is the ways in which one character of a name may arrive from other people's software.
const look_alikes: List<List<Text>> = [
  ["a", "A"],
  ["b", "B"],
  ["1"],
  ["e", "E"],
  ["é", "É", "e\u{301}", "E\u{301}"],
  ["ש"],
  ["'", "‘", "’", "ʼ"],
  ["\"", "“", "”"],
  ["-", "\u{2010}", "\u{2011}", "–", "—"],
]

const gaps: List<Text> = [" ", "  ", "\t", "\r\n", "\u{a0}", "\u{202f}", "\u{3000}", " \u{200b} "]

const unseen: List<Text> = [
  "",
  "",
  "",
  "\u{ad}",
  "\u{200b}",
  "\u{200c}",
  "\u{200e}",
  "\u{200f}",
  "\u{202b}",
  "\u{feff}",
]

// A name as a person sees it: words, whose characters are positions in `look_alikes`.
type Seen = List<List<Int>>

fn pick(choices: [Text], edit rng: Rng) -> Text { choices[rng.below(choices.size)] }

fn any_name(edit rng: Rng) -> Seen {
  List.filled_by(
    1 + rng.below(2),
    _ => List.filled_by(1 + rng.below(2), _ => rng.below(look_alikes.size)),
  )
}

fn any_spelling(name: Seen, edit rng: Rng) -> Text {
  var text = pick(unseen, edit rng)
  for at, word in name {
    if at > 0 or rng.below(4) == 0 { text += pick(gaps, edit rng) }
    for character in word {
      text += pick(look_alikes[character], edit rng)
      text += pick(unseen, edit rng)
    }
  }

  if rng.below(4) == 0 { text += pick(gaps, edit rng) }
  text
}

test "two spellings are one name just when they look alike" (subject: Subject, seed: u64) {
  var rng = random.new(seed), names = Names {}
  var first_spellings = Map<Seen, Text>()
  for _ in 0..50 {
    name = any_name(edit rng)
    learned = names.learn(subject, any_spelling(name, edit rng))
    expect first_spellings.get_or_insert(name, learned) == learned
    expect names.find(subject, any_spelling(name, edit rng)) == learned
  }

  expect Set.of(first_spellings.values()).size == first_spellings.size
}

test "a name that's copied from a report is the same name" (seed: u64) {
  var rng = random.new(seed), names = Names {}
  name = names.learn(:program, any_spelling(any_name(edit rng), edit rng))
  in_table = unicode.format_table([[name]], []).trim_suffix("\n")
  in_csv = printf.replace_control_chars(name)
  expect names.learn(:program, in_table) == name and names.learn(:program, in_csv) == name
}
