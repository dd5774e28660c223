// People type a name in different ways, and "sea wars" mustn't escape the clips in "Sea Wars". So
// each name is changed to its first spelling as it comes in, and the rest of the program compares
// text.
import unicode
import ./problem { Problem }

pub type Subject = channel | clip | license | program

pub data Names { spellings: Map<(Subject, Text), Text> = Map() }

pub fn Names.learn(edit self, subject: Subject, typed: Str) -> Text {
  @spellings.get_or_insert((subject, unicode.name_key(typed)), unicode.trim(typed))
}

pub fn Names.find(self, subject: Subject, typed: Str) -> Text {
  @spellings.get((subject, unicode.name_key(typed)))
    else fail Problem("there's no {subject.name} named {typed}")
}

test "a name keeps its first spelling" {
  var names = Names {}
  expect names.learn(:program, " Café Wars ") == "Café Wars"
  expect names.learn(:program, "CAFE\u{301} WARS") == "Café Wars"
  expect names.find(:program, "café wars") == "Café Wars"
  expect names.find(:clip, "Café Wars") fails Problem { .. }
}
