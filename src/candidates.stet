// Reads candidates as people write them.
import ./code { Code }
import ./ranking { Candidate }

pub data BadCandidate { text: Text, problem: Text }

pub BadCandidate is Shown {
  fn text(self) -> Text { "{@text}: {@problem}" }
}

// Reads CODE or NAME=CODE.
pub fn parse(text: Str) -> Candidate {
  (before, after) = text.cut('=')
  name = before.trim()
  code = Code.parse((after else before).trim()) catch mistake {
    fail BadCandidate { text, problem: mistake.message }
  }

  // A name goes into the report as it is, so it mustn't be able to redraw a terminal.
  if name.is_blank() or name.chars.any(c => c.is_unsafe_to_print() or c is '\t' | '\n') {
    fail BadCandidate { text, problem: "a name can't be blank or have control characters" }
  }

  Candidate { name, code }
}

// Reads a line of a file. It returns none if there's only space, or a comment that starts with #.
pub fn parse_line(line: Str) -> Candidate? {
  text = line.cut('#').0.trim()
  if text.is_empty() { none } else { parse(text) }
}

test "a candidate may have a name and a comment" {
  code = Code.parse("7,5")
  expect parse_line("7,5") == Candidate { name: "7,5", code }
  expect parse_line(" the old one = 7,5  # from 1970") == Candidate { name: "the old one", code }
  expect parse_line(each("", " \t", "# 7,5")) is none
  expect parse(each("=7,5", "a=", "a=b=7,5", "a\nb=7,5", "a\u{1b}[2J=7,5")) fails BadCandidate {
    ..,
  }
}

test "a name of only spaces is blank, whatever kind they are" {
  space = each("\u{a0}", "\u{200b}", "\u{3000}", "\u{feff}")
  expect parse("{space}=7,5") fails BadCandidate { .. }
}
