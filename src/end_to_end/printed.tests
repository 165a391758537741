// Reads back a printed report. It goes by the text alone, and calls none of the code that wrote it.

// What a report says of one code, below its rate's table.
pub data Case {
  title: Text,

  // The rest of the first line, such as "distance 5".
  verdict: Text,

  // The weight, paths and errors rows, which a catastrophic code doesn't have.
  counts: List<Text>,

  // A catastrophic code's bits are given without the dots that follow them.
  input: Text,
  sends: Text,
  also: List<Also>,
}

// A code that shares a case, and its own input if it has one.
pub data Also { title: Text, input: Text? }

// Returns the parts of a report that blank lines separate, without their last line endings.
pub fn paragraphs_of(report: Str) -> List<Text> {
  report.trim_suffix("\n").split_text("\n\n").map(paragraph => Text(paragraph))
}

// Returns none if the paragraph is something else, such as a table.
pub fn read_case(paragraph: Str) -> Case? {
  var rows = Deque<Text>()
  for line in paragraph.lines() { rows.push_back(line) }
  heading = try rows.pop_front()
  (title, some(verdict)) = heading.cut_text(": ") else return none
  has_counts = verdict.starts_with("distance ")
  if not has_counts and not verdict.starts_with("catastrophic, ") { return none }

  var counts = List<Text>()
  if has_counts {
    for label in ["  weight  ", "  paths   ", "  errors  "] {
      counts.push(take_row(edit rows, label) else panic("{title} lacks a row of counts"))
    }
  }

  input = take_row(edit rows, "  input   ") else panic("{title} has no input")
  sends = take_row(edit rows, "  sends   ") else panic("{title} doesn't say what it sends")
  var also = List<Also>()
  while take_row(edit rows, "  also    ") is some(other) {
    also.push(Also { title: other, input: take_row(edit rows, "    input ") })
  }

  if not rows.is_empty() { panic("{title} has a stray row: {rows[0]}") }
  dots = if has_counts { "" } else { "..." }
  Case {
    title,
    verdict,
    counts,
    input: input.trim_suffix(dots),
    sends: sends.trim_suffix(dots),
    also,
  }
}

// If the next row has this label, removes it and returns what follows the label.
fn take_row(edit rows: Deque<Text>, label: Str) -> Text? {
  rest = Text(try (try rows.first()).strip_prefix(label))
  _ = rows.pop_front()
  rest
}

pub fn cases_in(report: Str) -> List<Case> {
  paragraphs_of(report).filter_map(paragraph => read_case(paragraph))
}

// Returns the case that the code heads or shares.
pub fn case_of(report: Str, title: Str) -> Case {
  cases_in(report)
      .first_where(case => case.title == title or case.also.any(also => also.title == title))
    else panic("{title} has no case")
}

// Returns none for a catastrophic code.
pub fn Case.distance(self) -> Int? { @verdict.strip_prefix("distance ")?.cut(',').0.to_int() }

// Returns the input that a reader would try on one of the case's codes.
pub fn Case.input_for(self, title: Str) -> Text {
  @also.first_where(also => also.title == title)?.input else @input
}

// Returns the title of the code that's recommended at this rate.
pub fn advice_in(report: Str, rate: Str) -> Text {
  paragraphs_of(report).filter_map(each => each.strip_prefix("Rate {rate}: use ")).first()
    else panic("there's no advice for rate {rate}")
}
