// Names the codes that a test draws, so that it can tell which is which in a report.
import /src/code { Code }

// The letter keeps a name from being a code's notation, such as 1. A title leaves out the code if
// the name is the same.
pub fn name_of(index: Int) -> Text { "c{index}" }

// Returns the code as a candidate, for a file or a command line.
pub fn named(index: Int, code: Code) -> Text { "{name_of(index)}={code.notation()}" }

// Returns a file that has these codes, each named by its index.
pub fn file_of(codes: [Code]) -> Text {
  List.filled_by(codes.size, index => named(index, codes[index])).join("\n")
}

// Returns the title that a report should give the code at this index.
pub fn title_of(index: Int, code: Code) -> Text { "{name_of(index)} ({code.notation()})" }

pub fn index_of(title: Str) -> Int {
  title.cut(' ').0.strip_prefix("c")?.to_int() else panic("{title} isn't a drawn code")
}
