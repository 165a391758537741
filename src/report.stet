// Writes the standings as text: a table for each rate, and then each code's weakest case.
import unicode { Align }
import ./code { Code, bits_text }
import ./measure { is_at_distance, shows_distance }
import ./ranking { Contender, Reject, Standings }

pub fn text(all_standings: [Standings], is_brief: Bool) -> Text {
  // This carries the claims on `sections` through to what's printed.
  claim result == all_standings.flat_map(standings => sections(standings, is_brief)).join("\n")

  all_standings.flat_map(standings => sections(standings, is_brief)).join("\n")
}

fn sections(standings: Standings, is_brief: Bool) -> List<Text> {
  claim gives_advice(result[0], standings) and result[0] == summary(standings)
  claim if not is_brief {
    result.size == 1 + standings.ranked.size + standings.rejected.size
      and every place, each in standings.ranked { result[1 + place] == weakest_case(each) }
  }

  claim if is_brief {
    groups = standings.alike_groups()
    result.size == 1 + groups.size + standings.rejected.size
      and every place, group in groups { result[1 + place] == shared_case(group) }
  }

  claim every index, each in standings.rejected {
    result[result.size - standings.rejected.size + index] == runaway_case(each)
  }

  var all: List<Text> = [summary(standings)]
  if is_brief {
    all.append(standings.alike_groups().map(group => shared_case(group)))
  } else {
    all.append(standings.ranked.map(each => weakest_case(each)))
  }

  all.append(standings.rejected.map(each => runaway_case(each)))
  all
}

// Tests that the text's first line recommends the code that's ranked first, if there is one. It has
// to spell that code out, since a rejected one may have the same name.
spec fn gives_advice(section: [u8], standings: Standings) -> Bool {
  if standings.ranked.first() is some(best) {
    named = "Rate {standings.rate}: use {best.name}"
    notation = best.profile.code.notation()
    "{named} ({notation})\n".bytes.is_prefix_of(section)
      or (best.name == notation and "{named}\n".bytes.is_prefix_of(section))
  } else {
    "Rate {standings.rate}: no code can be recommended\n".bytes.is_prefix_of(section)
  }
}

const headings: List<Text> = [
  "rank", "code", "states", "distance", "paths/bit", "errors/bit", "gain",
]

const alignments: List<Align> = [:right, :left, :right, :right, :right, :right, :right]

fn summary(standings: Standings) -> Text {
  claim gives_advice(result, standings)
  claim has_ending(result, unicode.format_table(table_rows(standings), alignments))

  advice = if standings.ranked.first() is some(best) {
    "use {title(best.name, best.profile.code)}"
  } else {
    "no code can be recommended"
  }

  "Rate {standings.rate}: {advice}\n\n{unicode.format_table(table_rows(standings), alignments)}"
}

fn table_rows(standings: Standings) -> List<List<Text>> {
  claim result.size == 1 + standings.ranked.size + standings.rejected.size
  claim every place in 0..standings.ranked.size {
    result[1 + place] == ranked_row(standings, place)
  }

  claim every index, each in standings.rejected {
    row = result[1 + standings.ranked.size + index]
    row.size == 8 and row[1] == each.name and row[7] == "rejected: catastrophic"
  }

  var rows: List<List<Text>> = [headings]
  for place in 0..standings.ranked.size { rows.push(ranked_row(standings, place)) }
  for each in standings.rejected {
    rows.push([
      "-",
      each.name,
      "{each.code.states()}",
      "-",
      "-",
      "-",
      "-",
      "rejected: catastrophic",
    ])
  }

  rows
}

fn ranked_row(standings: Standings, place: Int) -> List<Text> {
  claim result.size >= 7 and result[1] == standings.ranked[place].name
  claim result[3] == "{standings.ranked[place].profile.closest.weight}"
  claim (result.size > 7 and result[7] == "recommended") == (place == 0)

  contender = standings.ranked[place]
  score = contender.score()

  // The coding gain that soft decisions approach as the noise falls.
  gain = F64(score.closest.weight) * F64(standings.rate.message) / F64(standings.rate.sent)
  var row: List<Text> = [
    "{place + 1}",
    contender.name,
    "{score.states}",
    "{score.closest.weight}",
    per_bit(score.closest.paths, score.period),
    per_bit(score.closest.wrong_bits, score.period),
    "{(10.0 * gain.log10()).to_fixed(1)} dB",
  ]

  if place == 0 {
    row.push("recommended")
  } else if standings.is_best_for_its_size(place) {
    row.push("best for its size")
  }

  row
}

fn per_bit(count: Int, period: Int) -> Text { (F64(count) / F64(period)).to_fixed(2) }

fn weakest_case(contender: Contender) -> Text {
  claim shows_case(result, contender)

  profile = contender.profile
  spectrum = profile.spectrum()
  counts: List<List<Text>> = [
    labeled("weight", spectrum.map(count => count.weight)),
    labeled("paths", spectrum.map(count => count.paths)),
    labeled("errors", spectrum.map(count => count.wrong_bits)),
  ]

  period = profile.code.period()
  span = if period == 1 { "" } else { ", counts per {period} message bits" }
  var text = "{title(contender.name, profile.code)}: distance {profile.closest.weight}{span}\n"
  text.add(unicode.format_table(counts, [Align.left] + List.filled(spectrum.size, Align.right)))
  text.add("  input   {bits_text(profile.example)}\n")
  text.add("  sends   {bits_text(profile.code.encode(profile.example))}\n")
  text
}

// Tests that the text starts with the code's distance, and ends with its example.
spec fn shows_case(text: [u8], contender: Contender) -> Bool {
  profile = contender.profile
  heading = "{title(contender.name, profile.code)}: distance {profile.closest.weight}"
  sent = profile.code.encode(profile.example)
  ending = "  input   {bits_text(profile.example)}\n  sends   {bits_text(sent)}\n"
  ("{heading}\n".bytes.is_prefix_of(text) or "{heading},".bytes.is_prefix_of(text))
    and has_ending(text, ending)
}

spec fn has_ending(text: [u8], ending: [u8]) -> Bool {
  text.size >= ending.size and text[text.size - ending.size..] == ending
}

fn labeled(label: Str, numbers: [Int]) -> List<Text> {
  var row: List<Text> = ["  {label}"]
  for number in numbers { row.push("{number}") }
  row
}

// Writes the case of the group's first code, and names the others after it.
fn shared_case(group: [Contender]) -> Text {
  claim result
    == weakest_case(group[0])
      + group[1..].map(each => also_lines(each, group[0].profile.example)).join("")

  others = group[1..].map(each => also_lines(each, group[0].profile.example))
  weakest_case(group[0]) + others.join("")
}

// Names a code that shares a case, and gives its own input if the case's doesn't show its distance.
fn also_lines(contender: Contender, case_input: [Bool]) -> Text {
  claim shows_also(result, contender, case_input)

  profile = contender.profile
  named = "  also    {title(contender.name, profile.code)}\n"
  if shows_distance(profile.code, case_input, profile.closest.weight) { return named }
  "{named}    input {bits_text(profile.example)}\n"
}

// Tests that the text names the code, and that the input which a reader would try on it sends just
// its distance in 1s. That's the case's input, unless the code has to have its own.
spec fn shows_also(text: [u8], contender: Contender, case_input: [Bool]) -> Bool {
  profile = contender.profile
  named = "  also    {title(contender.name, profile.code)}\n"
  if is_at_distance(profile.code, case_input, profile.closest.weight) { return text == named }
  text == "{named}    input {bits_text(profile.example)}\n"
    and is_at_distance(profile.code, profile.example, profile.closest.weight)
}

fn runaway_case(reject: Reject) -> Text {
  message = reject.example.lead_in + reject.example.silent
  sent = reject.code.encode(message)
  differing = sent.count(bit => bit).with_noun("sent bit", "sent bits")
  var text = "{title(reject.name, reject.code)}: catastrophic, "
  text.add("since endless 1s in the input can change just {differing}\n")
  text.add("  input   {bits_text(message)}...\n")
  text.add("  sends   {bits_text(sent)}...\n")
  text
}

pub fn title(name: Str, code: Code) -> Text {
  notation = code.notation()
  if name == notation { notation } else { "{name} ({notation})" }
}
