// Writes the standings as text: a table for each rate, and then each code's weakest case.
import unicode { Align }
import ./code { Code, bits_text }
import ./ranking { Contender, Reject, Standings }

pub fn text(all_standings: [Standings]) -> Text {
  var sections = List<Text>()
  for standings in all_standings {
    sections.push(summary(standings))
    sections.append(standings.ranked.map(each => weakest_case(each)))
    sections.append(standings.rejected.map(each => runaway_case(each)))
  }

  sections.join("\n")
}

const headings: List<Text> = [
  "rank", "code", "states", "distance", "paths/bit", "errors/bit", "gain",
]

const alignments: List<Align> = [:right, :left, :right, :right, :right, :right, :right]

fn summary(standings: Standings) -> Text {
  var rows: List<List<Text>> = [headings]
  for place in 0..standings.ranked.size { rows.push(ranked_row(standings, place)) }
  for each in standings.rejected {
    rows.push([
      "-",
      each.name,
      "{each.code.states()}",
      "-",
      "-",
      "-",
      "-",
      "rejected: catastrophic",
    ])
  }

  advice = if standings.ranked.first() is some(best) {
    "use {best.name}"
  } else {
    "no code can be recommended"
  }

  "Rate {standings.rate}: {advice}\n\n{unicode.format_table(rows, alignments)}"
}

fn ranked_row(standings: Standings, place: Int) -> List<Text> {
  contender = standings.ranked[place]
  score = contender.score()

  // The coding gain that soft decisions approach as the noise falls.
  gain = F64(score.closest.weight) * F64(standings.rate.message) / F64(standings.rate.sent)
  var row: List<Text> = [
    "{place + 1}",
    contender.name,
    "{score.states}",
    "{score.closest.weight}",
    per_bit(score.closest.paths, score.period),
    per_bit(score.closest.wrong_bits, score.period),
    "{(10.0 * gain.log10()).to_fixed(1)} dB",
  ]

  if place == 0 {
    row.push("recommended")
  } else if standings.is_best_for_its_size(place) {
    row.push("best for its size")
  }

  row
}

fn per_bit(count: Int, period: Int) -> Text { (F64(count) / F64(period)).to_fixed(2) }

fn weakest_case(contender: Contender) -> Text {
  profile = contender.profile
  spectrum = profile.spectrum()
  counts: List<List<Text>> = [
    labeled("weight", spectrum.map(count => count.weight)),
    labeled("paths", spectrum.map(count => count.paths)),
    labeled("errors", spectrum.map(count => count.wrong_bits)),
  ]

  period = profile.code.period()
  span = if period == 1 { "" } else { ", counts per {period} message bits" }
  var text = "{title(contender.name, profile.code)}: distance {profile.closest.weight}{span}\n"
  text.add(unicode.format_table(counts, [Align.left] + List.filled(spectrum.size, Align.right)))
  text.add("  input   {bits_text(profile.example)}\n")
  text.add("  sends   {bits_text(profile.code.encode(profile.example))}\n")
  text
}

fn labeled(label: Str, numbers: [Int]) -> List<Text> {
  var row: List<Text> = ["  {label}"]
  for number in numbers { row.push("{number}") }
  row
}

fn runaway_case(reject: Reject) -> Text {
  message = reject.example.lead_in + reject.example.silent
  sent = reject.code.encode(message)
  differing = sent.count(bit => bit).with_noun("sent bit", "sent bits")
  var text = "{title(reject.name, reject.code)}: catastrophic, "
  text.add("since endless 1s in the input can change just {differing}\n")
  text.add("  input   {bits_text(message)}...\n")
  text.add("  sends   {bits_text(sent)}...\n")
  text
}

fn title(name: Str, code: Code) -> Text {
  notation = code.notation()
  if name == notation { notation } else { "{name} ({notation})" }
}
