// Looks for shifts in a made-up help desk's weekly count of complaints.

import changepoints { Counts, CurvePoint, Options }

const complaints: List<Int> = [
  11, 14, 9, 12, 15, 10, 13, 12, 8, 13, 22, 27, 19, 25, 24, 28, 21, 23,
  9, 6, 8, 5, 9, 7, 6, 4, 5, 2, 4, 3, 5, 2,
]

// A fix shipped in this week, so a new piece has to start there.
const week_of_fix = 18

const chart_width = 36

fn main() {
  series = Counts(complaints)
  options = Options { required: [week_of_fix] }
  posterior = changepoints.sample(series, min_length: 3, options)

  for count in posterior.piece_counts() {
    Console.print("{count.pieces} pieces: {percent(count.chance)}")
  }

  Console.print("\nweek  change  rate  (o is the count, | the mean rate and - its 95% band)")
  chances = posterior.change_chances()
  for week, point in posterior.curve() {
    label = "{week}".pad_start(4)
    rate = point.mean.to_fixed(1).pad_start(4)
    Console.print("{label}  {percent(chances[week])}  {rate}  {chart_row(complaints[week], point)}")
  }

  Console.print("\nSome of the sampled boundaries:")
  for drawn in posterior.samples[..3] { Console.print("  {drawn.boundaries()}") }

  second = changepoints.sample(series, min_length: 3, Options {
    ..options,
    seed: 1,
    start: :fewest_pieces,
  })

  Console.print(
    "\nA second run differs by at most {percent(posterior.disagreement(second)).trim()}."
  )
}

fn percent(chance: F64) -> Text { "{(chance * 100.0).to_fixed(1)}%".pad_start(6) }

fn chart_row(count: Int, point: CurvePoint) -> Text {
  var row = ""
  for column in 0..chart_width {
    x = F64(column)
    if column == count {
      row.add("o")
    } else if x == point.mean.round() {
      row.add("|")
    } else {
      row.add(if point.low.round() <= x <= point.high.round() { "-" } else { " " })
    }
  }

  row.trim_end()
}
