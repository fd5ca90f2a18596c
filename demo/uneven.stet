// The example of exposure and missing positions in README.md.

import changepoints { Counts, Measurements }

fn main() {
  // A shop's sales and its hours. It closes on Sundays, and the till was broken on day 9.
  sales = [41, 38, 43, 40, 37, 16, 0, 42, 39, -1, 62, 59, 24, 0, 61, 58, 63]
  week = [8.0, 8.0, 8.0, 8.0, 8.0, 3.0, 0.0]
  hours = List.filled_by(sales.size, day => week[day % 7])
  shop = changepoints.sample(Counts(sales, missing: [9], exposure: hours), min_length: 3)
  for day, point in shop.curve() {
    Console.print("day {day}: {point.mean.to_fixed(1)} sales an hour")
  }

  // A sensor that was down from 4 to 6.
  down = F64.nan()
  readings = [9.8, 10.1, 10.3, 9.9, down, down, down, 20.2, 19.7, 20.1, 19.9]
  sensor = changepoints.sample(Measurements(readings, missing: [4, 5, 6]), min_length: 3)
  Console.print("a change from 4 to 7: {sensor.change_chance_between(4, 8).to_fixed(2)}")
}
