import ./samples { hour, small_brigade }
import ./tables { Celsius, Span }

fn shift(start: Int, end: Int, celsius: Celsius) -> Shift {
  Shift { start: hour(start), end: hour(end), celsius }
}

// When the rest after these shifts is over, or none if none of them was hot.
pub fn rested_at(joined: [Shift], heat: Heat) -> Moment? {
  var strain = Strain.new()
  for each_shift in joined { strain.add(each_shift, heat) }
  strain.rested
}

// From 27 degrees the rest is 12 hours, and from 32.5 it's 24. A repeat within 72 hours adds 6.
fn rest_ends(joined: [Shift]) -> Moment? { rested_at(joined, small_brigade().heat) }

test "the rest comes from the hottest row that a shift reaches" {
  expect rest_ends([]) is none
  expect rest_ends([shift(0, 2, 26.99)]) is none
  expect rest_ends([shift(0, 2, each(27, 32.49))]) == hour(14)
  expect rest_ends([shift(0, 2, each(32.5, 60))]) == hour(26)
}

test "a row can ask for a length too, and the rows can be in any order" {
  long = HeatRow { from_celsius: 27, from_length: Span { length: 3h }, rest: Span { length: 48h } }
  var heat = small_brigade().heat
  heat.rows.insert(each(0, 2), long)
  expect rested_at([shift(0, 2, 33)], heat) == hour(26)
  expect rested_at([shift(0, 3, 33)], heat) == hour(51)
}

test "each recent hot shift lengthens the next rest" {
  expect rest_ends([shift(0, 2, 28), shift(20, 22, 28)]) == hour(22 + 12 + 6)
  expect rest_ends([shift(0, 2, 28), shift(20, 22, 28), shift(74, 76, 28)]) == hour(76 + 12 + 12)
  expect rest_ends([shift(0, 2, 28), shift(20, 22, 28), shift(75, 76, 28)]) == hour(76 + 12 + 6)
  expect rest_ends([shift(0, 2, 20), shift(20, 22, 28)]) == hour(22 + 12)
}

test "rest that's cut short is still owed" {
  expect rest_ends([shift(0, 2, 33), shift(6, 8, 28)]) == hour(8 + 20 + 12 + 6)
  expect rest_ends([shift(0, 2, 33), shift(6, 8, 20)]) == hour(8 + 20)
  expect rest_ends([shift(0, 2, 33), shift(26, 28, 20)]) == hour(26)
}

test "a strain can say what one more shift would earn, without taking it on" {
  heat = small_brigade().heat
  var strain = Strain.new()
  for each_shift in [shift(0, 2, 30), shift(20, 22, 20), shift(30, 32, 30)] {
    strain.add(each_shift, heat)
  }

  expect strain.repeats_at(hour(74), heat) == 2 and strain.repeats_at(hour(75), heat) == 1
  expect strain.rested_after(shift(74, 76, 30), heat) == hour(100)
  expect strain.rested_after(shift(74, 76, 20), heat) == hour(50)
}
