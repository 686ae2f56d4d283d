// Lemmas about multiples, and about the moves that repeat a panel.
part of repeat

proof fn quotient_is(n: Int, step: Int, quotient: Int) {
  require quotient * step <= n < quotient * step + step
  claim step > 0 and n.floor_div(step) == quotient
}

proof fn multiples_keep_order(a: Int, b: Int, step: Int) {
  require step > 0
  claim (a <= b) == (a * step <= b * step)
}

// `is_repeat` leaves out no column or row.
pub proof fn copies_are_repeats(repeat: Repeat, column: Int, row: Int) {
  claim is_repeat(repeat, copy_at(repeat, column, row))

  quotient_is(row * repeat.height, repeat.height, row)
}
