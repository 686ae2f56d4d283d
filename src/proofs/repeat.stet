// Lemmas about multiples, and about the moves that repeat a panel.
part of repeat

proof fn multiples_keep_order(a: Int, b: Int, step: Int) {
  require step > 0
  claim (a <= b) == (a * step <= b * step)
}

// `is_repeat` leaves out no column or row.
pub proof fn copies_are_repeats(repeat: Repeat, column: Int, row: Int) {
  claim is_repeat(repeat, copy_at(repeat, column, row))
}

pub proof fn repeats_combine(repeat: Repeat, a: Spot, b: Spot) {
  require is_repeat(repeat, a), is_repeat(repeat, b)
  claim is_repeat(repeat, plus(a, b)) and is_repeat(repeat, minus(a, b))

  (column, row) = copy_under(repeat, a)
  (other_column, other_row) = copy_under(repeat, b)
  prove minus(a, b) == copy_at(repeat, column - other_column, row - other_row)
  copies_are_repeats(repeat, column + other_column, row + other_row)
}

// The panel's copies don't overlap.
pub proof fn only_small_repeat_is_zero(repeat: Repeat, move: Spot) {
  claim if -repeat.width < move.x < repeat.width and -repeat.height < move.y < repeat.height {
    is_repeat(repeat, move) == (move.x == 0 and move.y == 0)
  }
}

pub proof fn folds_by_a_repeat(repeat: Repeat, at: Spot) {
  claim is_repeat(repeat, minus(at, folded(repeat, at)))

  (column, row) = copy_under(repeat, at)
  copies_are_repeats(repeat, column, row)
}

pub proof fn folds_to(repeat: Repeat, at: Spot, home: Spot) {
  require 0 <= home.x < repeat.width, 0 <= home.y < repeat.height
  require is_repeat(repeat, minus(at, home))
  claim folded(repeat, at) == home

  repeats_combine(repeat, minus(at, home), minus(at, folded(repeat, at)))
  only_small_repeat_is_zero(repeat, minus(minus(at, home), minus(at, folded(repeat, at))))
}

pub proof fn repeats_fold_alike(repeat: Repeat, a: Spot, b: Spot) {
  claim (folded(repeat, a) == folded(repeat, b)) == is_repeat(repeat, minus(a, b))

  home = folded(repeat, b)
  folds_by_a_repeat(repeat, a)
  if is_repeat(repeat, minus(a, b)) {
    // a is a repeat of b, and b is one of `home`, so a folds there too.
    repeats_combine(repeat, minus(a, b), minus(b, home))
    folds_to(repeat, a, home)
  } else if folded(repeat, a) == home {
    // This can't be. Both would be repeats of `home`, and so of each other.
    repeats_combine(repeat, minus(a, home), minus(b, home))
  }
}
