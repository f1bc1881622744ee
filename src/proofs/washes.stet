// Lemmas about the definitions in washes.stet.
part of washes

proof fn only_median(side: Length, sides: [Length], sorted: [Length]) {
  require sides.size > 0, is_permutation(sorted, sides)
  require every j in 0..sorted.size {
    every i in 0..j { sorted[i] <= sorted[j] }
  }

  spec half = sides.size / 2
  claim is_median_side(side, sides) == (side == sorted[half])

  split_count(sorted, half, it => it < side)
  split_count(sorted, half, it => it > side)
}

proof fn split_count(sides: [Length], at: Int, f: fn(Length) -> Bool) {
  require 0 <= at < sides.size
  claim if every i in 0..=at { f(sides[i]) } { sides.count(f) > at }
  claim if every i in 0..=at { not f(sides[i]) } { sides.count(f) < sides.size - at }
  claim if every i in at..sides.size { f(sides[i]) } { sides.count(f) >= sides.size - at }
  claim if every i in at..sides.size { not f(sides[i]) } { sides.count(f) <= at }

  prove sides.count(f) == sides[..at].count(f) + sides[at..].count(f)
  prove sides.count(f) == sides[..at + 1].count(f) + sides[at + 1..].count(f)
}
