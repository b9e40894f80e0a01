// Why sorting the symbols by their moments leaves each stack as it was drawn.
part of timeline

spec fn is_stacked_downward(placed: [Placed]) -> Bool {
  every j in 0..placed.size {
    every i in 0..j {
      placed[i].at != placed[j].at or placed[i].depth < placed[j].depth
    }
  }
}

proof fn same_stack(one: [Placed], other: [Placed], at: Int) {
  require is_permutation(one, other) and is_stacked_downward(one) and is_stacked_downward(other)
  claim placed_at(one, at) == placed_at(other, at)

  permutation_filter(one, other, item => item.at == at)
  permutation_sorted(
    one.filter(item => item.at == at),
    other.filter(item => item.at == at),
    (upper, lower) => upper.depth < lower.depth,
  )
}
