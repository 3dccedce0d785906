test "a range passes if all of it meets the limit, and fails if none of it does" {
  (comparison, bound) = (each(Comparison.all), each(-2..=2))
  limit = Limit(comparison, Number { text: "{bound}", last_place: 0 })
  for low in -3..=3 {
    for high in low..=3 {
      var meeting = 0, breaking = 0
      for value in low..=high {
        is_met = if comparison.symbol == "<=" { value <= bound } else { value >= bound }
        if is_met { meeting += 1 } else { breaking += 1 }
      }

      word = limit.verdict(Fraction.whole(low), Fraction.whole(high)).word
      expect word
        == if breaking == 0 { "passes" } else if meeting == 0 { "fails" } else { "undecided" }
    }
  }
}
