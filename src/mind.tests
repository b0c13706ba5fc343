test "a cat expects a meal when it last had it, and its next outing follows" {
  var mind = Mind.new(:admiral)
  late = Serving { meal: :breakfast, hour: 9 }
  mind.notice(:meal(late))
  mind.notice(:meal(Serving { meal: :supper, hour: 17 }))
  expect mind.round == Round.first(:admiral)
  expect mind.sleep_on_it() == [:mealtime(late)]
  expect mind.round.mealtimes == [9, 17] and mind.round.start(:morning) == 10
}

test "a cat that nothing happens to keeps its round" {
  cat = each(Cat.all)
  var mind = Mind.new(cat)
  for _ in 0..30 { expect mind.sleep_on_it().is_empty() }
  expect mind.round == Round.first(cat)
}
