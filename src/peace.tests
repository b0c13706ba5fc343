fn outlook_after(standoffs: [Size]) -> Outlook {
  outlook(standoffs.map(count => Tally { standoffs: count }))
}

expect outlook_after([]) == :too_soon and outlook_after([9]) == :too_soon
expect outlook_after([6, 6, 5, 6]) == :stuck and outlook_after([9, 8]) == :stuck
expect outlook_after([9, 6]) == :settling and outlook_after([2, 3]) == :worsening
expect outlook_after([9, 4, 4, 4]) == :settling and outlook_after([9, 4, 4, 4, 4]) == :stuck
expect outlook_after([4, 0, 0]) == :calm(2) and outlook_after([4, 0, 0, 0]) == :peace
expect outlook_after([0, 0, 0, 1]) == :worsening
expect outlook([Tally {}, Tally {}, Tally { missed: 1 }]) == :worsening
expect outlook([Tally {}, Tally {}, Tally { shut_out: 1 }]) == :worsening

test "a day's tally has its standoffs, and its missed outings and meals" {
  entries = [
    Entry { at: 1439, event: :standoff(:eric, :fig, :mint) },
    Entry { at: 1440, event: :standoff(:eric, :fig, :mint) },
    Entry { at: 1500, event: :turned_back(:fig, :eric, :mint) },
    Entry { at: 1559, event: :missed_outing(:fig, :night) },
    Entry { at: 2879, event: :went_hungry(:fig, :supper) },
    Entry { at: 2880, event: :standoff(:eric, :fig, :mint) },
  ]
  expect tally(entries, 2) == Tally { standoffs: 1, missed: 2 }
}

test "a wait that reaches an hour at midnight is the new day's trouble" {
  entries = [Entry { at: 1440, event: :shut_out(:clem) }]
  expect tally(entries, 1) == Tally {} and tally(entries, 2) == Tally { shut_out: 1 }
}
