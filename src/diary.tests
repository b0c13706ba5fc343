import ./mind { Contact, Serving }

// The garden is neither cat's own, so a line can't name it by accident.
fn fright(contact: Contact) -> Encounter {
  Encounter { contact, at: 500, garden: :mint, rival: :duchess, rival_at: 490, backed_off: true }
}

fn words_of(event: Event) -> Text { event.words() }

test words_of {
  :standoff(:duchess, :fig, :mint)    => "Standoff by the catmint: Duchess sees off Fig."
  :turned_back(:fig, :duchess, :mint) => "Fig smells Duchess by the catmint, and turns back."
  :missed_outing(:fig, :evening)      => "Fig gets no time at the pond on the evening stroll."
  :went_hungry(:fig, :supper)         => "Fig never got in for supper."
  :shut_out(:fig)                     => "Fig has been shut out for an hour."
}

test "a changed round is put down to its real cause" {
  expect words_of(:shifted(:fig, :outing(:morning, 10, fright(:scent))))
    == "Fig moves the morning patrol to 10:00 after smelling Duchess."
  expect words_of(:shifted(:fig, :outing(:night, 2, fright(:meeting))))
    == "Fig moves the night prowl to 02:00 after meeting Duchess."
  expect words_of(:shifted(:fig, :mealtime(Serving { meal: :supper, hour: 15 })))
    == "Fig now expects supper at 15:00."
}

test "a demand says which way your cat wants to go" {
  expect words_of(:asked(each(:set_out(:night, 0), :try_again(fright(:scent)))))
    == "Clem wants out."
  expect words_of(:asked(each(:come_home(:night, 0), :take_refuge(fright(:scent)))))
    == "Clem wants in."
}
