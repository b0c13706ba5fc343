// What the claims on a Street mean. Most of these compare the street before and after one of its
// methods. None of this is built into the game.
part of street

// Any cat that has gone in or out did so at an hour when its flap was unlocked.
spec fn passes_no_locked_flap(before: Street, after: Street) -> Bool {
  every cat: Cat {
    if (before.place(cat) is :indoors) != (after.place(cat) is :indoors) {
      not before.is_locked(cat, hour_of(after.now))
    }
  }
}

spec fn rounds_are_explained(before: Street, after: Street) -> Bool {
  every cat: Cat {
    mind.is_explained(before.round(cat), after.round(cat), before.minds[Int(cat)].today)
  }
}

spec fn are_together(street: Street, one: Cat, other: Cat, garden: Garden) -> Bool {
  one != other and street.place(one) == :garden(garden) and street.place(other) == :garden(garden)
}

// A standoff is dated this minute, and names two cats that are now in its garden.
spec fn is_true(street: Street, entry: Entry) -> Bool {
  if entry.event is :standoff(winner, loser, garden) {
    entry.at == street.now and are_together(street, winner, loser, garden)
  }
}

spec fn adds_only_true_entries(before: Street, after: Street) -> Bool {
  every entry in after.diary { before.diary.has(entry) or is_true(after, entry) }
}

spec fn adds_no_standoff(before: Street, after: Street) -> Bool {
  every entry in after.diary {
    before.diary.has(entry) or entry.event is not :standoff(_, _, _)
  }
}

// Whether the cat is where it would have to be, this minute, to have this experience.
spec fn is_witness(street: Street, cat: Cat, experience: Experience) -> Bool {
  match experience {
    :meal(_) => street.place(cat) is :indoors
    :encounter(it) => it.at == street.now and match it.contact {
      :meeting => are_together(street, cat, it.rival, it.garden)
      :scent => street.place(cat) == :garden(it.garden)
        and street.marks.read(it.garden, it.rival, street.now) == it.rival_at
    }
  }
}

spec fn remembers_only_what_happened(before: Street, after: Street) -> Bool {
  every cat: Cat {
    every experience in after.minds[Int(cat)].today {
      before.minds[Int(cat)].today.has(experience) or is_witness(after, cat, experience)
    }
  }
}
