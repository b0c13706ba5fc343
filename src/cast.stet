// The row of gardens, the six cats who live along it, and where each of them likes to go.
import ./clock { Hour }

// In order along the row. A garden also stands for the house that it belongs to.
pub table Garden | title: Str {
  heap           | "compost heap"
  birds          | "bird table"
  shed           | "sunny shed"
  pond           | "pond"
  mint           | "catmint"
  grass          | "long grass"
}

pub fn Garden.number(self) -> Int { Int(self) + 1 }

pub fn Garden.distance_to(self, other: Garden) -> Size { (Int(self) - Int(other)).abs() }

// Whether a walk between two gardens takes in this one. That includes both ends.
pub fn Garden.is_between(self, one_end: Garden, other_end: Garden) -> Bool {
  min(Int(one_end), Int(other_end)) <= Int(self) <= max(Int(one_end), Int(other_end))
}

// The garden next door, in the direction of `target`.
pub fn Garden.toward(self, target: Garden) -> Garden {
  Garden.all[Int(self) + (Int(target) - Int(self)).sign()]
}

// `dawdle` is how many minutes past the hour the cat sets out. It turns back from a bolder cat's
// mark that's less than `caution` minutes old.
pub table Cat | title: Str | home: Garden | dawdle: Size | nerve: Int | caution: Size {
  admiral     | "Admiral"  | :heap        | 0            | 60         | 10
  biscuit     | "Biscuit"  | :birds       | 9            | 30         | 15
  clem        | "Clem"     | :shed        | 6            | 20         | 45
  duchess     | "Duchess"  | :pond        | 4            | 50         | 20
  eric        | "Eric"     | :mint        | 1            | 40         | 10
  fig         | "Fig"      | :grass       | 7            | 10         | 30
}

// This is never the gap between two cats' nerve, so one of any two always gives way.
const home_advantage = 25

fn Cat.nerve_in(self, garden: Garden) -> Int {
  @nerve + if garden == @home { home_advantage } else { 0 }
}

pub fn Cat.gives_way_to(self, rival: Cat, garden: Garden) -> Bool {
  @nerve_in(garden) < rival.nerve_in(garden)
}

pub const your_cat = Cat.clem

pub fn Cat.initial(self) -> Text { @title[..1] }

// `earliest` and `latest` are the hours between which a household will serve it.
pub table Meal | earliest: Hour | latest: Hour {
  breakfast    | 5              | 10
  supper       | 15             | 19
}

// Every cat goes out three times a day.
pub table Outing | title: Str       | follows: Meal? {
  night          | "night prowl"    | none
  morning        | "morning patrol" | :breakfast
  evening        | "evening stroll" | :supper
}

// The garden that a cat visits on each outing. It changes when it goes, but never where.
pub fn Cat.haunt(self, outing: Outing) -> Garden { haunts(self)[Int(outing)] }

// Whether any cat goes through this garden, between its home and one of its haunts.
pub fn Garden.is_crossed(self) -> Bool {
  Cat.all.any(cat => haunts(cat).any(haunt => {
    self != cat.home and self != haunt and @is_between(cat.home, haunt)
  }))
}

// These are balanced against the mealtimes below, so that the cats settle most of their quarrels by
// themselves and need the player for the rest.
table haunts(cat: Cat) -> [Garden; 3] {
  :admiral => [:heap, :birds, :shed]
  :biscuit => [:heap, :birds, :shed]
  :clem    => [:birds, :pond, :mint]
  :duchess => [:grass, :shed, :pond]
  :eric    => [:pond, :shed, :mint]
  :fig     => [:grass, :mint, :pond]
}

// When a cat has always had its breakfast and its supper, until the player moves them.
pub table usual_mealtimes(cat: Cat) -> [Hour; 2] {
  :admiral => [8, 18]
  :biscuit => [8, 17]
  :clem    => [7, 18]
  :duchess => [7, 18]
  :eric    => [7, 17]
  :fig     => [8, 17]
}

expect Garden.birds.toward(:grass) == :shed and Garden.birds.toward(:heap) == :heap
expect Garden.all.filter(garden => garden.is_between(:pond, :birds)) == [:birds, :shed, :pond]

test "each cat has a house of its own, in the order of their initials" {
  expect Cat.all.map(cat => cat.home) == Garden.all
  expect Cat.all.map(cat => cat.initial()).join("") == "ABCDEF"
}

test "of two cats in a garden, exactly one gives way" {
  (one, other, garden) = (each(Cat.all), each(Cat.all), each(Garden.all))
  if one != other {
    expect one.gives_way_to(other, garden) != other.gives_way_to(one, garden)
  }
}

expect Cat.all.all(cat => 10 <= cat.caution <= 45)
expect Cat.clem.gives_way_to(:eric, :pond) and Cat.eric.gives_way_to(:clem, :shed)
