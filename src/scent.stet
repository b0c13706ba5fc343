// The marks that cats leave in the gardens.
import ./cast { Cat, Garden }
import ./clock { Minute }

// How many minutes a mark takes to fade away.
pub const full_strength = 240

// When each cat last marked each garden.
pub type Marks { pub readonly left_at: [[Minute?; 6]; 6] = [[none; 6]; 6] }

pub fn Marks.new() -> Marks { Marks {} }

pub fn Marks.leave(edit self, garden: Garden, cat: Cat, now: Minute) {
  @left_at[Int(garden)][Int(cat)] = now
}

// When the cat left its mark there, or none if there's nothing left to smell.
pub fn Marks.read(self, garden: Garden, cat: Cat, now: Minute) -> Minute? {
  claim every at: Minute {
    (result == at) == (@left_at[Int(garden)][Int(cat)] == at and now < at + 4 * 60)
  }

  left_at = try @left_at[Int(garden)][Int(cat)]
  if now - left_at < full_strength { left_at } else { none }
}

// A mark loses one point of strength a minute.
pub fn Marks.strength(self, garden: Garden, cat: Cat, now: Minute) -> Int {
  left_at = @read(garden, cat, now) else return 0
  full_strength - (now - left_at)
}

test "a mark fades in four hours, and is only where its cat left it" {
  var marks = Marks.new()
  marks.leave(:pond, :fig, 100)
  expect [100, 160, 339, 340].map(now => marks.strength(:pond, :fig, now)) == [240, 180, 1, 0]
  expect marks.read(:pond, :fig, 339) == 100 and marks.read(:pond, :fig, 340) is none
  expect marks.read(:mint, :fig, 100) is none and marks.read(:pond, :eric, 100) is none
}
