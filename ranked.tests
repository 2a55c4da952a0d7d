import ./tree { Node }

type Level = Int where 0 <= it <= 2
data Name { path: List<Level>, is_public: Bool }
type Question = size | find(Name) | distance(Int, Level?) | label(Text) | width

test "cases go as they're declared, and then by their values" {
  questions: List<Question> = [
    :size,
    :find(Name { path: [], is_public: true }),
    :find(Name { path: [0], is_public: false }),
    :find(Name { path: [0], is_public: true }),
    :find(Name { path: [0, 2], is_public: false }),
    :find(Name { path: [1], is_public: false }),
    :distance(2, none),
    :distance(2, 0),
    :distance(10, none),
    :label("a"),
    :label("b"),
    :width,
  ]

  for i, a in questions {
    for j, b in questions { expect Ranked.precedes(a, b) == (i < j) }
  }
}

expect Ranked.precedes(Node(2), Node(10)) and not Ranked.precedes(Node(2), Node(2))

test "the order is total" (a: Question, b: Question, c: Question) {
  expect Int(Ranked.precedes(a, b)) + Int(Ranked.precedes(b, a)) + Int(a == b) == 1
  expect not (Ranked.precedes(a, b) and Ranked.precedes(b, c)) or Ranked.precedes(a, c)
}

type Scalar = letter(Char) | signed(i8, i16, i32, i128) | unsigned(u8, u16, u32, u64)

test "every type of character and number goes from low to high" {
  scalars: List<Scalar> = [
    :letter('a'),
    :letter('é'),
    :signed(-1, -1, -1, -1),
    :signed(-1, -1, -1, 1),
    :signed(-1, -1, 1, 1),
    :signed(-1, 1, 1, 1),
    :signed(1, 1, 1, 1),
    :unsigned(0, 0, 0, 0),
    :unsigned(0, 0, 0, 1),
    :unsigned(0, 0, 1, 1),
    :unsigned(0, 1, 1, 1),
    :unsigned(1, 1, 1, 1),
  ]

  for i, a in scalars {
    for j, b in scalars { expect Ranked.precedes(a, b) == (i < j) }
  }
}
