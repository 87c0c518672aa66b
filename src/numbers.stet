// Remembers which of a sender's numbered messages have arrived, so that a repeat can be ignored.

// A set of message numbers. It stays small as long as the gaps get filled, since an unbroken run
// from 0 is kept as a single number. Every answer to a peer has a copy, so copying has to be cheap.
pub type Numbers {
  pub readonly first_missing: Size = 0,
  // Copies share this, since it stays large for good if the sender dies with gaps unfilled.
  after_gap: Frozen<Set<Size>> = Frozen.of(Set()),
  room: Size = 0,  // The most that after_gap has held since it was last shrunk.
}

pub fn Numbers.new() -> Numbers {
  claim every number: Size { not result.has(number) }

  Numbers {}
}

pub fn Numbers.has(self, number: Size) -> Bool { number < @first_missing or @after_gap.has(number) }

// Returns false if the number was already there.
pub fn Numbers.add(edit self, number: Size) -> Bool {
  claim result == not (old self).has(number)
  claim every other: Size { @has(other) == (other == number or (old self).has(other)) }

  if @has(number) { return false }
  @after_gap.edit_value(after_gap => {
    after_gap.add(number)
    @room = max(@room, after_gap.size)
    while after_gap.has(@first_missing) {
      after_gap.swap_remove(@first_missing)
      @first_missing += 1
    }

    // Copying a set takes time for its spare room too.
    if after_gap.size < @room / 4 {
      after_gap.shrink_to_fit()
      @room = after_gap.size
    }
  })

  true
}

test "a number is new only the first time, in any order" {
  var numbers = Numbers.new()
  added = [2, 0, 2, 0, 1, 2].map(number => numbers.add(Size(number)))
  expect added == [true, true, false, false, true, false]
  expect numbers.has(2) and not numbers.has(3)
}

test "filling a gap frees the numbers after it" {
  var numbers = Numbers.new()
  for number in reverse 0..100 { _ = numbers.add(number) }
  expect numbers.first_missing == 100 and numbers.after_gap.is_empty()
}
