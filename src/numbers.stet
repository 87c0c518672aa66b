// Remembers which of a sender's numbered messages have arrived, so that a repeat can be ignored.

const page_size = 4096

// A set of message numbers. It stays small as long as the gaps get filled, since an unbroken run
// from 0 is kept as a single number. Every answer to a peer has a copy, so copying has to be cheap,
// and so does adding to a set that has been copied.
pub type Numbers {
  pub readonly first_missing: Size = 0,
  // A flag for each number after the first gap, in pages. Copies share these, and adding a number
  // only copies its own page and the list of pages.
  pages: Frozen<Map<Int, Frozen<List<Bool>>>> = Frozen.of(Map()),
}

pub fn Numbers.new() -> Numbers {
  claim every number: Size { not result.has(number) }

  Numbers {}
}

pub fn Numbers.has(self, number: Size) -> Bool { number < @first_missing or @is_flagged(number) }

fn Numbers.is_flagged(self, number: Size) -> Bool {
  @pages.get(number / page_size) is some(flags) and flags.get(number % page_size) == true
}

// Returns false if the number was already there.
pub fn Numbers.add(edit self, number: Size) -> Bool {
  claim result == not (old self).has(number)
  claim every other: Size { @has(other) == (other == number or (old self).has(other)) }

  if @has(number) { return false }
  if number > @first_missing {
    @flag(number)
    return true
  }

  @pass_first_missing()
  while @is_flagged(@first_missing) { @pass_first_missing() }
  true
}

fn Numbers.flag(edit self, number: Size) {
  @pages.edit_value(pages => {
    pages.get_or_insert_by(number / page_size, () => Frozen.of([])).edit_value(flags => {
      flags.grow_to(number % page_size + 1, false)
      flags[number % page_size] = true
    })
  })
}

// Frees a page once the unbroken run covers it.
fn Numbers.pass_first_missing(edit self) {
  page = @first_missing / page_size
  @first_missing += 1
  if @first_missing % page_size == 0 {
    @pages.edit_value(pages => { _ = pages.swap_remove(page) })
  }
}

test "a number is new only the first time, in any order" {
  var numbers = Numbers.new()
  added = [2, 0, 2, 0, 1, 2].map(number => numbers.add(Size(number)))
  expect added == [true, true, false, false, true, false]
  expect numbers.has(2) and not numbers.has(3)
}

test "filling a gap frees the numbers after it" {
  var numbers = Numbers.new()
  for number in reverse 0..2 * page_size { _ = numbers.add(number) }
  expect numbers.first_missing == 2 * page_size and numbers.pages.is_empty()
}
