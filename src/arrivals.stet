// Which of one sender's references have arrived, so that a repeated one isn't taken for new. They
// are numbered from 0, and only those that come out of order take any memory.

pub type Arrivals { first_missing: Int = 0, early: Set<Int> = Set() }

pub fn Arrivals.new() -> Arrivals { Arrivals {} }

pub fn Arrivals.has(self, number: Int) -> Bool { number < @first_missing or @early.has(number) }

// Returns whether this is its first arrival.
pub fn Arrivals.add(edit self, number: Int) -> Bool {
  claim result == not (old self).has(number)
  claim every other: Int { @has(other) == (other == number or (old self).has(other)) }

  if @has(number) { return false }
  @early.add(number)
  while @early.swap_remove(@first_missing) { @first_missing += 1 }
  true
}

test "each number is new once, and a gap is forgotten when it's filled" {
  var arrivals = Arrivals.new()
  expect [1, 1, 2, 0, 0, 2].map(number => arrivals.add(number))
    == [true, false, true, true, false, false]
  expect arrivals.early.is_empty()
}
