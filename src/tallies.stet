// The three things that a vote counts, as plain numbers.
import ./voting { exact, held_by_all }

// A word has 64 bits, and three of them are guards.
pub const word_number_bits = 61

// No larger number could fit in the word, even if the other two tallies took no room.
pub type Amount = Int where 0 <= it < 1 << word_number_bits

// What a bloc holds, what a coalition adds up to, or what a rule asks for.
pub data Tallies { seats: Amount, regions: Amount, committees: Amount }

pub fn Tallies.new(seats: Amount, regions: Amount, committees: Amount) -> Tallies {
  Tallies { seats, regions, committees }
}

// The position of one of the three: seats, regions or committees.
pub type Tally = Int where 0 <= it < 3

// Bit i is set for tally i.
pub type TallySet = Int where 0 <= it < 8

pub inline fn Tallies.at(self, tally: Tally) -> Amount {
  if tally == 0 { @seats } else if tally == 1 { @regions } else { @committees }
}

// Returns none if a sum is too large to be an Amount.
pub fn Tallies.plus(self, other: Tallies) -> Tallies? {
  Tallies {
    seats: try Amount.of(@seats + other.seats),
    regions: try Amount.of(@regions + other.regions),
    committees: try Amount.of(@committees + other.committees),
  }
}

// Returns true if none of the three is less than the other's.
pub fn Tallies.covers(self, other: Tallies) -> Bool {
  @seats >= other.seats and @regions >= other.regions and @committees >= other.committees
}

// Returns none if a sum is too large to be an Amount.
pub fn total(weights: [Tallies]) -> Tallies? {
  spec all = held_by_all(weights)
  claim if result is some(found) {
    exact(found) == all
  } else {
    max(all.seats, max(all.regions, all.committees)) >= 1 << word_number_bits
  }

  var sum = Tallies(0, 0, 0)
  for done, weight in weights {
    invariant exact(sum) == held_by_all(weights[..done])

    prove all.reaches(held_by_all(weights[..done + 1]))
    sum = try sum.plus(weight)
  }

  sum
}
