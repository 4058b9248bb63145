// Where a script has got to in its list of results, which it may go round many times.

must only panic explicitly

pub type Rounds {
  // The next number's place in its round, from 0.
  pub readonly place: Int = 0,

  // How many numbers were given before the input first ended. It's none until then.
  pub readonly size: Int? = none,

  // Every number that has been given.
  pub readonly given: ProofOnly<List<i32>> = proof_only([]),
}
  // Every number is counted.
  claim match @size {
    none => @place == @given.size
    some(size) => 0 <= size <= @given.size and (size == 0 or @place == @given.size % size)
  }

pub fn Rounds.new() -> Rounds { Rounds {} }

// Counts a number that's being given. It's only kept for the claims.
pub fn Rounds.count(edit self, _number: i32) {
  @place += 1
  if @place == @size { @place = 0 }
  @given = proof_only(@given + [_number])
}

// Notes that the input has ended. The first time, that settles the size of a round.
pub fn Rounds.reach_end(edit self) {
  if @size is not none { return }
  @size = @place
  @place = 0
}

// A round that has used only some of the list's `size` numbers.
pub data UnfinishedRound { used: Int, size: Int }

// Returns the latest round, if the list has started again and is partway through it.
pub fn Rounds.unfinished(self) -> UnfinishedRound? {
  claim (result is not none)
    == (@size is some(size) and 0 < size < @given.size and @given.size % size != 0)

  // What's been given is some whole rounds, and then `used` numbers.
  claim if result is some(round) {
    round.size == @size
      and 0 < round.used < round.size
      and (@given.size - round.used) % round.size == 0
  }

  size = try @size
  if size == 0 or @place == 0 { return none }
  UnfinishedRound { used: @place, size }
}
