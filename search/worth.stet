// What a match or a reading is worth, when both how good it is and what it costs count.
// passes.stet ranks by the first three fields too, and says why it has its own shape for them.
import ./budget { OutOfSteps }
import ./candidates { Candidate }
import ./ledger { Ledger }

// More is better, and the first field counts most. So cost only tells equally good readings apart.
pub data Worth {
  score: i128 = 0,
  matches: i128 = 0,
  negated_differences: i128 = 0,
  negated_cost: i128 = 0,
}

Worth is Ordered

// What a candidate is worth before its cost is counted.
pub fn Worth.of(ledger: Ledger, candidate: Candidate) -> Worth {
  Worth {
    score: ledger.score(candidate.records),
    matches: 1,
    negated_differences: -i128(candidate.difference).abs(),
  }
}

pub fn Worth.plus(self, other: Worth) -> Worth {
  Worth {
    score: @score + other.score,
    matches: @matches + other.matches,
    negated_differences: @negated_differences + other.negated_differences,
    negated_cost: @negated_cost + other.negated_cost,
  }
}

pub fn Worth.minus(self, other: Worth) -> Worth { @plus(other.map(part => -part)) }

pub fn Worth.times(self, factor: Int) -> Worth {
  if factor == 1 { return self }
  @map(part => part.checked_mul(factor) else fail OutOfSteps {}).checked()
}

// Any match is worth far less than this, and millions of these add up within an i128.
const max_part: i128 = i128(1) << 104

// Only a fraction with a huge denominator is too large. It ends the search, as if its steps had run
// out, so that nothing is ever rounded.
pub fn Worth.checked(self) -> Worth {
  if @parts().any(part => part < -max_part or part > max_part) { fail OutOfSteps {} }
  self
}

pub fn Worth.parts(self) -> [i128; 4] { [@score, @matches, @negated_differences, @negated_cost] }

pub fn Worth.map<E>(self, f: fn(i128) -> i128 fails E) -> Worth fails E {
  Worth {
    score: f(@score),
    matches: f(@matches),
    negated_differences: f(@negated_differences),
    negated_cost: f(@negated_cost),
  }
}
