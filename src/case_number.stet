// Testers write steps and log bugs against these. They may come from a file, at any size.
import big

pub type CaseNumber = big.Nat

pub spec fn are_rising(numbers: [CaseNumber]) -> Bool {
  every later in 0..numbers.size {
    every at in 0..later { numbers[at].value() < numbers[later].value() }
  }
}

pub fn numbers_after(last: CaseNumber, count: Size) -> List<CaseNumber> {
  claim result.size == count
  claim every at, number in result { number.value() == last.value() + 1 + at }

  List.filled_by(count, at => last.add(CaseNumber.from_u64(u64(at + 1))))
}
