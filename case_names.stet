// Gives each test case in the XML a name and classname that no other has, since a reader that
// merged two of them could lose a failure. They're compared once they've been escaped.
part proofs/case_names

import ./markup { Attribute }

pub data CaseName { name: Attribute, classname: Attribute }
  where name.name is :name and classname.name is :classname

pub type CaseNames {
  // The last number that each name was given with, so that a search never starts over. It's 1 for a
  // name that has only been given as it is, and 0 for one that has only been reserved.
  last_numbers: Map<Text, Size> = Map(),
  pub readonly given: ProofOnly<List<CaseName>> = proof_only([]),
}
  // No name is given twice.
  claim @given.all_distinct(each => (each.name.escaped, each.classname.escaped))
  claim every each in @given { is_given(@last_numbers, each.spelled()) }
  claim every key, last in @last_numbers { has_numbers_to(last, key, @last_numbers) }

pub fn CaseNames.new() -> CaseNames {
  claim result.given.is_empty()

  CaseNames {}
}

// Keeps a test case's own name from being made by adding a number to another's.
pub fn CaseNames.reserve(edit self, own: CaseName) {
  claim @given == old @given

  _ = @last_numbers.get_or_insert(own.key(), 0)
}

// The first to ask for a name gets it as it is. Each later one gets it with the smallest number
// from 2 up that makes a name that hasn't been given or reserved.
pub fn CaseNames.give(edit self, take own: CaseName) -> CaseName {
  claim @given == old @given + [result] and result.classname == own.classname

  key = own.key()
  last = @last_numbers.get(key) else 0
  number = if last == 0 { 1 } else { @first_free_number(key, last) }
  @last_numbers[key] = number
  var unique = own
  if number > 1 {
    unique.name = unique.name.with_number(number)
    @last_numbers[unique.key()] = 1
  }

  @given = proof_only(@given + [unique])
  unique
}

fn CaseNames.first_free_number(self, key: Str, last: Size) -> Size {
  proved require has_numbers_to(last, key, @last_numbers) and last > 0
  claim result > last and has_numbers_to(result - 1, key, @last_numbers)
  claim not is_taken(@last_numbers, markup.numbered(key, result))

  proof numbers_are_limited(last, key, @last_numbers)
  var number = last + 1
  while @last_numbers.has("{key} ({number})") {
    invariant number > last and has_numbers_to(number - 1, key, @last_numbers)
    invariant number <= @last_numbers.size + 2
    decreases @last_numbers.size + 2 - number

    proof numbers_are_limited(number, key, @last_numbers)
    number += 1
  }

  number
}

// Neither value can hold a quote, so different pairs have different keys.
fn CaseName.key(self) -> Text {
  claim result == @spelled()

  "{@classname.escaped}\"{@name.escaped}"
}

spec fn CaseName.spelled(self) -> [u8] { @classname.escaped.bytes + "\"" + @name.escaped }

spec fn is_given(last_numbers: Map<Text, Size>, key: [u8]) -> Bool {
  any each, last in last_numbers { each == key and last > 0 }
}

// It has been given or reserved.
spec fn is_taken(last_numbers: Map<Text, Size>, key: [u8]) -> Bool {
  any each, _ in last_numbers { each == key }
}
