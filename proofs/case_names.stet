// What the last numbers stand for, and why a search for a free one ends.
part of case_names

spec fn has_numbers_to(last: Int, key: [u8], last_numbers: Map<Text, Size>) -> Bool {
  every number in 2..=last { is_taken(last_numbers, markup.numbered(key, number)) }
}

// Each number makes a different key, and there are only so many keys.
proof fn numbers_are_limited(last: Int, key: [u8], last_numbers: Map<Text, Size>) {
  require has_numbers_to(last, key, last_numbers) and last > 0
  claim last <= last_numbers.size + 1

  pigeonhole(
    range_list(2, last + 1),
    number => markup.numbered(key, number),
    last_numbers.keys().map(each => each.bytes),
  )
}
