// Numbers things from zero, in the order that they're first seen.
pub fn numbers_for<T: Key + Copy + Owned>(things: [T], edit numbers: Map<T, Int>) -> List<Int> {
  proved require is_numbering(numbers)
  claim is_numbering(numbers)
  claim every thing, number in old numbers { numbers.get(thing) == number }
  claim result.size == things.size
    and every at in 0..things.size { numbers.get(things[at]) == result[at] }

  var found = List<Int>()
  for at, thing in things {
    invariant found.size == at and every done in 0..at { numbers.get(things[done]) == found[done] }

    next = numbers.size
    found.push(numbers.get_or_insert(thing, next))
  }

  found
}

pub spec fn is_numbering<T: Key + Copy + Owned>(numbers: Map<T, Int>) -> Bool {
  every thing, number in numbers {
    0 <= number < numbers.size and numbers.keys()[number] == thing
  }
}
