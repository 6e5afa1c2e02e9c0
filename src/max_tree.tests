type Index = Int where 0 <= it <= 70
type Number = Int where 0 <= it <= 5

test "it finds what a search of a list does" (writes: List<(Index, Number)>, bar: Number) {
  var tree = MaxTree.new(), numbers = List.filled(130, 0)
  for (index, number) in writes {
    tree.set(index, number)
    numbers[index] = number
  }

  for from in 0..numbers.size {
    offset = numbers[from..].find_where(number => number > bar)
    expect tree.first_above(bar, from) == offset.map(found => from + found)
  }
}
