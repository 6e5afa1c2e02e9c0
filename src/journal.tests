import system { FakeDisk }

with Fs, Disk, FileInfo, FileControl = FakeDisk.new()

fn offers(numbers: [Int]) -> List<Change> {
  numbers.map(offer => Change.offered(change.Numbered { offer }))
}

// A run that saves these batches of offer numbers.
fn save(batches: [List<Int>]) {
  var journal = read("saved", _ => {}).open()
  for batch in batches { journal.add(offers(batch)) }
}

fn saved_numbers() -> List<Int> {
  var numbers = List<Int>()
  _ = read("saved", made => if made is :offered(offered) { numbers.push(offered.offer) })
  numbers
}

test "each run's changes are read back in order" {
  expect saved_numbers() == []
  save([[1, 2], [3]])
  save([])
  save([[4]])
  expect saved_numbers() == [1, 2, 3, 4]
}

test "only one worker has the folder at a time" {
  first = read("saved", _ => {})
  expect saved_numbers() fails Problem.in_use
  _ = take first
  expect saved_numbers() == []
}

test "whatever an interrupted save left is dropped" (leftover: List<u8>) {
  save([[1]])
  Fs.files["saved/journal.jsonl"] += leftover
  expect saved_numbers() == [1]
  save([[2]])
  expect saved_numbers() == [1, 2]
}

test "a power cut at any point keeps a batch whole, and keeps those before it" {
  save([[1]])
  Disk.garbles_torn_writes = each(false, true)
  Disk.power_loss_after = each(0..25)
  var has_returned = true
  save([[2, 3]]) catch _ { has_returned = false }
  Disk.restart(each(0..10))
  numbers = saved_numbers()
  expect numbers == [1, 2, 3] or (numbers == [1] and not has_returned)
}

test "a change to any bit of either file is noticed" (position: u16, bit: u8, is_end: Bool) {
  save([[1, 2], [3]])
  name = if is_end { "saved/journal.end" } else { "saved/journal.jsonl" }
  var contents = copy Fs.files[name]
  contents[Int(position) % contents.size] ^= u8(1) << (bit % 8)
  Fs.files[name] = contents
  expect saved_numbers() fails Problem.damaged
}

test "a file that's gone, or has lost its last lines, is noticed and left as it is" {
  save([[1], [2]])
  name = each("saved/journal.end", "saved/journal.jsonl")
  if each(none, some(0), some(10), some(29)) is some(size) {
    Fs.files[name].truncate(size)
  } else {
    _ = Fs.files.swap_remove(name)
  }

  before = copy Fs.files
  expect saved_numbers() fails Problem.damaged
  expect Fs.files == before
}
