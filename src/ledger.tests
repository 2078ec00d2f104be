import xxh

fn key(number: Int) -> List<u8> { copy number.zero_pad(6).bytes }

fn shifts(listed: [Int], found: [Int], memory: key_list.Memory) -> List<Shift> {
  var ledger = Ledger.new(memory), all = List<Shift>()
  for number in listed { ledger.add_listed(key(number), xxh.xxh64(key(number))) }
  for number in found { ledger.add_found(key(number), xxh.xxh64(key(number))) }
  ledger.each_shift(shift => all.push(shift))
  expect ledger.has_shifts() == (all.size > 0)
  all
}

fn Shift.has(self, number: Int) -> Bool {
  key(number) >= (@from else []) and not (@until is some(end) and key(number) >= end)
}

test "every difference is in a shift, and every shift has one" (
  numbers: List<u8>,
  flips: List<u8>,
) {
  listed = Set.of(numbers.map(number => Int(number))).keys().sorted()
  var found = Set.of(listed)
  for number in flips {
    if not found.swap_remove(number) { found.add(number) }
  }

  differences = List.filled_by(256, n => n).filter(n => listed.has(n) != found.has(n))

  all = shifts(listed, found.keys(), each(0, 120, 10_000))
  expect differences.all(number => all.count(shift => shift.has(number)) == 1)
  for shift in all {
    expect differences.any(number => shift.has(number))
    expect listed[shift.lines_before..][..shift.listed] == listed.filter(n => shift.has(n))
    expect shift.found == found.count(number => shift.has(number))
  }
}

test "one change in a long listing is narrowed to under 1% of it" {
  listed = List.filled_by(10_000, number => number)
  expect shifts(listed, listed.filter(number => number != 5000), 20_000)
    == [Shift { from: key(4992), until: key(5056), lines_before: 4992, listed: 64, found: 63 }]
}
