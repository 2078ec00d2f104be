import xxh
import ./key_list { KeyList }

fn survey_of(keys: [List<u8>], memory: key_list.Memory) -> Survey {
  var survey = Survey.new(memory)
  for key in keys { survey.add(key, held => xxh.xxh64(held)) }
  survey.finish()
  survey
}

test "planned windows about fill a batch, with short keys, long ones or tags" {
  (width, tag_size, batch_holds) = each((8, u8(0), 2000), (64, u8(0), 1000), (32, u8(40), 1000))
  keys = List.filled_by(20_000, index => copy (index * 7919 % 20_000).zero_pad(width).bytes)

  // A quarter of the keys fit, which puts the sampling error at about 6% of a batch.
  survey = survey_of(keys, 80_000 * 5500 / batch_holds)
  batch = KeyList.new(80_000, tag_size)
  expect survey.count == 20_000 and keys.max() == survey.last_key

  var from = List<u8>(), passes = 1
  while survey.window_from(from, batch).until is some(until) {
    planned = keys.count(key => from <= key < until)
    expect batch_holds * 3 / 4 <= planned <= batch_holds * 5 / 4
    from = until
    passes += 1
  }

  expect (survey.passes_from([], batch) - passes).abs() <= 2
}

test "a planned window is never empty, however poor the sample" (
  keys: List<List<u8>>,
  from: List<u8>,
) {
  survey = survey_of(keys, each(0, 100, 1000))
  expect survey.window_from(from, KeyList.new(100)).has(from)
  expect survey.passes_from(from, KeyList.new(100)) >= 1
}

test "a place has about as many entries before it as were asked for" {
  keys = List.filled_by(20_000, index => copy (index * 7919 % 20_000).zero_pad(8).bytes)
  survey = survey_of(keys, 200_000)
  for entries in [1, 5000, 19_000, 20_000] {
    place = survey.place_after(entries)
    expect (keys.count(key => key <= place) - entries).abs() <= 500
  }

  expect survey.place_after(0) == []
  for past_all in [survey.place_after(20_001), survey_of(keys, 0).place_after(1)] {
    expect keys.all(key => key < past_all)
  }
}
