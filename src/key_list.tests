type Key = List<u8> where 1 <= it.size <= 40

fn KeyList.keys(self) -> List<List<u8>> { List.filled_by(@count(), index => copy @key(index)) }

type Step = push(Key) | drop_every_third | clear

test "a KeyList agrees with a plain list" (steps: List<Step>, probe: Key) {
  var list = KeyList.new(200), model = List<List<u8>>()
  for step in steps {
    match step {
      :push(key) => {
        fits = model.size < 5 and model.sum(held => held.size) + key.size <= 160
        expect list.has_room_for(key) == fits
        if fits {
          list.push(key)
          model.push(key)
        }
      }
      :drop_every_third => {
        list.retain((index, _) => index % 3 != 0)
        for index in reverse 0..model.size {
          if index % 3 == 0 { model.remove(index) }
        }
      }
      :clear => {
        list.clear()
        model.clear()
      }
    }

    expect list.keys() == model
  }

  list.sort()
  expect list.keys() == model.sorted()
  expect list.count_through(probe) == model.count(key => key <= probe)
}
