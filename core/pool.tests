test "a removed element isn't mistaken for the one that takes its index" {
  var pool = Pool<Text>.new()
  gull = pool.add("gull")
  stamp = pool.stamp(gull)
  pool.remove(gull)
  expect not pool.has_stamped(gull, stamp)

  tern = pool.add("tern")
  expect tern == gull and pool.at(tern) == "tern"
  expect not pool.has_stamped(gull, stamp)
}

type Step = add(u8) | remove(u8)

test "a pool agrees with a Map, and never repeats a stamp" (steps: List<Step>) {
  var pool = Pool<u8>.new(), model = Map<Int, u8>(), stamps = Set<Int>()
  for step in steps {
    match step {
      :add(value) => {
        index = pool.add(value)
        expect not model.has(index) and not stamps.has(pool.stamp(index))
        model[index] = value
        stamps.add(pool.stamp(index))
      }
      :remove(pick) => if model.size > 0 {
        index = model.keys()[Int(pick) % model.size]
        pool.remove(index)
        _ = model.swap_remove(index)
      }
    }

    expect pool.count() == model.size and pool.indexes() == model.keys().sorted()
    expect model.all((index, value) => pool.at(index) == value)
  }
}
