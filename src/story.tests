import ./afternoon
import ./remembered { Steps }

test "the day runs backward, and each mark is on the stripe of its moment" (
  steps: Steps,
  seed: u8,
) {
  set_time_limit(120s)
  day = kitchen.cook(afternoon.parse(remembered.text(steps)), seed)
  all = captions(day)
  expect all.map(one => Int(one.stripe)) == [8, 7, 6, 5, 4, 3, 2, 1, 0]
  expect all.map(one => -one.time).is_sorted()
  expect all[8]
    == Caption { stripe: 0, time: 13 * clock.hour, words: "first", mark: describe(:level) }

  for at, step in steps {
    own = all.filter(one => one.words == "moment {at}")
    expect own.size == step.trouble.stripes
    for one in own {
      mark = marks.find(day.cake, one.stripe)
      expect match step.trouble {
        :hurry => mark is :marbled(_, _)
        :linger => mark is :pitted(_)
        :bump => mark is :slanted(_)
        :wait | :glance => mark is :level | :levels_the_last
      }
    }
  }

  for one in all.filter(one => not one.words.starts_with("moment")) {
    expect marks.find(day.cake, one.stripe) is :level | :levels_the_last
  }
}
