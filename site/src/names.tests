import ./report { Report }
import ./rules/city_helpers { families, press }
import ./rules/founding

test "the 30th family doesn't take the name of one that's still at home" {
  set_time_limit(5m)
  var city = founding.village()
  founders = families(city).map(name)
  press(edit city, :lamp, 36, 33)
  while not families(city).has(29) { city.pass_minute() }
  expect Report.of(city, none).time.starts_with("Day 31, 11:40")

  names = families(city).map(name)
  expect names.size == 5 and names[..4] == founders
  expect not founders.has(names[4])
}

// Any of the first families may still be at home, however late the others come.
test "no two families ever have the same name" (later: u32) {
  var holders = Map<Text, Family>()
  for k in 0..1000 {
    for family in [k, later + k] { expect holders.get_or_insert(name(family), family) == family }
  }
}
