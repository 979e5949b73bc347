// The village, when its kitchen and its stable are filled in or walled off.
import ./city { City, Lack }
import ./city_helpers { missing, pass_minutes, press }
import ./day
import ./founding

fn pass_fed_minutes(edit city: City, minutes: Int) {
  for _ in 0..minutes {
    expect missing(city).all(it => it.is_empty())
    city.pass_minute()
  }
}

fn expect_all_to_leave_at_dawn(edit city: City) {
  pass_minutes(edit city, 1439)
  expect (day.number(city.minute), day.clock(city.minute), city.family_count()) == (3, "05:59", 4)
  city.pass_minute()
  expect city.family_count() == 0

  // It wasn't for their air, and their homes keep their hours.
  expect city.chambers[..4].all(home => home.tenancy.good_minutes > 2 * 1440)
}

test "with the kitchen or the stable filled in, every family leaves after a day and a night" {
  var city = founding.village()
  (column, food) = each((58, Lack.bread), (43, Lack.milk))
  press(edit city, :fill, column, 27)
  expect missing(city) == [[food], [food], [food], [food]]
  expect_all_to_leave_at_dawn(edit city)
}

test "a new kitchen in the last hour keeps every family" {
  var city = founding.village()
  press(edit city, :fill, 58, 27)
  pass_minutes(edit city, 23 * 60)
  press(edit city, :kitchen, 61, 28)
  pass_fed_minutes(edit city, 3 * 1440)
  expect city.chambers.filter_map(it => it.tenancy.family).sorted() == [0, 1, 2, 3]
}

test "a kitchen feeds by its flue and the open air, until that's filled too" {
  var city = founding.village()
  press(edit city, :fill, 56, 28)
  var with_flue = copy city
  pass_fed_minutes(edit with_flue, 2 * 1440)
  expect with_flue.family_count() == 4

  press(edit city, :fill, 62, 20)
  expect_all_to_leave_at_dawn(edit city)
}

test "a village with no way in is still fed, and its families stay until their air fails" {
  var city = founding.village()
  press(edit city, :look, 8, 24)
  for (column, row) in [(22, 16), (52, 12), (66, 12)] { press(edit city, :fill, column, row) }
  expect city.chambers.all(it => not city.survey.has_way_to(it.site.middle()))
  pass_fed_minutes(edit city, 818)
  expect city.family_count() == 4
  city.pass_minute()
  expect city.family_count() == 3
}
