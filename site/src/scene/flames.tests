import ../rules/city_helpers { town_on }
import ../rules/founding
import ../rules/works

test "Lamp lights an open cell just where no flame is drawn on it or beside it" {
  // The village has an empty home, and the town has raiders.
  for city in [founding.village(), town_on(4, "18:00")] {
    burning = all(city, 0.0)
    for cell in 0..grid.cell_count {
      is_by_flame = burning.any(it => (it.at - center(cell)).length() < 1.1)
      work = works.plan(city, :lamp, cell)
      expect (work is :remove_lamp(_) | :refuse(:rooms_flame)) == is_by_flame
      expect work is :light_lamp(_) or is_by_flame or work == :refuse(:lamp_needs_room)
    }
  }
}
