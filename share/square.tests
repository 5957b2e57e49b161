// The square with a label such as "C4".
pub fn square(label: Str) -> Square {
  Square(Int(label[0] - 'A'), (label[1..].to_int() else panic("no row")) - 1)
}

expect Square(2, 3).label() == "C4" and Square(10, 10).label() == "K11"
expect square("B5").distance(square("D2")) == 5

expect Direction.all.filter_map(it => square("C4").toward(it)).map(it => it.label())
  == ["C3", "D4", "C5", "B4"]

expect square("A1").toward(:left) is none
