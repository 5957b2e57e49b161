// Unicode's lists of characters, for trying names.
import unicode

pub fn letters_with(property: Str) -> List<Char> {
  var letters = List<Char>()
  for range in (unicode.property_ranges(property) else never).chunks(2) {
    for code in range[0]..=range[1] { letters.push(Char.of(code) else never) }
  }

  letters
}
