// How a race tells its runners apart.
import unicode

// Adds their seat to each of the names that read the same. `names` is in seat order.
pub fn told_apart(names: [Text]) -> List<Text> {
  claim result.size == names.size

  var shown = names.list()

  // A seat that's added can make a name read like a third, such as one typed as "Ann (seat 1)",
  // which then needs its own. There can't be more such rounds than runners.
  for _ in names {
    keys = shown.map(name => unicode.trim(name).lower_ascii())
    for seat, key in keys {
      if keys.count(other => other == key) > 1 {
        shown[seat] = "{unicode.trim(names[seat])} (seat {seat + 1})"
      }
    }
  }

  shown
}
