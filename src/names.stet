// How a name is shown, and how a race tells its runners apart.
import unicode

// A saved name, as screens show it. They put it in a sentence, where a direction control could have
// the times after it drawn backward, and some other invisible characters can pass for a space.
pub fn readable(saved: Str) -> Text {
  var name = ""
  for letter in saved.chars {
    if is_odd_space(letter) {
      name.push(' ')
    } else if not is_invisible(letter) or shapes_others(letter) {
      name.push_char(letter)
    }
  }

  if key_of(name).is_empty() { "Nameless" } else { name }
}

// A browser might draw these as a gap, as a box or not at all. The last two are blank symbols.
fn is_odd_space(letter: Char) -> Bool {
  letter is '\t'..='\r' | '\u{85}' | '\u{2028}' | '\u{2029}' | '\u{2800}' | '\u{1d159}'
}

// Unicode leaves the controls, and its marks for notes and objects, off its own list.
fn is_invisible(letter: Char) -> Bool {
  unicode.is_default_ignorable(letter)
    or unicode.category(letter) is :control
    or letter is '\u{fff9}'..='\u{fffc}'
}

// Scripts such as Persian and Mongolian, and many emoji, need these joiners, selectors and tags.
fn shapes_others(letter: Char) -> Bool {
  letter is '\u{180e}' | '\u{200c}' | '\u{200d}' | '\u{e0020}'..='\u{e007f}'
    or unicode.mark_category(letter) is not none
}

// With one plain space between words, and each accent joined to its letter.
fn tidied(name: Str) -> Text { unicode.nfc(unicode.words(name).join(" ")) }

// Readable names count as the same if they have the same key.
fn key_of(name: Str) -> Text {
  var visible = ""
  for letter in name.chars {
    if not is_invisible(letter) { visible.push_char(letter) }
  }

  tidied(visible).lower_ascii()
}

// Adds their seat to each of the names that read the same. `names` is in seat order.
pub fn told_apart(names: [Text]) -> List<Text> {
  claim result.size == names.size

  var shown = names.list()

  // A seat that's added can make a name read like a third, such as one typed as "Ann (seat 1)",
  // which then needs its own. There can't be more such rounds than runners.
  for _ in names {
    keys = shown.map(name => key_of(name))
    if Set.of(keys).size == keys.size { break }
    for seat, key in keys {
      if keys.count(other => other == key) > 1 {
        shown[seat] = "{tidied(names[seat])} (seat {seat + 1})"
      }
    }
  }

  shown
}
