// Measures the picture's text, and keeps each name in it reading in its own direction.
import unicode

const narrow = ascii_set("abcdefghijklnopqrstuvxyz0123456789 .,:'-/()")

// The room to leave for a text. Viewers' fonts differ, so it's enough for a wide, bold one: 110% of
// the font's size for each column, or 75% for a narrow one.
pub fn text_width(text: Str, font_size: Int) -> Int {
  percents = unicode.graphemes(text).map(letter => {
    if letter.size == 1 and narrow.has(letter[0]) {
      75
    } else {
      110 * unicode.display_width(letter)
    }
  })

  (percents.sum() * font_size).ceil_div(100)
}

// No character before Hebrew's runs from right to left.
const hebrew_start = '\u{590}'

// A name as it goes into the picture's text. The invisible marks around it have a viewer give it
// its own direction, and reorder nothing else with it. A plan's names can't hold such marks.
pub fn isolated(name: Str) -> Text {
  if name.chars.all(char => char < hebrew_start) { name } else { "\u{2068}{name}\u{2069}" }
}

expect text_width("Emma 1", 100) == 555 and text_width("e\u{301}消", 10) == 33
