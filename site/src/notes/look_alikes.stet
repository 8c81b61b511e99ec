// Spots host names that imitate Latin ones. The letters here are the common choices, and not all
// that Unicode lists as confusable.
import unicode

const cyrillic = "асԁеһіјкӏорԛѕԝхуѵь"
const greek = "αικνορυχϲϳ"
const armenian = "ցհոօզս"
const rare_latin = "ɑɡıɩȷ"
const imitations = (cyrillic + greek + armenian + rare_latin).char_list()
const originals = ("acdehijklopqswxyvb" + "aikvopuxcj" + "ghnoqu" + "agiij").char_list()

// Replaces each letter that imitates an ASCII one with that one.
pub fn as_it_looks(name: Str) -> Text {
  Text.from_chars(name.char_list()
    .map(c => if imitations.find(c) is some(at) { originals[at] } else { c }))
}

// Japanese mixes scripts in one word, but no language mixes these alphabets.
pub fn mixes_alphabets(label: Str) -> Bool {
  scripts = label.char_list().map(c => unicode.script(c))
  Set.of(scripts.filter(script => script is :latin | :cyrillic | :greek | :armenian)).size > 1
}

expect imitations.size == originals.size
expect as_it_looks("\u{430}\u{440}\u{440}\u{4cf}\u{435}.c\u{3bf}m-ü") == "apple.com-ü"
