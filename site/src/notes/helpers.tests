import ../rules/specimen { Specimen }
import ../words/prose { plain }
import ./all { notes_on }

// A warning's title is given an exclamation mark.
pub fn titles(link: Str) -> List<Text> {
  notes_on(Specimen(link)).map(note => if note.is_warning { "{note.title}!" } else { note.title })
}

pub fn first_body(link: Str) -> Text { plain(notes_on(Specimen(link))[0].body) }
