import ../words/prose { phrases }
import ./marked { Marked }

pub view Sentences(prose: Str) {
  for at, phrase in phrases(prose) key at {
    if phrase.is_quoted {
      <code translate="no"><Marked text={phrase.text}/></code>
    } else {
      {phrase.text}
    }
  }
}
