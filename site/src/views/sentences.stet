import ../words/prose { phrases }

pub view Sentences(prose: Str) {
  for at, phrase in phrases(prose) key at {
    if phrase.is_quoted { <code translate="no">{phrase.text}</code> } else { {phrase.text} }
  }
}
