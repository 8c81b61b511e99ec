.run-escape { border-radius: 3px; background: color-mix(in srgb, var(--ink) 17%, transparent) }

/* An Arabic or Hebrew word reads in its own direction, but stays between its own punctuation. */
.run-foreign { unicode-bidi: isolate; text-decoration: underline wavy 1px; text-underline-offset: 0.2em }

.run-invisible::before {
  content: attr(data-sign);
  margin-inline: 1px;
  padding-inline: 0.2em;
  border: 1px dashed;
  border-radius: 3px;
  font-size: 0.75em;
  white-space: nowrap;
}

/* In a box of its own, a character can neither break the line nor reverse the text after it. A box
   with no size would be left out of a copy. */
.run-invisible > span { display: inline-block; width: 1px; height: 1px; overflow: hidden }
