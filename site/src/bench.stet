// The page's state: what's been pasted, and how far it's been peeled.
import ./examples { Example }
import ./rules/dissection { Dissection }

pub var current = Dissection(Example.wrapped.link())

// A new text starts with every layer on.
pub fn examine(text: Str) { @current = Dissection(text) }
