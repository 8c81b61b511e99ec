// Draws a host so that a line breaks only at its dots, unless one label alone is too wide.
pub view Dotted(host: Str) {
  for at, label in host.split_inclusive('.') key at { <span class="host-label">{label}</span> }
}
