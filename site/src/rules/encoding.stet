// The kinds of layer that can be peeled off a piece.
pub table Encoding | label: Str {
  percent          | "percent encoding"
  base64           | "Base64"
  proofpoint_v2    | "Proofpoint v2"
  proofpoint_v3    | "Proofpoint v3"
}
