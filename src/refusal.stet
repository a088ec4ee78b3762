// Why a request was refused, and the word that the client is told. A refusal changes nothing.
pub table Refusal | word: Str {
  unknown_command | "unknown-command"
  too_long        | "too-long"
  busy            | "busy"
  name_taken      | "name-taken"
  full            | "full"
  unknown_feature | "unknown-feature"
}
