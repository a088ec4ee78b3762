// Why a request was refused, and the word that the client is told. A refusal changes nothing.
pub table Refusal | word: Str {
  unknown_command | "unknown-command"
  too_long        | "too-long"
  busy            | "busy"
  field_count     | "field-count"
  bad_name        | "bad-name"
  bad_mz          | "bad-mz"
  bad_charge      | "bad-charge"
  bad_time        | "bad-time"
  bad_intensity   | "bad-intensity"
  bad_adduct      | "bad-adduct"
  bad_mass        | "bad-mass"
  bad_revision    | "bad-revision"
  bad_range       | "bad-range"
  future_revision | "future-revision"
  subscribed      | "subscribed"
  name_taken      | "name-taken"
  full            | "full"
  stopping        | "stopping"
  unknown_feature | "unknown-feature"
  too_large       | "too-large"
}
