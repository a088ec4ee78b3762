// Makes as many features as a script needs, which each stay in a group of their own.

// The features elute a thousand at a time, each at another whole m/z. With an `mz_gap` of 1 or 7,
// none of them passes for another's adduct.
pub data Grid { first_mz: Size = 200, mz_gap: Size = 1, first_time: Size = 0, time_gap: Size = 20 }

// Returns the fields of a FEATURE request.
pub fn Grid.feature(self, name: Str, number: Size) -> Text {
  "{name} {@first_mz + number % 1000 * @mz_gap} 1 {@first_time + number / 1000 * @time_gap} 5"
}
