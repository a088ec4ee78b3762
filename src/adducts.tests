// Monoisotopic masses in nano-daltons, which are finer than the table's.
const electron = 548_580
const hydrogen = 1_007_825_032
const nitrogen = 14_003_074_004
const sodium = 22_989_769_282
const potassium = 38_963_706_486

fn atoms_mass(formula: Str) -> Int {
  match formula {
    "H" => hydrogen
    "2H" => 2 * hydrogen
    "3H" => 3 * hydrogen
    "4H" => 4 * hydrogen
    "NH4" => nitrogen + 4 * hydrogen
    "Na" => sodium
    "K" => potassium
    else => panic("add this formula to the test")
  }
}

test "each row's charge and shift follow from its label" {
  adduct = each(Adduct.all)
  (formula, charge) = adduct.label.trim_prefix("[M+").cut(']')
  expect charge == if adduct.charge == 1 { "+" } else { "{adduct.charge}+" }

  exact = formula.split('+').map(atoms => atoms_mass(atoms)).sum() - adduct.charge * electron
  expect adduct.shift == (exact + 500) / 1000
}
