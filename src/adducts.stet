// The adduct table. Masses are whole micro-daltons.
must not panic

pub type Charge = Int where 1 <= it <= 4

// `shift` is what the ion weighs beyond its neutral molecule: the monoisotopic masses of the added
// atoms, less an electron for each charge. Where adducts explain a feature equally well, the
// earlier row wins, so the commonest of each charge comes first.
pub table Adduct       | label: Str    | charge: Charge | shift: Int {
  proton               | "[M+H]+"      | 1              | 1_007_276
  sodium               | "[M+Na]+"     | 1              | 22_989_221
  ammonium             | "[M+NH4]+"    | 1              | 18_033_826
  potassium            | "[M+K]+"      | 1              | 38_963_158
  two_protons          | "[M+2H]2+"    | 2              | 2_014_553
  proton_sodium        | "[M+H+Na]2+"  | 2              | 23_996_497
  proton_ammonium      | "[M+H+NH4]2+" | 2              | 19_041_102
  three_protons        | "[M+3H]3+"    | 3              | 3_021_829
  two_protons_sodium   | "[M+2H+Na]3+" | 3              | 25_003_774
  four_protons         | "[M+4H]4+"    | 4              | 4_029_106
  three_protons_sodium | "[M+3H+Na]4+" | 4              | 26_011_050
}
