pub type Load = sofa | clock | stove | mirror | bathtub

// The player lives the climbs in this order. It isn't the order of setting out, so that a later
// climb can get ahead of an earlier one and change it from the start.
pub table Porter | title: Str | load: Load | sets_out: Int | color: Literal {
  berta          | "Berta"    | :sofa      | 8 * 60        | "#b93a32"
  anselm         | "Anselm"   | :clock     | 8 * 60 + 20   | "#96620a"
  ilse           | "Ilse"     | :stove     | 7 * 60 + 40   | "#2c7449"
  matteo         | "Matteo"   | :mirror    | 8 * 60 + 40   | "#7d47a3"
  odile          | "Odile"    | :bathtub   | 7 * 60 + 20   | "#1f68a8"
}

pub const porter_count = Porter.all.size
