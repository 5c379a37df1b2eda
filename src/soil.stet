// Soil's mass, and the three volumes that the same mass takes up.

// Each kind of volume is its own type, so adding or passing one as another doesn't compile.
pub type Bank = Decimal(3)       // m³ as the soil lies undisturbed
pub type Loose = Decimal(3)      // m³ in the truck
pub type Compacted = Decimal(3)  // m³ once it's placed

// In kg/m³, which is also micrograms per cubic millimetre.
pub type Density = Int where it >= 1, "must be at least 1 kg/m³"

// Nine trillion tonnes, which is about the most whose volume fits the types above at any density.
pub const max_micrograms: i128 = 9_000_000_000_000_000_000_000_000

pub type Micrograms = i128 where 0 <= it <= max_micrograms

// Lengths are whole millimetres, so every cell's mass is a whole number of micrograms. That's what
// lets a plan balance exactly, with no tolerance.
pub data Mass { micrograms: Micrograms }

const micrograms_per_kilogram = 1_000_000_000
const cubic_millimetres_per_litre = 1_000_000

// Prints kilograms, with as many decimal places as it takes to be exact.
pub Mass is Shown {
  fn text(self) -> Text {
    whole = @micrograms / micrograms_per_kilogram
    fraction = Int(@micrograms % micrograms_per_kilogram)
    "{whole}.{fraction.zero_pad(9)}".without_trailing_zeros()
  }
}

// The soil's density in each of its states. `Site.new` refuses one that's heavier loose than in
// either of the others.
pub data Soil { bank: Density, loose: Density, compacted: Density }

// One lot of soil, measured in every way. The mass is exact, and the volumes are rounded.
pub data Quantity { mass: Mass, bank: Bank, loose: Loose, compacted: Compacted }

// Whether that many litres, at that density, is within half a litre of the mass.
spec fn is_nearest(litres: Int, density: Int, mass: Mass) -> Bool {
  litre = density * 1_000_000
  -litre <= 2 * (litres * litre - mass.micrograms) <= litre
}

pub spec fn Soil.agrees_with(self, quantity: Quantity) -> Bool {
  is_nearest(quantity.bank.units, @bank, quantity.mass)
    and is_nearest(quantity.loose.units, @loose, quantity.mass)
    and is_nearest(quantity.compacted.units, @compacted, quantity.mass)
}

pub fn Soil.measure(self, mass: Mass) -> Quantity {
  // All three volumes are the same soil, to the nearest litre.
  claim result.mass == mass and @agrees_with(result)

  // They fit their types, for any mass and any densities.
  claim never panics

  Quantity {
    mass,
    bank: Bank.units(litres(mass, @bank)),
    loose: Loose.units(litres(mass, @loose)),
    compacted: Compacted.units(litres(mass, @compacted)),
  }
}

fn litres(mass: Mass, density: Density) -> Int {
  claim is_nearest(result, density, mass)

  litre = i128(density) * cubic_millimetres_per_litre
  Int(mass.micrograms.div_round(litre, :half_even) else never)
}
