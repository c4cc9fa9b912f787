// What a length of fabric costs.
import ./values { Euros, MeterPrice, Meters }

pub fn cost_of(length: Meters, price: MeterPrice) -> Euros {
  require length >= 0

  // It's the nearest cent, and half a cent counts as a whole one.
  claim -50 < result.units * 100 - length.units * price.units <= 50

  Euros.units(Int((i128(length.units) * price.units + 50) / 100))
}

expect cost_of(73.75, 18.3) == 1_349.63 and cost_of(0.49, 0.01) == 0 and cost_of(0.5, 0.01) == 0.01

// A fabric can't lack more than the largest minimum.
pub type Lacking = Meters where 0.01 <= it <= 1_000_000

// Some surplus of a fabric, at the price that it had then.
pub data Lot { length: Lacking, price: MeterPrice }

pub fn Lot.cost(self) -> Euros { cost_of(@length, @price) }
