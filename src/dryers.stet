// A station's dryer, and what it takes out of a lot and charges for that.
import ./quotes { LotGrams }
import ./samples { Sample, Share, dried_weight, is_dried_weight, whole_weight }

// Whole pesos.
pub type Charge = Int where 0 <= it <= 1_000_000_000

// The fee is for each lot, and the price for each kg of water.
pub data Dryer { fee: Charge, water_price: Charge }

// The first step of a plan for a lot that's too wet.
pub data Drying {
  // The moisture to dry to, in hundredths of a percent.
  moisture: Share,
  // The water that the sample loses, and that the lot does.
  sample_milligrams_lost: Size,
  lot_grams_lost: LotGrams,
  // The fee and the price of the lot's water, rounded up to a whole peso.
  cost: Size,
}

// Describes the drying of a lot whose sample goes from `wet` to `dried`.
pub fn Dryer.drying(self, wet: Sample, dried: Sample, lot_grams: LotGrams) -> Drying {
  proved require dried.moisture < wet.moisture and whole_weight(dried) <= whole_weight(wet)

  claim is_right_drying(result, self, wet, dried, lot_grams)

  water_grams = lot_grams - dried_weight(lot_grams, wet.moisture, dried.moisture)
  Drying {
    moisture: dried.moisture,
    sample_milligrams_lost: wet.milligrams() - dried.milligrams(),
    lot_grams_lost: water_grams,
    cost: @fee + (water_grams * @water_price).ceil_div(1000),
  }
}

// **Only water** and **honest loss.** The cost is the first whole peso that covers the charges.
pub spec fn is_right_drying(
  drying: Drying,
  dryer: Dryer,
  wet: Sample,
  dried: Sample,
  lot_grams: Int,
) -> Bool {
  drying.moisture == dried.moisture
    and drying.sample_milligrams_lost + whole_weight(dried) == whole_weight(wet)
    and drying.lot_grams_lost <= lot_grams
    and is_dried_weight(lot_grams - drying.lot_grams_lost, lot_grams, wet.moisture, dried.moisture)
    and 0 <= (drying.cost - dryer.fee) * 1000 - drying.lot_grams_lost * dryer.water_price < 1000
}
