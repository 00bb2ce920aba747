// Why readings are refused, and the words for each reason.
part of samples

// Why readings were refused. A number is the position of the reading in its list, from 0.
pub type BadSample =
  | bad_moisture
  | too_many_readings
  | bad_sieve(Size)
  | repeated_sieve(Size)
  | bad_defect(Size)
  | repeated_defect(Size)
  | no_sound_beans
  | bad_name(Size)
  | wrong_weight(Weights)

// In milligrams, what a sample's readings add up to, and what it weighed before it was split.
pub data Weights { readings: Int, weighed: Int }

export fn BadSample.message(self) -> Text {
  match self {
    :bad_moisture => "the moisture isn't between 0% and 100%"
    :too_many_readings => "there are more than {max_readings} readings in a list"
    :bad_sieve(at) => "sieve reading {at + 1} has an impossible screen or weight"
    :repeated_sieve(at) => "sieve reading {at + 1} repeats a screen"
    :bad_defect(at) => "defect reading {at + 1} has an impossible count or weight"
    :repeated_defect(at) => "defect reading {at + 1} repeats a name"
    :no_sound_beans => "there are no sound beans on the sieves"
    :bad_name(at) => "defect reading {at + 1} has a name that isn't UTF-8"
    :wrong_weight(weights) => "the readings add up to {in_grams(weights.readings)} g, but the whole"
      + " sample weighed {in_grams(weights.weighed)} g"
  }
}

type Grams = Decimal(3)

fn in_grams(milligrams: Int) -> Text { Grams.units(milligrams).text().with_commas() }
