// Grades a coffee sample by a buyer's standard, and works out whether sorting the lot would pay.
// C can call each `export fn` here and in the modules under src/.
import ./src/compiler
import ./src/defects
import ./src/picking
import ./src/plans
import ./src/quotes
import ./src/samples
import ./src/sieving
import ./src/standards

// A panic would end the station's program.
must not panic

export const max_readings = samples.max_readings
export const max_denominator = defects.max_denominator
export const max_price = standards.max_price
