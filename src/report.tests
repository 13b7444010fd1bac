import ./proofread
import ./samples

test "the report has each route, and just the gateways that are the only way" (seed: Int) {
  for car in [samples.random_car(seed), samples.random_lineup(seed)] {
    for trim in 0..car.trims.size { proofread.report(car, trim, write(car, trim)) }
  }
}
