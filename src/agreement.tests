import ./publication { publish }
import ./samples { march, occasion, on }
import ./schedule { changes }
import ./sharing { Sharing }

test "a layer behaves as if its agreements' permissions were written after its own" (
  world: Sharing,
) {
  (agreements, record, written_out) = (world.agreements(), world.record(), world.written_out())
  for day in 1..=7 {
    plain = occasion(march(day))
    sharing = Occasion { ..plain, agreements }
    expect publish(record, sharing) == publish(written_out, plain)
    for last in [on(march(4)), on("2100-01-01")] {
      expect changes(record, sharing, last) == changes(written_out, plain, last)
    }
  }
}
