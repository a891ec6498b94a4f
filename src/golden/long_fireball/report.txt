Stations, 130 km apart
  Alpha at 34.190°S 142.160°E: 1 streak
  Beta at 34.170°S 140.750°E: 1 streak

Clock: not corrected, so both are taken as they are
  Independent pairs that agree: 1. A correction needs 4.
  If the clocks may be over 600s apart, raise --max-offset.
  If the drift may be over 2 s an hour, raise --max-drift.

Shared meteors: 0

Unpaired at Alpha, by its own clock: 1
  A1  2026-12-14T11:00:00.000Z  clock unknown: would fit B1 if the second clock were 41.00 s ahead

Unpaired at Beta, by its own clock: 1
  B1  2026-12-14T11:00:41.000Z  clock unknown: would fit A1 if the second clock were 41.00 s ahead
