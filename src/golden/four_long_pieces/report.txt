Stations, 130 km apart
  Alpha at 34.190°S 142.160°E: 4 streaks
  Beta at 34.170°S 140.750°E: 4 streaks

Clock: not corrected, so both are taken as they are
  Independent pairs that agree: 1. A correction needs 4.
  If the clocks may be over 600s apart, raise --max-offset.
  If the drift may be over 2 s an hour, raise --max-drift.

Shared meteors: 0

Unpaired at Alpha, by its own clock: 4
  A1  2026-12-14T11:00:00.000Z  clock unknown: would fit B1 if the second clock were 41.00 s ahead
  A2  2026-12-14T11:00:10.100Z  clock unknown: would fit B2 if the second clock were 41.00 s ahead
  A3  2026-12-14T11:00:20.200Z  clock unknown: would fit B3 if the second clock were 41.00 s ahead
  A4  2026-12-14T11:00:30.300Z  clock unknown: would fit B4 if the second clock were 41.00 s ahead

Unpaired at Beta, by its own clock: 4
  B1  2026-12-14T11:00:41.000Z  clock unknown: would fit A1 if the second clock were 41.00 s ahead
  B2  2026-12-14T11:00:51.100Z  clock unknown: would fit A2 if the second clock were 41.00 s ahead
  B3  2026-12-14T11:01:01.200Z  clock unknown: would fit A3 if the second clock were 41.00 s ahead
  B4  2026-12-14T11:01:11.300Z  clock unknown: would fit A4 if the second clock were 41.00 s ahead
