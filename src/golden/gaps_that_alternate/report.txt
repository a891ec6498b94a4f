Stations, 130 km apart
  Alpha at 34.190°S 142.160°E: 8 streaks
  Beta at 34.170°S 140.750°E: 8 streaks

Clock: not corrected, so both are taken as they are
  Independent pairs that agree: 4. On the next best gap: 4.
  Neither stands out, so they may be chance.
  If the clocks may be over 600s apart, raise --max-offset.
  If the drift may be over 2 s an hour, raise --max-drift.
  If a clock was reset in the night, run the parts before and after separately.

Shared meteors: 0

Unpaired at Alpha, by its own clock: 8
  A1  2026-12-14T11:00:00.000Z  clock unknown: would fit B1 if the second clock were 41.00 s ahead
  A2  2026-12-14T11:40:00.000Z  clock unknown: would fit B2 if the second clock were 100.40 s ahead
  A3  2026-12-14T12:20:00.000Z  clock unknown: would fit B3 if the second clock were 41.80 s ahead
  A4  2026-12-14T13:00:00.000Z  clock unknown: would fit B4 if the second clock were 101.20 s ahead
  A5  2026-12-14T13:40:00.000Z  clock unknown: would fit B5 if the second clock were 42.60 s ahead
  A6  2026-12-14T14:20:00.000Z  clock unknown: would fit B6 if the second clock were 102.00 s ahead
  A7  2026-12-14T15:00:00.000Z  clock unknown: would fit B7 if the second clock were 43.40 s ahead
  A8  2026-12-14T15:40:00.000Z  clock unknown: would fit B8 if the second clock were 102.80 s ahead

Unpaired at Beta, by its own clock: 8
  B1  2026-12-14T11:00:41.200Z  clock unknown: would fit A1 if the second clock were 41.00 s ahead
  B2  2026-12-14T11:41:40.540Z  clock unknown: would fit A2 if the second clock were 100.40 s ahead
  B3  2026-12-14T12:20:42.080Z  clock unknown: would fit A3 if the second clock were 41.80 s ahead
  B4  2026-12-14T13:01:41.300Z  clock unknown: would fit A4 if the second clock were 101.20 s ahead
  B5  2026-12-14T13:40:42.760Z  clock unknown: would fit A5 if the second clock were 42.60 s ahead
  B6  2026-12-14T14:21:42.240Z  clock unknown: would fit A6 if the second clock were 102.00 s ahead
  B7  2026-12-14T15:00:43.480Z  clock unknown: would fit A7 if the second clock were 43.40 s ahead
  B8  2026-12-14T15:41:42.920Z  clock unknown: would fit A8 if the second clock were 102.80 s ahead
