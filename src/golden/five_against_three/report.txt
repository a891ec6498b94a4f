Stations, 130 km apart
  Alpha at 34.190°S 142.160°E: 8 streaks
  Beta at 34.170°S 140.750°E: 8 streaks

Clock: not corrected, so both are taken as they are
  Independent pairs that agree: 5. On the next best gap: 3.
  Neither stands out, so they may be chance.
  If the clocks may be over 600s apart, raise --max-offset.
  If the drift may be over 2 s an hour, raise --max-drift.
  If a clock was reset in the night, run the parts before and after separately.

Shared meteors: 0

Unpaired at Alpha, by its own clock: 8
  A1  2026-12-14T11:00:00.000Z  clock unknown: would fit B1 if the second clock were 41.33 s ahead
  A2  2026-12-14T12:00:00.000Z  clock unknown: would fit B2 if the second clock were 41.33 s ahead
  A3  2026-12-14T13:00:00.000Z  clock unknown: would fit B3 if the second clock were 40.67 s ahead
  A4  2026-12-14T14:00:00.000Z  clock unknown: would fit B4 if the second clock were 41.33 s ahead
  A5  2026-12-14T15:00:00.000Z  clock unknown: would fit B5 if the second clock were 41.33 s ahead
  A6  2026-12-14T16:00:00.000Z  clock unknown: would fit B6 if the second clock were 100.45 s ahead
  A7  2026-12-14T17:00:00.000Z  clock unknown: would fit B7 if the second clock were 99.55 s ahead
  A8  2026-12-14T18:00:00.000Z  clock unknown: would fit B8 if the second clock were 100.45 s ahead

Unpaired at Beta, by its own clock: 8
  B1  2026-12-14T11:00:41.330Z  clock unknown: would fit A1 if the second clock were 41.33 s ahead
  B2  2026-12-14T12:00:41.330Z  clock unknown: would fit A2 if the second clock were 41.33 s ahead
  B3  2026-12-14T13:00:40.670Z  clock unknown: would fit A3 if the second clock were 40.67 s ahead
  B4  2026-12-14T14:00:41.330Z  clock unknown: would fit A4 if the second clock were 41.33 s ahead
  B5  2026-12-14T15:00:41.330Z  clock unknown: would fit A5 if the second clock were 41.33 s ahead
  B6  2026-12-14T16:01:40.450Z  clock unknown: would fit A6 if the second clock were 100.45 s ahead
  B7  2026-12-14T17:01:39.550Z  clock unknown: would fit A7 if the second clock were 99.55 s ahead
  B8  2026-12-14T18:01:40.450Z  clock unknown: would fit A8 if the second clock were 100.45 s ahead
