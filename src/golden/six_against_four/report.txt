Stations, 130 km apart
  Alpha at 34.190°S 142.160°E: 10 streaks
  Beta at 34.170°S 140.750°E: 10 streaks

Clock: not corrected, so both are taken as they are
  Independent pairs that agree: 6. On the next best gap: 4.
  Neither stands out, so they may be chance.
  If the clocks may be over 600s apart, raise --max-offset.
  If the drift may be over 2 s an hour, raise --max-drift.
  If a clock was reset in the night, run the parts before and after separately.

Shared meteors: 0

Unpaired at Alpha, by its own clock: 10
  A1   2026-12-14T11:05:00.000Z  clock unknown: would fit B1 if the second clock were 41.00 s ahead
  A2   2026-12-14T11:10:00.000Z  clock unknown: would fit B2 if the second clock were 137.00 s ahead
  A3   2026-12-14T11:15:00.000Z  clock unknown: would fit B3 if the second clock were 41.00 s ahead
  A4   2026-12-14T11:22:00.000Z  clock unknown: would fit B4 if the second clock were 136.10 s ahead
  A5   2026-12-14T11:25:00.000Z  clock unknown: would fit B5 if the second clock were 41.00 s ahead
  A6   2026-12-14T11:35:00.000Z  clock unknown: would fit B6 if the second clock were 41.00 s ahead
  A7   2026-12-14T11:38:00.000Z  clock unknown: would fit B7 if the second clock were 137.00 s ahead
  A8   2026-12-14T11:43:00.000Z  clock unknown: would fit B8 if the second clock were 136.10 s ahead
  A9   2026-12-14T11:45:00.000Z  clock unknown: would fit B9 if the second clock were 41.00 s ahead
  A10  2026-12-14T11:55:00.000Z  clock unknown: would fit B10 if the second clock were 41.00 s ahead

Unpaired at Beta, by its own clock: 10
  B1   2026-12-14T11:05:41.200Z  clock unknown: would fit A1 if the second clock were 41.00 s ahead
  B2   2026-12-14T11:12:17.140Z  clock unknown: would fit A2 if the second clock were 137.00 s ahead
  B3   2026-12-14T11:15:41.280Z  clock unknown: would fit A3 if the second clock were 41.00 s ahead
  B4   2026-12-14T11:24:16.200Z  clock unknown: would fit A4 if the second clock were 136.10 s ahead
  B5   2026-12-14T11:25:41.160Z  clock unknown: would fit A5 if the second clock were 41.00 s ahead
  B6   2026-12-14T11:35:41.240Z  clock unknown: would fit A6 if the second clock were 41.00 s ahead
  B7   2026-12-14T11:40:17.080Z  clock unknown: would fit A7 if the second clock were 137.00 s ahead
  B8   2026-12-14T11:45:16.220Z  clock unknown: would fit A8 if the second clock were 136.10 s ahead
  B9   2026-12-14T11:45:41.200Z  clock unknown: would fit A9 if the second clock were 41.00 s ahead
  B10  2026-12-14T11:55:41.140Z  clock unknown: would fit A10 if the second clock were 41.00 s ahead
