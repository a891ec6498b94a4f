Stations, 130 km apart
  Alpha at 34.190°S 142.160°E: 3 streaks
  Beta at 34.170°S 140.750°E: 3 streaks

Clock: not corrected, so both are taken as they are
  Independent pairs that agree: 3. A correction needs 4.
  If the clocks may be over 600s apart, raise --max-offset.
  If the drift may be over 2 s an hour, raise --max-drift.

Shared meteors: 2
  The clocks are unchecked, so any of these may be a chance pair.
  A1 + B1 at 2026-12-14T11:00:00.000Z, paired by hand with the second clock 12.00 s behind
    from 100.0 km over 33.700°S 141.500°E to 87.9 km over 33.842°S 141.500°E
    20.0 km/s for 1.00 s, radiant RA 29.3° Dec +19.0°, planes cross at 73°
  A3 + B3 at 2026-12-14T13:00:00.000Z, paired by hand with the second clock 10.80 s behind
    from 100.0 km over 33.900°S 141.900°E to 85.0 km over 34.011°S 141.875°E
    14.0 km/s for 1.40 s, radiant RA 66.7° Dec +5.7°, planes cross at 71°

Unpaired at Alpha, by its own clock: 1
  A2  2026-12-14T12:00:00.000Z  clock unknown: would fit B2 if the second clock were 11.40 s behind

Unpaired at Beta, by its own clock: 1
  B2  2026-12-14T11:59:48.740Z  clock unknown: would fit A2 if the second clock were 11.40 s behind
