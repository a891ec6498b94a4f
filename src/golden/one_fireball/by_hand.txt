Stations, 130 km apart
  Alpha at 34.190°S 142.160°E: 2 streaks
  Beta at 34.170°S 140.750°E: 2 streaks

Clock: not corrected, so both are taken as they are
  Independent pairs that agree: 1. A correction needs 4.
  If the clocks may be over 600s apart, raise --max-offset.
  If the drift may be over 2 s an hour, raise --max-drift.

Shared meteors: 1
  The clocks are unchecked, so any of these may be a chance pair.
  A2 + B1 at 2026-12-14T11:50:00.000Z, paired by hand with the second clock 41.00 s ahead
    from 100.0 km over 34.600°S 141.300°E to 86.5 km over 34.463°S 141.348°E
    30.0 km/s for 0.70 s, radiant RA 339.5° Dec -76.3°, planes cross at 71°

Unpaired at Alpha, by its own clock: 1
  A1  2026-12-14T11:00:00.000Z  one camera only: Beta recorded nothing then, if the clocks agree

Unpaired at Beta, by its own clock: 1
  B2  2026-12-14T12:30:41.280Z  one camera only: Alpha recorded nothing then, if the clocks agree
