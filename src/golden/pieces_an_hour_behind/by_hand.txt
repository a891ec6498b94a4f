Stations, 130 km apart
  Alpha at 34.190°S 142.160°E: 2 streaks
  Beta at 34.170°S 140.750°E: 2 streaks

Clock: not corrected, so both are taken as they are
  Independent pairs that agree: 0. A correction needs 4.
  If the clocks may be over 600s apart, raise --max-offset.
  If the drift may be over 2 s an hour, raise --max-drift.

Shared meteors: 1
  The clocks are unchecked, so any of these may be a chance pair.
  A1 + B1 at 2026-12-14T11:00:00.000Z, paired by hand with the second clock 3600.00 s behind
    from 100.0 km over 33.900°S 141.900°E to 87.2 km over 33.995°S 141.878°E
    14.0 km/s for 1.20 s, radiant RA 36.6° Dec +5.6°, planes cross at 71°
  A2 + B2 at 2026-12-14T11:00:01.800Z, paired by hand with the second clock 3600.00 s behind, a piece of A1 + B1
    from 80.8 km over 34.042°S 141.868°E to 68.0 km over 34.138°S 141.846°E
    14.0 km/s for 1.20 s, radiant RA 36.6° Dec +5.6°, planes cross at 71°

Unpaired at Alpha, by its own clock: 0

Unpaired at Beta, by its own clock: 0
