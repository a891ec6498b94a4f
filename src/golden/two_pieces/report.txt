Stations, 130 km apart
  Alpha at 34.190°S 142.160°E: 2 streaks
  Beta at 34.170°S 140.750°E: 2 streaks

Clock: not corrected, so both are taken as they are
  Independent pairs that agree: 1. A correction needs 4.
  If the clocks may be over 600s apart, raise --max-offset.
  If the drift may be over 2 s an hour, raise --max-drift.

Shared meteors: 1
  The clocks are unchecked, so any of these may be a chance pair.
  A1 + B1 at 2026-12-14T10:59:59.999Z
    from 100.0 km over 33.700°S 141.500°E to 90.3 km over 33.813°S 141.500°E
    20.0 km/s for 0.80 s, radiant RA 29.3° Dec +19.0°, planes cross at 73°
  A2 + B2 at 2026-12-14T11:00:01.200Z, a piece of A1 + B1
    from 85.5 km over 33.870°S 141.500°E to 75.9 km over 33.984°S 141.500°E
    20.0 km/s for 0.80 s, radiant RA 29.3° Dec +19.0°, planes cross at 73°

Unpaired at Alpha, by its own clock: 0

Unpaired at Beta, by its own clock: 0
