Stations, 130 km apart
  Alpha at 34.190°S 142.160°E: 8 streaks
  Beta at 34.170°S 140.750°E: 8 streaks

Clock: Beta is corrected to match Alpha
  41.00 s ahead at 2026-12-14T11:00:00.000Z
  41.00 s ahead at 2026-12-14T14:59:59.999Z
  Drift: +0.00 s an hour
  Independent pairs that agree: 5. On the next best gap: 1.

Shared meteors: 6
  A1 + B1 at 2026-12-14T11:00:00.000Z
    from 100.0 km over 33.700°S 141.500°E to 87.9 km over 33.842°S 141.500°E
    20.0 km/s for 1.00 s, radiant RA 29.3° Dec +19.0°, planes cross at 73°
  A2 + B2 at 2026-12-14T11:59:59.999Z
    from 100.0 km over 34.600°S 141.300°E to 86.5 km over 34.463°S 141.348°E
    30.0 km/s for 0.70 s, radiant RA 342.1° Dec -76.3°, planes cross at 71°
  A3 + B3 at 2026-12-14T13:00:00.000Z
    from 100.0 km over 33.900°S 141.900°E to 85.0 km over 34.011°S 141.875°E
    14.0 km/s for 1.40 s, radiant RA 66.7° Dec +5.7°, planes cross at 71°
  A4 + B4 at 2026-12-14T14:00:00.000Z
    from 100.0 km over 34.400°S 141.000°E to 88.5 km over 34.248°S 140.959°E
    42.0 km/s for 0.50 s, radiant RA 166.3° Dec -79.4°, planes cross at 66°
  A5 + B5 at 2026-12-14T14:59:59.999Z
    from 100.0 km over 34.900°S 141.800°E to 88.0 km over 34.797°S 141.779°E
    17.0 km/s for 0.99 s, radiant RA 121.7° Dec -77.1°, planes cross at 24°
  A6 + B6 at 2026-12-14T15:00:00.825Z, a piece of A5 + B5
    from 90.0 km over 34.814°S 141.782°E to 76.0 km over 34.693°S 141.758°E
    17.0 km/s for 1.16 s, radiant RA 121.7° Dec -77.1°, planes cross at 24°
  A7 + B7 at 2026-12-14T15:00:03.035Z, a piece of A5 + B5
    from 63.3 km over 34.582°S 141.735°E to 60.1 km over 34.554°S 141.730°E
    17.0 km/s for 0.26 s, radiant RA 121.7° Dec -77.1°, planes cross at 24°
  A8 + B8 at 2026-12-14T15:00:03.999Z
    from 100.0 km over 34.900°S 141.500°E to 85.5 km over 34.775°S 141.474°E
    17.0 km/s for 1.20 s, radiant RA 121.7° Dec -77.1°, planes cross at 23°

Unpaired at Alpha, by its own clock: 0

Unpaired at Beta, by its own clock: 0
