Stations, 130 km apart
  Alpha at 34.190°S 142.160°E: 14 streaks
  Beta at 34.170°S 140.750°E: 14 streaks

Clock: Beta is corrected to match Alpha, in 3 parts
  41.00 s ahead at 2026-12-14T11:00:00.000Z
  43.04 s ahead at 2026-12-14T13:16:00.000Z
  Drift: +0.90 s an hour
  Independent pairs that agree: 5. On the next best gap: 0.
  Jump: 1.10 s back, between 2026-12-14T13:16:00.000Z and 2026-12-14T14:56:00.000Z
  41.94 s ahead at 2026-12-14T14:56:00.000Z
  41.40 s ahead at 2026-12-14T15:32:00.000Z
  Drift: -0.90 s an hour
  Independent pairs that agree: 4. On the next best gap: 0.
  Jump: 1.10 s back, between 2026-12-14T15:32:00.000Z and 2026-12-14T17:12:00.000Z
  40.30 s ahead at 2026-12-14T17:12:00.000Z
  42.34 s ahead at 2026-12-14T19:28:00.000Z
  Drift: +0.90 s an hour
  Independent pairs that agree: 5. On the next best gap: 0.

Shared meteors: 14
  A1 + B1 at 2026-12-14T11:00:00.000Z
    from 100.0 km over 33.700°S 141.500°E to 87.9 km over 33.842°S 141.500°E
    20.0 km/s for 1.00 s, radiant RA 29.3° Dec +19.0°, planes cross at 73°
  A2 + B2 at 2026-12-14T11:12:00.000Z
    from 100.0 km over 34.600°S 141.300°E to 86.5 km over 34.463°S 141.348°E
    30.0 km/s for 0.70 s, radiant RA 329.9° Dec -76.2°, planes cross at 71°
  A3 + B3 at 2026-12-14T11:24:00.000Z
    from 100.0 km over 33.900°S 141.900°E to 85.0 km over 34.011°S 141.875°E
    14.0 km/s for 1.40 s, radiant RA 42.6° Dec +5.6°, planes cross at 71°
  A4 + B4 at 2026-12-14T11:36:00.000Z
    from 100.0 km over 34.400°S 141.000°E to 88.5 km over 34.248°S 140.959°E
    42.0 km/s for 0.50 s, radiant RA 130.6° Dec -79.4°, planes cross at 66°
  A5 + B5 at 2026-12-14T13:16:00.000Z
    from 100.0 km over 33.400°S 141.100°E to 86.5 km over 33.518°S 141.169°E
    25.0 km/s for 0.80 s, radiant RA 43.6° Dec +10.3°, planes cross at 16°
  A6 + B6 at 2026-12-14T14:56:00.000Z
    from 100.0 km over 34.900°S 141.800°E to 85.5 km over 34.775°S 141.774°E
    17.0 km/s for 1.20 s, radiant RA 120.7° Dec -77.1°, planes cross at 24°
  A7 + B7 at 2026-12-14T15:08:00.000Z
    from 100.0 km over 33.200°S 141.800°E to 87.6 km over 33.361°S 141.823°E
    55.0 km/s for 0.40 s, radiant RA 85.7° Dec +22.2°, planes cross at 60°
  A8 + B8 at 2026-12-14T15:20:00.000Z
    from 100.0 km over 34.100°S 141.400°E to 82.5 km over 33.997°S 141.400°E
    35.0 km/s for 0.60 s, radiant RA 94.8° Dec -67.7°, planes cross at 88°
  A9 + B9 at 2026-12-14T15:32:00.000Z
    from 100.0 km over 33.700°S 141.500°E to 87.9 km over 33.842°S 141.500°E
    20.0 km/s for 1.00 s, radiant RA 97.4° Dec +19.2°, planes cross at 73°
  A10 + B10 at 2026-12-14T17:12:00.000Z
    from 100.0 km over 34.600°S 141.300°E to 86.5 km over 34.463°S 141.348°E
    30.0 km/s for 0.70 s, radiant RA 61.0° Dec -76.2°, planes cross at 71°
  A11 + B11 at 2026-12-14T18:52:00.000Z
    from 100.0 km over 33.900°S 141.900°E to 85.0 km over 34.011°S 141.875°E
    14.0 km/s for 1.40 s, radiant RA 154.9° Dec +5.9°, planes cross at 71°
  A12 + B12 at 2026-12-14T19:04:00.000Z
    from 100.0 km over 34.400°S 141.000°E to 88.5 km over 34.248°S 140.959°E
    42.0 km/s for 0.50 s, radiant RA 241.6° Dec -79.4°, planes cross at 66°
  A13 + B13 at 2026-12-14T19:16:00.000Z
    from 100.0 km over 33.400°S 141.100°E to 86.5 km over 33.518°S 141.169°E
    25.0 km/s for 0.80 s, radiant RA 133.8° Dec +10.5°, planes cross at 16°
  A14 + B14 at 2026-12-14T19:28:00.000Z
    from 100.0 km over 34.900°S 141.800°E to 85.5 km over 34.775°S 141.774°E
    17.0 km/s for 1.20 s, radiant RA 188.2° Dec -77.0°, planes cross at 24°

Unpaired at Alpha, by its own clock: 0

Unpaired at Beta, by its own clock: 0
