Stations, 130 km apart
  Alpha at 34.190°S 142.160°E: 13 streaks
  Beta at 34.170°S 140.750°E: 13 streaks

Clock: Beta is corrected to match Alpha
  41.00 s ahead at 2026-12-14T11:00:00.000Z
  44.60 s ahead at 2026-12-14T17:00:00.000Z
  Drift: +0.60 s an hour
  Independent pairs that agree: 9. On the next best gap: 4.

Shared meteors: 9
  A1 + B1 at 2026-12-14T11:00:00.000Z
    from 100.0 km over 33.700°S 141.500°E to 87.9 km over 33.842°S 141.500°E
    20.0 km/s for 1.00 s, radiant RA 29.3° Dec +19.0°, planes cross at 73°
  A3 + B3 at 2026-12-14T12:00:00.000Z
    from 100.0 km over 33.900°S 141.900°E to 85.0 km over 34.011°S 141.875°E
    14.0 km/s for 1.40 s, radiant RA 51.6° Dec +5.7°, planes cross at 71°
  A4 + B4 at 2026-12-14T12:30:00.000Z
    from 100.0 km over 34.400°S 141.000°E to 88.5 km over 34.248°S 140.959°E
    42.0 km/s for 0.50 s, radiant RA 144.0° Dec -79.4°, planes cross at 66°
  A6 + B6 at 2026-12-14T13:30:00.000Z
    from 100.0 km over 34.900°S 141.800°E to 85.5 km over 34.775°S 141.774°E
    17.0 km/s for 1.20 s, radiant RA 99.2° Dec -77.1°, planes cross at 24°
  A7 + B7 at 2026-12-14T14:00:00.000Z
    from 100.0 km over 33.200°S 141.800°E to 87.6 km over 33.361°S 141.823°E
    55.0 km/s for 0.40 s, radiant RA 68.6° Dec +22.2°, planes cross at 60°
  A9 + B9 at 2026-12-14T15:00:00.000Z
    from 100.0 km over 33.700°S 141.500°E to 87.9 km over 33.842°S 141.500°E
    20.0 km/s for 1.00 s, radiant RA 89.4° Dec +19.1°, planes cross at 73°
  A10 + B10 at 2026-12-14T15:30:00.000Z
    from 100.0 km over 34.600°S 141.300°E to 86.5 km over 34.463°S 141.348°E
    30.0 km/s for 0.70 s, radiant RA 35.2° Dec -76.2°, planes cross at 71°
  A12 + B12 at 2026-12-14T16:30:00.000Z
    from 100.0 km over 34.400°S 141.000°E to 88.5 km over 34.248°S 140.959°E
    42.0 km/s for 0.50 s, radiant RA 203.4° Dec -79.4°, planes cross at 66°
  A13 + B13 at 2026-12-14T17:00:00.000Z
    from 100.0 km over 33.400°S 141.100°E to 86.5 km over 33.518°S 141.169°E
    25.0 km/s for 0.80 s, radiant RA 99.7° Dec +10.4°, planes cross at 16°

Unpaired at Alpha, by its own clock: 4
  A2   2026-12-14T11:30:00.000Z  one camera only: Beta recorded nothing then
  A5   2026-12-14T13:00:00.000Z  one camera only: Beta recorded nothing then
  A8   2026-12-14T14:30:00.000Z  one camera only: Beta recorded nothing then
  A11  2026-12-14T16:00:00.000Z  one camera only: Beta recorded nothing then

Unpaired at Beta, by its own clock: 4
  B2   2026-12-14T11:31:40.440Z  one camera only: Alpha recorded nothing then
  B5   2026-12-14T13:01:41.360Z  one camera only: Alpha recorded nothing then
  B8   2026-12-14T14:31:42.220Z  one camera only: Alpha recorded nothing then
  B11  2026-12-14T16:01:43.280Z  one camera only: Alpha recorded nothing then
