Stations, 130 km apart
  Alpha at 34.190°S 142.160°E: 9 streaks
  Beta at 34.170°S 140.750°E: 9 streaks

Clock: Beta is corrected to match Alpha
  41.00 s ahead at 2026-12-14T11:00:00.000Z
  42.20 s ahead at 2026-12-14T13:00:00.000Z
  Drift: +0.60 s an hour
  Independent pairs that agree: 4. On the next best gap: 0.

Shared meteors: 4
  A1 + B1 at 2026-12-14T11:00:00.000Z
    from 100.0 km over 33.700°S 141.500°E to 87.9 km over 33.842°S 141.500°E
    20.0 km/s for 1.00 s, radiant RA 29.3° Dec +19.0°, planes cross at 73°
  A2 + B2 at 2026-12-14T11:40:00.000Z
    from 100.0 km over 34.600°S 141.300°E to 86.5 km over 34.463°S 141.348°E
    30.0 km/s for 0.70 s, radiant RA 337.0° Dec -76.3°, planes cross at 71°
  A3 + B3 at 2026-12-14T12:20:00.000Z
    from 100.0 km over 33.900°S 141.900°E to 85.0 km over 34.011°S 141.875°E
    14.0 km/s for 1.40 s, radiant RA 56.7° Dec +5.7°, planes cross at 71°
  A4 + B4 at 2026-12-14T13:00:00.000Z
    from 100.0 km over 34.400°S 141.000°E to 88.5 km over 34.248°S 140.959°E
    42.0 km/s for 0.50 s, radiant RA 151.4° Dec -79.4°, planes cross at 66°

Unpaired at Alpha, by its own clock: 5
  A5  2026-12-14T11:13:00.000Z  coincidence with B5: they run in opposite directions
  A6  2026-12-14T11:26:00.000Z  coincidence with B6: their speeds disagree
  A7  2026-12-14T12:00:00.000Z  coincidence with B7: they cover different stretches of the path
  A8  2026-12-14T12:40:00.000Z  coincidence with B8: the path would climb
  A9  2026-12-14T13:15:00.000Z  can't be checked: B9 is too short or crooked

Unpaired at Beta, by its own clock: 5
  B5  2026-12-14T11:13:41.130Z  coincidence with A5: they run in opposite directions
  B6  2026-12-14T11:26:41.460Z  coincidence with A6: their speeds disagree
  B7  2026-12-14T12:00:41.600Z  coincidence with A7: they cover different stretches of the path
  B8  2026-12-14T12:40:42.000Z  coincidence with A8: the path would climb
  B9  2026-12-14T13:15:42.850Z  too short to measure
