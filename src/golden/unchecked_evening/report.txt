Stations, 130 km apart
  Alpha at 34.190°S 142.160°E: 12 streaks
  Beta at 34.170°S 140.750°E: 8 streaks

Clock: Beta is corrected to match Alpha
  42.60 s ahead at 2026-12-14T13:40:00.000Z
  43.80 s ahead at 2026-12-14T15:40:00.000Z
  Drift: +0.60 s an hour
  Independent pairs that agree: 4. On the next best gap: 0.
  No pair checks the clock before 2026-12-14T13:40:00.000Z. If it may have jumped, raise --max-offset.

Shared meteors: 4
  A5 + B5 at 2026-12-14T13:40:00.000Z
    from 100.0 km over 33.400°S 141.100°E to 86.5 km over 33.518°S 141.169°E
    25.0 km/s for 0.80 s, radiant RA 49.6° Dec +10.3°, planes cross at 16°
  A6 + B6 at 2026-12-14T14:20:00.000Z
    from 100.0 km over 34.900°S 141.800°E to 85.5 km over 34.775°S 141.774°E
    17.0 km/s for 1.20 s, radiant RA 111.7° Dec -77.1°, planes cross at 24°
  A7 + B7 at 2026-12-14T15:00:00.000Z
    from 100.0 km over 33.200°S 141.800°E to 87.6 km over 33.361°S 141.823°E
    55.0 km/s for 0.40 s, radiant RA 83.7° Dec +22.2°, planes cross at 60°
  A8 + B8 at 2026-12-14T15:40:00.000Z
    from 100.0 km over 34.100°S 141.400°E to 82.5 km over 33.997°S 141.400°E
    35.0 km/s for 0.60 s, radiant RA 99.8° Dec -67.7°, planes cross at 88°

Unpaired at Alpha, by its own clock: 8
  A1   2026-12-14T11:00:00.000Z  one camera only: Beta recorded nothing then
  A2   2026-12-14T11:15:00.000Z  one camera only: Beta recorded nothing then
  A3   2026-12-14T11:35:00.000Z  one camera only: Beta recorded nothing then
  A4   2026-12-14T11:50:00.000Z  one camera only: Beta recorded nothing then
  A9   2026-12-14T16:39:00.000Z  one camera only: Beta recorded nothing then
  A10  2026-12-14T17:00:00.000Z  one camera only: Beta recorded nothing then
  A11  2026-12-14T17:30:00.000Z  one camera only: Beta recorded nothing then
  A12  2026-12-14T18:00:00.000Z  one camera only: Beta recorded nothing then

Unpaired at Beta, by its own clock: 4
  B1  2026-12-14T12:00:41.200Z  one camera only: Alpha recorded nothing then
  B2  2026-12-14T12:15:41.290Z  one camera only: Alpha recorded nothing then
  B3  2026-12-14T12:35:41.630Z  one camera only: Alpha recorded nothing then
  B4  2026-12-14T12:50:41.600Z  one camera only: Alpha recorded nothing then
