Stations, 130 km apart
  Alpha at 34.190°S 142.160°E: 3 streaks
  Beta at 34.170°S 140.750°E: 3 streaks

Clock: not corrected, so both are taken as they are
  Independent pairs that agree: 0. A correction needs 4.
  If the clocks may be over 600s apart, raise --max-offset.
  If the drift may be over 2 s an hour, raise --max-drift.

Shared meteors: 1
  The clocks are unchecked, so any of these may be a chance pair.
  A3 + B3 at 2026-12-14T15:59:59.817Z
    from 133.8 km over 33.525°S 141.297°E to 109.9 km over 33.756°S 141.340°E
    30.1 km/s for 1.18 s, radiant RA 97.5° Dec +13.8°, planes cross at 75°

Unpaired at Alpha, by its own clock: 2
  A1  2026-12-14T11:00:00.000Z  one camera only: Beta recorded nothing then, if the clocks agree
  A2  2026-12-14T13:00:00.000Z  one camera only: Beta recorded nothing then, if the clocks agree

Unpaired at Beta, by its own clock: 2
  B1  2026-12-14T12:00:00.000Z  one camera only: Alpha recorded nothing then, if the clocks agree
  B2  2026-12-14T14:00:00.000Z  one camera only: Alpha recorded nothing then, if the clocks agree
