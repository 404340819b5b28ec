Storage against the rule curve (af)
Date         Storage    Target     Lower  Vs target    Rain  Notes
2026-02-26  11,900.0  12,400.0  11,646.7     -500.0  0.2 in
2026-02-27  11,836.7  12,425.0  11,685.0     -588.3          interpolated
2026-02-28  11,773.3  12,450.0  11,723.3     -676.7          interpolated
2026-03-01  11,710.0  12,500.0  11,800.0     -790.0          BELOW BAND
2026-03-02  11,680.0  12,533.3  11,822.7     -853.3          BELOW BAND, interpolated
2026-03-03  11,650.0  12,566.7  11,845.3     -916.7       0  BELOW BAND
2026-03-04                                                   no readings through 2026-03-07
2026-03-08  11,960.0  12,733.3  11,958.7     -773.3  1.1 in
2026-03-09  12,240.0  12,766.7  11,981.3     -526.7   trace

Days below the lower band: 3 of 8 (1 interpolated)
  2026-03-01 to 2026-03-03  3 days

Gaps too long to fill: 1
  2026-03-04 to 2026-03-07  4 days

Conflicting readings: 1
  2026-03-01  kept      11,710  ann@dam.example  received 2026-03-02T15:40:03Z
              replaced  17,110  ann@dam.example  received 2026-03-01T16:05:41Z

Messages that couldn't be read in full: 1 of 6
  bob@dam.example  received 2026-03-05T17:12:55Z  "Gauge"
    the storage "78%" is in "%", but the curve is in "af"
