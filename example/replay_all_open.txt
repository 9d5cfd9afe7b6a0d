Replay from 2027-01-07T05:21:00Z to 2027-01-07T05:30:00Z (10 minutes). Speeds are crosswinds in m/s.

2027-01-07T05:21:00Z to_asia motorcycle: CLOSE
  because midspan_south read 16.55 gusting 20.49 at 2027-01-07T05:21:00Z, pavement wet, limit 12.00 gusting 17.00
2027-01-07T05:21:00Z to_asia truck: CLOSE
  because midspan_south read 16.55 gusting 20.49 at 2027-01-07T05:21:00Z, pavement wet, limit 16.00 gusting 21.00
2027-01-07T05:21:00Z to_europe motorcycle: CLOSE
  because midspan_north read 16.85 gusting 20.88 at 2027-01-07T05:21:00Z, pavement wet, limit 12.00 gusting 17.00
2027-01-07T05:21:00Z to_europe truck: CLOSE
  because midspan_north read 16.85 gusting 20.88 at 2027-01-07T05:21:00Z, pavement wet, limit 16.00 gusting 21.00

to_asia:
  motorcycle: 1 closure, barred 10 minutes (wind 10, gap 0, waiting 0), longest 10, unconfirmed 0
  truck: 1 closure, barred 10 minutes (wind 6, gap 0, waiting 4), longest 10, unconfirmed 0
  bus: 0 closures, barred 0 minutes (wind 0, gap 0, waiting 0), longest 0, unconfirmed 9
  barred at the end: motorcycle, truck

to_europe:
  motorcycle: 1 closure, barred 10 minutes (wind 10, gap 0, waiting 0), longest 10, unconfirmed 0
  truck: 1 closure, barred 10 minutes (wind 6, gap 2, waiting 2), longest 10, unconfirmed 0
  bus: 0 closures, barred 0 minutes (wind 0, gap 0, waiting 0), longest 0, unconfirmed 10
  barred at the end: motorcycle, truck
