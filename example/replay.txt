Replay from 2027-01-07T05:21:00Z to 2027-01-07T05:30:00Z (10 minutes). Speeds are crosswinds in m/s.

2027-01-07T05:30:00Z to_asia bus: REOPEN

to_asia:
  motorcycle: 0 closures, barred 10 minutes (wind 10, gap 0, waiting 0), longest 10, unconfirmed 0
  truck: 0 closures, barred 10 minutes (wind 6, gap 0, waiting 4), longest 10, unconfirmed 0
  bus: 0 closures, barred 9 minutes (wind 0, gap 0, waiting 9), longest 9, unconfirmed 0
  barred at the end: motorcycle, truck

to_europe:
  motorcycle: 0 closures, barred 10 minutes (wind 10, gap 0, waiting 0), longest 10, unconfirmed 0
  truck: 0 closures, barred 10 minutes (wind 6, gap 2, waiting 2), longest 10, unconfirmed 0
  bus: 0 closures, barred 0 minutes (wind 0, gap 0, waiting 0), longest 0, unconfirmed 10
  barred at the end: motorcycle, truck
