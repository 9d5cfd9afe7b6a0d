Advice at 2027-01-07T05:30:00Z. Speeds are crosswinds in m/s.

to_asia: 11.72 gusting 15.66, pavement wet
  motorcycle: stay closed
    needs 10 more calm minutes (has 0), below 9.00 gusting 14.00
    needs the sustained wind to drop
    needs the gusts to drop
  truck: stay closed
    needs 6 more calm minutes (has 4), below 13.00 gusting 18.00
  bus: REOPEN
  sensor west_tower: sheltered by a tower (4.79 gusting 8.27)
  sensor midspan_south: 11.72 gusting 15.66
  sensor east_tower: 11.16 gusting 14.78

to_europe: 11.16 gusting 14.78, pavement wet
  motorcycle: stay closed
    needs 10 more calm minutes (has 0), below 9.00 gusting 14.00
    needs a reading from midspan_north
    needs 1 more trusted sensor
    needs the sustained wind to drop
    needs the gusts to drop
  truck: stay closed
    needs 10 more calm minutes (has 0), below 13.00 gusting 18.00
    needs a reading from midspan_north
    needs 1 more trusted sensor
  bus: stay open (UNCONFIRMED: too little evidence)
  sensor west_tower: sheltered by a tower (4.79 gusting 8.27)
  sensor midspan_north: no reading
  sensor east_tower: 11.16 gusting 14.78
