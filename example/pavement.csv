time,direction,pavement
2027-01-07T08:21:00+03:00,to_asia,wet
2027-01-07T08:21:00+03:00,to_europe,wet
2027-01-07T08:22:00+03:00,to_asia,wet
2027-01-07T08:22:00+03:00,to_europe,wet
2027-01-07T08:23:00+03:00,to_asia,wet
2027-01-07T08:23:00+03:00,to_europe,wet
2027-01-07T08:24:00+03:00,to_asia,wet
2027-01-07T08:24:00+03:00,to_europe,wet
2027-01-07T08:25:00+03:00,to_asia,wet
2027-01-07T08:25:00+03:00,to_europe,wet
2027-01-07T08:26:00+03:00,to_asia,wet
2027-01-07T08:26:00+03:00,to_europe,wet
2027-01-07T08:27:00+03:00,to_asia,wet
2027-01-07T08:27:00+03:00,to_europe,wet
2027-01-07T08:28:00+03:00,to_asia,wet
2027-01-07T08:28:00+03:00,to_europe,wet
2027-01-07T08:29:00+03:00,to_asia,wet
2027-01-07T08:29:00+03:00,to_europe,wet
2027-01-07T08:30:00+03:00,to_asia,wet
2027-01-07T08:30:00+03:00,to_europe,wet
