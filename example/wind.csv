time,sensor,speed,gust,from
2027-01-07T08:21:00+03:00,west_tower,6.7,11.8,35
2027-01-07T08:21:00+03:00,east_tower,16.3,20.0,42
2027-01-07T08:21:00+03:00,midspan_south,16.8,20.8,40
2027-01-07T08:21:00+03:00,midspan_north,17.1,21.2,40
2027-01-07T08:22:00+03:00,west_tower,6.4,11.3,35
2027-01-07T08:22:00+03:00,east_tower,15.6,19.3,42
2027-01-07T08:22:00+03:00,midspan_south,16.1,20.1,40
2027-01-07T08:22:00+03:00,midspan_north,16.4,20.5,40
2027-01-07T08:23:00+03:00,west_tower,6.2,10.8,35
2027-01-07T08:23:00+03:00,east_tower,14.9,18.6,42
2027-01-07T08:23:00+03:00,midspan_south,15.4,19.4,40
2027-01-07T08:23:00+03:00,midspan_north,15.7,19.8,40
2027-01-07T08:24:00+03:00,west_tower,6.0,10.4,35
2027-01-07T08:24:00+03:00,east_tower,14.4,18.1,42
2027-01-07T08:24:00+03:00,midspan_south,14.9,18.9,40
2027-01-07T08:24:00+03:00,midspan_north,15.2,19.3,40
2027-01-07T08:25:00+03:00,west_tower,5.7,9.9,35
2027-01-07T08:25:00+03:00,east_tower,13.7,17.4,42
2027-01-07T08:25:00+03:00,midspan_south,14.2,18.2,40
2027-01-07T08:25:00+03:00,midspan_north,14.5,18.6,40
2027-01-07T08:26:00+03:00,west_tower,5.5,9.7,35
2027-01-07T08:26:00+03:00,east_tower,13.3,17.0,42
2027-01-07T08:26:00+03:00,midspan_south,13.8,17.8,40
2027-01-07T08:26:00+03:00,midspan_north,14.1,18.2,40
2027-01-07T08:27:00+03:00,west_tower,5.1,8.9,35
2027-01-07T08:27:00+03:00,east_tower,12.2,15.9,42
2027-01-07T08:27:00+03:00,midspan_south,12.7,16.7,40
2027-01-07T08:27:00+03:00,midspan_north,13.0,17.1,40
2027-01-07T08:28:00+03:00,west_tower,5.0,8.7,35
2027-01-07T08:28:00+03:00,east_tower,11.9,15.6,42
2027-01-07T08:28:00+03:00,midspan_south,12.4,16.4,40
2027-01-07T08:28:00+03:00,midspan_north,12.7,16.8,40
2027-01-07T08:29:00+03:00,west_tower,4.8,8.5,35
2027-01-07T08:29:00+03:00,east_tower,11.6,15.3,42
2027-01-07T08:29:00+03:00,midspan_south,12.1,16.1,40
2027-01-07T08:29:00+03:00,midspan_north,,,
2027-01-07T08:30:00+03:00,west_tower,4.8,8.3,35
2027-01-07T08:30:00+03:00,east_tower,11.4,15.1,42
2027-01-07T08:30:00+03:00,midspan_south,11.9,15.9,40
2027-01-07T08:30:00+03:00,midspan_north,,,
