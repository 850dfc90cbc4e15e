school,east_km,north_km,arrival
Ashford Primary,0,0,2027-01-06T10:15:32.868Z
Birchwood High,31.2,4.5,2027-01-06T10:15:34.022Z
Cedar Lane,-6.8,27.9,2027-01-06T10:15:36.896Z
Dale Academy,-21.4,-12.6,2027-01-06T10:15:35.913Z
Elm Street,9.7,-33.1,2027-01-06T10:15:34.530Z
Fernhill,16.5,-10.2,2027-01-06T10:15:31.740Z
Glen Road,28.4,-24,2027-01-06T10:15:34.476Z
