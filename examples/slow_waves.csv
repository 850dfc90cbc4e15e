school,east_km,north_km,arrival
Ashford Primary,0,0,2027-01-06T10:15:33.551Z
Birchwood High,31.2,4.5,2027-01-06T10:15:34.859Z
Cedar Lane,14,27.5,2027-01-06T10:15:37.088Z
Dale Academy,-22,12,2027-01-06T10:15:37.804Z
Elm Street,9.5,-34,2027-01-06T10:15:35.408Z
Fernhill,42,-21,2027-01-06T10:15:36.576Z
Glen Road,-15.5,-19,2027-01-06T10:15:36.020Z
Holly Park,16,-3,2027-01-06T10:15:32.584Z
