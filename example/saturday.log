TARE  2027-01-08T15:10:00-03:00 ABC1D23 13960kg
TEST  2027-01-08T06:30:00-03:00 QRS4E56 moisture=14.6% impurities=1% damage=2%
GROSS 2027-01-09T07:00:00-03:00 QRS4E56 SANTA-FE 40100kg
