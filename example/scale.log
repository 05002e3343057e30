GROSS 2027-01-08T06:10:00-03:00 ABC1D23 BOA-VISTA 42000kg
GROSS 2027-01-08T06:15:00-03:00 QRS4E56 SANTA-FE 39500kg
TEST  2027-01-08T06:20:00-03:00 ABC1D23 moisture=15.2% impurities=1.5% damage=3%
TARE  2027-01-08T06:55:00-03:00 ABC1D23 14000kg
TARE  2027-01-08T07:05:00-03:00 QRS4E56 13200kg
GROSS 2027-01-08T14:30:00-03:00 ABC1D23 BOA-VISTA 43100kg
TEST  2027-01-08T14:40:00-03:00 ABC1D23 moisture=13.8% impurities=0.9% damage=9.1%
TARE  2027-01-08T15:10:00-03:00 ABC1D23 13960kg
