zone   2027-03-01T12:00+01:00 Europe/Berlin
asleep 2027-03-01T23:00+01:00 2027-03-02T03:00+01:00
awake  2027-03-02T03:00+01:00 2027-03-02T03:10+01:00
asleep 2027-03-02T03:10+01:00 2027-03-02T07:00+01:00
asleep 2027-03-02T03:10+01:00 2027-03-02T07:00+01:00   # uploaded again
asleep 2027-03-02T14:00+01:00 2027-03-02T14:30+01:00
