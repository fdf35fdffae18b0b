# One wearer's week: three nights in London, a night shift, and a flight to New York, where the
# clocks go back on Sunday.
zone   2027-10-31T12:00Z Europe/London

asleep 2027-10-31T23:05Z 2027-11-01T02:10Z
awake  2027-11-01T02:10Z 2027-11-01T02:25Z
asleep 2027-11-01T02:25Z 2027-11-01T07:00Z

asleep 2027-11-01T22:50Z 2027-11-01T23:55Z
awake  2027-11-01T23:55Z 2027-11-02T00:05Z
asleep 2027-11-02T00:05Z 2027-11-02T06:50Z

# The ring slipped off for part of this night.
asleep 2027-11-02T23:20Z 2027-11-03T07:10Z
off    2027-11-03T04:00Z 2027-11-03T04:40Z

# A nap before the night shift, and the day's sleep after it.
asleep 2027-11-03T16:00Z 2027-11-03T17:30Z
awake  2027-11-03T17:30Z 2027-11-04T08:30Z
asleep 2027-11-04T08:30Z 2027-11-04T14:00Z

# The ring spent this night on its charger.
off    2027-11-04T22:00Z 2027-11-05T08:00Z

zone   2027-11-05T19:00Z America/New_York
asleep 2027-11-05T21:00-04:00 2027-11-06T04:30-04:00

asleep 2027-11-06T22:30-04:00 2027-11-07T01:40-04:00
awake  2027-11-07T01:40-04:00 2027-11-07T01:05-05:00
asleep 2027-11-07T01:05-05:00 2027-11-07T06:00-05:00

# The phone uploaded a London night again, with New York's offset.
asleep 2027-11-01T20:05-04:00 2027-11-02T02:50-04:00
