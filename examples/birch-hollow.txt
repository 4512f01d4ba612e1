town: Birch Hollow
week starts: Sunday

# No round is due on Saturday, so it's free for catching up.
crews work: Mon Tue Wed Thu Fri Sat

round Trash: every Friday
round Recycling: every other Monday including 2027-01-04

holiday every January 1 observed nearest weekday: New Year's Day
holiday 2 days before every Easter: Good Friday
holiday every July 4 observed Monday if Sunday: Independence Day
holiday every fourth Thursday in November: Thanksgiving
holiday every December 25: Christmas Day
