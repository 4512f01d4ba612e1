town: Maple Falls

# No round is due on Saturday, so it's free for catching up.
crews work: Mon Tue Wed Thu Fri Sat
week starts: Sunday

round North trash: every Monday
round North recycling: every other Monday including 2027-01-04
round South trash: every Friday
round South recycling: every other Friday including 2027-01-15

# Delays cross New Year, so list the holidays on both sides of it.
holiday 2026-12-25: Christmas Day
holiday 2027-01-01: New Year's Day
holiday 2027-01-18: Martin Luther King Jr. Day
holiday 2027-05-31: Memorial Day
holiday 2027-07-05: Independence Day (observed)
holiday 2027-09-06: Labor Day
holiday 2027-11-25: Thanksgiving
holiday 2027-11-26: the day after Thanksgiving
holiday 2027-12-24: Christmas Eve
holiday 2027-12-25: Christmas Day
holiday 2027-12-31: New Year's Eve
holiday 2028-01-01: New Year's Day
