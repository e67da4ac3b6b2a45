# drcall

Asks sites to cut their electricity use, fills refusals from reserves until a deadline, and always
honors each site's rest period.
