#!/bin/sh
# Runs the built program on fifty years of ten-minute records, whose answer is known by arithmetic.
set -eu

python3 - <<'PY'
import datetime, json

# Each UTC day from 1975 to 2024 has a westerly gale from 12:00 to 13:00, and no records from 18:00
# to 18:30. The day before the study is on record too.
with open("wind.csv", "w") as wind:
    wind.write("time,speed,direction\n")
    day = datetime.date(1974, 12, 31)
    while day.year < 2025:
        wind.writelines(
            f"{day}T{m // 60:02}:{m % 60:02}:00Z,{22.5 if m // 60 == 12 else 7.3},270\n"
            for m in range(0, 1440, 10)
            if not 18 * 60 <= m < 18 * 60 + 30
        )
        day += datetime.timedelta(days=1)

with open("traffic.csv", "w") as traffic:
    traffic.write("class,hour,workday,holiday\n")
    traffic.writelines(f"{name},{hour},60,60\n" for name in ("car", "truck") for hour in range(24))

classes = {"car": {"limit": 30}, "truck": {"limit": 30, "sectors": [{"from": 225, "to": 315, "limit": 20}]}}
with open("plan.json", "w") as plan:
    json.dump({
        "period": {"first_day": "1975-01-01", "last_day": "2024-12-31"},
        "record_minutes": 10,
        "rush_hours": [7, 8],
        "policies": [{"name": "A", "calm_minutes": 30, "classes": classes}],
    }, plan)
PY

days=18263
cat > expected <<END
class,crossing,open_minutes,closed_minutes,unknown_minutes,percent_closed,vehicles_delayed,in_rush_minutes,with_ferry_minutes,closures,longest_minutes,may_be_longer
car,bridge (A),$((days * 1380)),0,$((days * 60)),0.00,0,0,,0,,
truck,bridge (A),$((days * 1290)),$((days * 90)),$((days * 60)),6.52,$((days * 90)),0,,$days,90,no
END
"$PROGRAM" plan.json wind.csv traffic.csv --csv > out
diff expected out

# The table for people has the same times, in hours.
"$PROGRAM" plan.json wind.csv traffic.csv > out
grep -q "^truck  bridge (A)  392654:30  27394:30  18263:00 " out

"$PROGRAM" plan.json wind.csv traffic.csv --csv --report closures > out
[ "$(wc -l < out)" -eq $((days + 1)) ]

"$PROGRAM" plan.json wind.csv traffic.csv --csv --report years > out
[ "$(grep -c ,good, out)" -eq 100 ]
grep -qx "truck,bridge (A),2024,good,$((366 * 1290)),$((366 * 90)),$((366 * 60)),6.52,$((366 * 90)),0,366,366" out

# The mean year has 365.26 days, and the first leap year is the worst.
cat > expected <<END
car,bridge (A),wind,50,0,21916,0,0,0.00,0.00,1975,0
truck,bridge (A),wind,50,32873,21916,32873,0,365.26,365.26,1976,$((366 * 90))
END
"$PROGRAM" plan.json wind.csv traffic.csv --csv --report mean > out
tail -n +2 out | diff expected -

# When the gaps are short, the calm period after each is open. Fifty years still have the same cover.
sed 's/"record_minutes"/"short_gap_minutes": 30, &/' plan.json > short.json
cat > expected <<END
car,bridge (A),$((days * 1410)),0,$((days * 30)),0.00,0,0,,0,,
truck,bridge (A),$((days * 1320)),$((days * 90)),$((days * 30)),6.38,$((days * 90)),0,,$days,90,no
END
"$PROGRAM" short.json wind.csv traffic.csv --csv > out
tail -n +2 out | diff expected -

cat > expected <<END
car,bridge (A),wind,50,0,10958,0,0,0.00,0.00,1975,0
truck,bridge (A),wind,50,32873,10958,32873,0,365.26,365.26,1976,$((366 * 90))
END
"$PROGRAM" short.json wind.csv traffic.csv --csv --report mean > out
tail -n +2 out | diff expected -

# A report that couldn't be written in full mustn't pass for a finished one.
if [ -w /dev/full ]; then
  code=0
  "$PROGRAM" plan.json wind.csv traffic.csv > /dev/full 2> complaint || code=$?
  [ "$code" -eq 3 ]
  grep -q "the output is incomplete" complaint
fi
