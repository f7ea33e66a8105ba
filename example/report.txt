9 changes, 1 unexplained.

== Residents undoing rules

living.shutter: a resident undid rule "Keep the sun out", once
  2027-01-08 13:15:11  rule "Keep the sun out" set it to closed (line 15)
    13s later, a resident at living.rocker set it to open (line 17)

== Rules overriding residents

hall.light: rule "Hall light on" overrode a resident, once
  2027-01-08 22:44:50  a resident at hall.button set it to off (line 27)
    4s later, rule "Hall light on" set it to on (line 30)

== Rules fighting each other

living.shutter: rule "Let daylight in" reversed rule "Keep the sun out", once
  2027-01-08 13:12:00  rule "Keep the sun out" set it to closed (line 9)
    35s later, rule "Let daylight in" set it to open (line 11)

== Feedback loops

rule "Keep the sun out" -> rule "Let daylight in" -> rule "Keep the sun out"
  Went around once, from 2027-01-08 13:12:41 to 2027-01-08 13:15:13, starting with:
    2027-01-08 13:12:41  living.shutter open -> closed: rule "Keep the sun out"
    2027-01-08 13:13:22  living.shutter closed -> open: rule "Let daylight in"
    2027-01-08 13:15:13  living.shutter open -> closing: rule "Keep the sun out"
  The link through living.lux is inferred from an `affects` line in the rules.

== Stories

2027-01-08 13:12:41  living.shutter open -> closed: rule "Keep the sun out"
  13:10:00  living.lux went from 9000 to 31000 (line 7)
  13:12:00  rule "Keep the sun out" fired, as it does when living.lux is above 20000 for 2m
  13:12:00    if living.temperature is above 23: it was 23.5 (line 8)
  13:12:00    if time is between 10:00:00 and 18:00:00: it was 13:12:00
  13:12:00  the hub commanded living.shutter closed (line 9)
  13:12:41  living.shutter reported closed, 41s after it was told to (line 12)

2027-01-08 13:13:22  living.shutter closed -> open: rule "Let daylight in"
  13:10:00  living.lux went from 9000 to 31000 (line 7)
  13:12:00  rule "Keep the sun out" fired, as it does when living.lux is above 20000 for 2m
  13:12:00    if living.temperature is above 23: it was 23.5 (line 8)
  13:12:00    if time is between 10:00:00 and 18:00:00: it was 13:12:00
  13:12:00  the hub commanded living.shutter closed (line 9)
  13:12:35  living.lux went from 31000 to 120, probably because of living.shutter (line 10)
  13:12:35  rule "Let daylight in" fired, as it does when living.lux is below 500
  13:12:35    if time is between 08:00:00 and 16:00:00: it was 13:12:35
  13:12:35  the hub commanded living.shutter open (line 11)
  13:12:41  living.shutter reported closed, 41s after it was told to (line 12)
  13:13:22  living.shutter reported open, 47s after it was told to (line 14)

2027-01-08 13:15:13  living.shutter open -> closing: rule "Keep the sun out"
  13:10:00  living.lux went from 9000 to 31000 (line 7)
  13:12:00  rule "Keep the sun out" fired, as it does when living.lux is above 20000 for 2m
  13:12:00    if living.temperature is above 23: it was 23.5 (line 8)
  13:12:00    if time is between 10:00:00 and 18:00:00: it was 13:12:00
  13:12:00  the hub commanded living.shutter closed (line 9)
  13:12:35  living.lux went from 31000 to 120, probably because of living.shutter (line 10)
  13:12:35  rule "Let daylight in" fired, as it does when living.lux is below 500
  13:12:35    if time is between 08:00:00 and 16:00:00: it was 13:12:35
  13:12:35  the hub commanded living.shutter open (line 11)
  13:12:41  living.shutter reported closed, 41s after it was told to (line 12)
  13:13:10  living.lux went from 120 to 30500, probably because of living.shutter (line 13)
  13:13:22  living.shutter reported open, 47s after it was told to (line 14)
  13:15:10  rule "Keep the sun out" fired, as it does when living.lux is above 20000 for 2m
  13:15:10    if living.temperature is above 23: it was 23.5 (line 8)
  13:15:10    if time is between 10:00:00 and 18:00:00: it was 13:15:10
  13:15:11  the hub commanded living.shutter closed (line 15)
  13:15:13  living.shutter reported closing, on its way to closed (line 16)

2027-01-08 13:15:26  living.shutter closing -> opening: a resident at living.rocker
  13:15:24  a resident used living.rocker (up), wired to set living.shutter open (line 17)
  13:15:26  living.shutter reported opening, on its way to open (line 18)

2027-01-08 13:15:39  living.shutter opening -> open: a resident at living.rocker
  13:15:24  a resident used living.rocker (up), wired to set living.shutter open (line 17)
  13:15:39  living.shutter reported open, 15s after it was told to (line 19)

2027-01-08 22:40:01  hall.light off -> on: rule "Hall light on"
  22:40:00  hall.motion first read detected (line 23)
  22:40:00  rule "Hall light on" fired, as it does when hall.motion is detected
  22:40:00    if time is between 17:00:00 and 07:00:00: it was 22:40:00
  22:40:00  the hub commanded hall.light on (line 24)
  22:40:01  hall.light reported on, 1s after it was told to (line 25)

2027-01-08 22:44:51  hall.light on -> off: a resident at hall.button
  22:44:50  a resident used hall.button (pressed), wired to set hall.light off (line 27)
  22:44:51  hall.light reported off, 1s after it was told to (line 28)

2027-01-08 22:44:55  hall.light off -> on: rule "Hall light on"
  22:44:54  hall.motion went from clear to detected (line 29)
  22:44:54  rule "Hall light on" fired, as it does when hall.motion is detected
  22:44:54    if time is between 17:00:00 and 07:00:00: it was 22:44:54
  22:44:54  the hub commanded hall.light on (line 30)
  22:44:55  hall.light reported on, 1s after it was told to (line 31)

2027-01-08 22:47:31  hall.light on -> off: unexplained
  22:47:30  no rule or person accounts for the command hall.light off (line 34)
  22:47:30    no link to rule "Hall light off": its timer was canceled at 22:44:54, by hall.motion detected (line 29)
  22:47:31  hall.light reported off, 1s after it was told to (line 35)
