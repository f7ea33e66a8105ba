# The Bergs say that the shutter closes by itself, and that the hall light won't stay off.

device living.shutter
  reports within 90s
  passes closing before closed
  passes opening before open
  affects living.lux within 1m

switch living.rocker
  up sets living.shutter to open
  down sets living.shutter to closed

switch hall.button
  pressed toggles hall.light

rule Keep the sun out
  when living.lux is above 20000 for 2m
  if living.temperature is above 23
  if time is between 10:00 and 18:00
  set living.shutter to closed

rule Let daylight in
  when living.lux is below 500
  if time is between 08:00 and 16:00
  set living.shutter to open

rule Hall light on
  when hall.motion is detected
  if time is between 17:00 and 07:00
  set hall.light to on

rule Hall light off
  when hall.motion is clear
  wait 5m
  cancel when hall.motion is detected
  set hall.light to off
