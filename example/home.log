2027-01-08T12:00:00 state living.shutter open
2027-01-08T12:00:00 state hall.light off
2027-01-08T12:00:00 sensor living.lux 9000
2027-01-08T12:00:00 sensor living.temperature 22.5

# The sun comes out, and the shutter darkens its own sensor.
2027-01-08T13:10:00 sensor living.lux 31000
2027-01-08T13:11:20 sensor living.temperature 23.5
2027-01-08T13:12:00 command living.shutter closed
2027-01-08T13:12:35 sensor living.lux 120
2027-01-08T13:12:35 command living.shutter open
2027-01-08T13:12:41 state living.shutter closed
2027-01-08T13:13:10 sensor living.lux 30500
2027-01-08T13:13:22 state living.shutter open
2027-01-08T13:15:11 command living.shutter closed
2027-01-08T13:15:13 state living.shutter closing
2027-01-08T13:15:24 switch living.rocker up
2027-01-08T13:15:26 state living.shutter opening
2027-01-08T13:15:39 state living.shutter open
2027-01-08T15:30:00 sensor living.lux 4000

# Somebody turns the hall light off, and walks away past the sensor.
2027-01-08T22:40:00 sensor hall.motion detected
2027-01-08T22:40:00 command hall.light on
2027-01-08T22:40:01 state hall.light on
2027-01-08T22:42:30 sensor hall.motion clear
2027-01-08T22:44:50 switch hall.button pressed
2027-01-08T22:44:51 state hall.light off
2027-01-08T22:44:54 sensor hall.motion detected
2027-01-08T22:44:54 command hall.light on
2027-01-08T22:44:55 state hall.light on

# This is when the canceled timer would have ended.
2027-01-08T22:47:30 command hall.light off
2027-01-08T22:47:31 state hall.light off
