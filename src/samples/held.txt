[tv]
up: 2400 600 600 600 600 600 600 600 600 600 1200 600 600 600 600 600 1200 600 600 600 600 600 600 600 600 27000 2400 600 600 600 600 600 600 600 600 600 1200 600 600 600 600 600 1200 600 600 600 600 600 600 600 600 27000 2400 600 600 600 600 600 600 600 600 600 1200 600 600 600 600 600 1200 600 600 600 600 600 600 600 600 27000
down: 2400 600 1200 600 600 600 600 600 600 600 1200 600 600 600 600 600 1200 600 600 600 600 600 600 600 600 26400 2400 600 1200 600 600 600 600 600 600 600 1200 600 600 600 600 600 1200 600 600 600 600 600 600 600 600 26400 2400 600 1200 600 600 600 600 600 600 600 1200 600 600 600 600 600 1200 600 600 600 600 600 600 600 600 26400
left: 2400 600 600 600 1200 600 1200 600 600 600 1200 600 600 600 600 600 1200 600 600 600 600 600 600 600 600 25800 2400 600 600 600 1200 600 1200 600 600 600 1200 600 600 600 600 600 1200 600 600 600 600 600 600 600 600 25800 2400 600 600 600 1200 600 1200 600 600 600 1200 600 600 600 600 600 1200 600 600 600 600 600 600 600 600 25800
right: 2400 600 1200 600 1200 600 1200 600 600 600 1200 600 600 600 600 600 1200 600 600 600 600 600 600 600 600 25200 2400 600 1200 600 1200 600 1200 600 600 600 1200 600 600 600 600 600 1200 600 600 600 600 600 600 600 600 25200 2400 600 1200 600 1200 600 1200 600 600 600 1200 600 600 600 600 600 1200 600 600 600 600 600 600 600 600 25200
