[tv]
key 1: 3550 1650 500 400 400 1350 450 400 500 400 500 350 500 400 450 350 500 400 450 400 450 400 500 400 450 400 450 350 500 1250 500 350 500 400 500 350 500 400 400 400 500 350 500 350 500 400 500 400 500 1250 450 1250 500 1250 500 1250 450 400 500 350 500 350 550 350 500 350 500 350 500 400 450 350 500 1200 500 350 500 400 500 400 450 400 500 1250 500 1250 500 1200 550 1200 500 350 500 350 500 400 450 1250 500
key 2: 3500 1700 500 350 450 1250 500 350 500 400 450 400 450 400 450 400 450 450 400 400 500 350 500 350 450 400 500 400 500 1300 450 350 450 400 450 400 500 350 450 400 500 350 500 400 500 400 400 400 500 1250 500 1250 450 1200 500 1250 500 400 450 400 500 350 500 350 450 400 500 1200 500 350 450 1250 550 1300 400 400 500 1300 450 1300 450 350 550 350 500 1250 500 400 450 1250 450 400 450 1300 500 1150 550 1250 500
key 3: 3550 1600 500 400 450 1300 450 400 450 400 450 400 450 400 500 400 500 400 350 500 450 350 500 350 500 350 500 400 450 1250 500 400 450 400 450 400 500 350 500 350 500 400 450 350 500 450 450 400 500 1250 500 1250 550 1200 450 1250 500 400 500 350 450 350 500 400 500 350 550 1200 500 1250 450 400 450 1250 500 1250 450 1300 450 1200 500 350 450 400 500 350 450 1300 450 1250 500 1250 450 1250 450 1300 500 1200 500
key 4: 3500 1650 550 350 500 1200 500 400 500 400 450 450 450 400 500 350 450 400 500 350 450 400 500 350 500 400 500 400 500 1300 450 400 450 400 500 350 500 350 500 400 500 350 500 350 500 350 500 400 450 1300 500 1250 500 1250 500 1250 500 400 500 350 450 450 450 400 500 400 500 1250 450 1250 500 400 500 350 500 300 550 350 500 350 500 400 450 400 500 350 500 1300 450 400 450 400 500 350 500 350 500 1250 500
key 5: 3500 1700 450 400 500 1200 550 350 500 350 450 400 500 400 450 450 450 450 500 350 450 350 450 450 450 400 500 350 500 1200 550 350 450 400 450 400 450 400 500 400 450 400 450 400 550 350 450 400 450 1300 500 1250 500 1250 450 1250 450 400 500 350 500 350 500 350 500 400 450 350 500 400 450 1250 450 400 450 1250 450 1300 500 400 450 400 500 1300 450 1200 500 400 450 400 450 1300 450 1250 500 400 450 1250 450
key 6: 3550 1650 500 350 500 1250 500 350 450 400 450 350 500 400 500 350 500 400 500 350 500 400 450 400 450 400 500 400 500 1250 500 350 450 400 500 350 500 400 500 350 500 400 500 400 450 400 450 350 500 1250 450 1250 500 1200 500 1200 550 350 500 350 500 400 500 400 450 400 500 400 450 1250 500 1200 550 350 500 1200 450 1300 450 1300 450 450 450 1200 450 450 450 400 500 350 550 1250 500 1250 500 1250 500 1250 450
key 7: 3500 1700 450 400 450 1250 450 400 450 400 450 400 500 400 450 400 450 450 450 400 400 350 500 400 500 350 500 350 500 1250 500 400 450 350 500 350 450 400 500 350 550 300 500 400 450 450 450 400 500 1200 500 1250 450 1200 500 1250 500 350 500 400 500 400 450 400 400 400 500 1200 550 350 500 1250 450 1250 500 1200 500 1250 500 1250 450 350 550 350 500 1200 500 350 500 1250 500 1250 500 1250 450 1250 550 1250 500
key 8: 3500 1750 450 400 500 1200 500 350 550 350 450 400 450 350 450 450 450 400 450 400 450 400 500 400 500 350 500 350 500 1250 450 350 500 350 500 350 550 350 500 400 500 350 450 400 500 350 500 400 450 1300 500 1250 500 1250 450 1250 500 400 500 300 500 400 500 400 450 400 450 1250 500 1250 500 1300 450 400 500 400 400 400 500 1250 450 400 500 350 450 400 450 350 500 450 450 400 450 400 450 1250 500 1200 450
key 9: 3550 1650 500 400 450 1300 450 400 500 350 450 400 450 400 500 400 500 350 500 400 500 400 500 350 500 400 550 350 500 1250 450 400 450 400 450 400 500 350 500 400 500 300 500 400 450 400 500 400 500 1250 450 1200 550 1250 450 1200 500 350 500 400 500 350 500 400 450 400 450 1200 450 400 500 350 550 1200 500 400 500 1200 500 350 500 400 450 400 450 1250 450 1300 450 1250 500 400 500 1200 500 400 450 1250 500
key 10: 3500 1750 450 400 450 1300 500 400 450 350 500 300 550 350 550 350 500 350 500 400 500 350 500 400 450 350 500 400 450 1250 500 400 450 400 500 400 500 400 500 350 450 400 550 300 500 400 500 350 500 1250 450 1250 500 1250 450 1250 500 350 500 350 500 400 500 350 500 350 500 1250 450 1250 450 400 550 300 500 1200 500 350 500 1250 500 350 500 400 500 350 500 1250 450 350 500 1200 450 400 500 1250 550 1250 450
key 11: 3550 1650 500 350 500 1250 450 450 450 400 450 400 500 350 500 400 450 350 500 400 500 350 500 300 550 350 550 350 450 1250 500 350 450 400 500 350 500 350 500 400 500 350 500 400 450 400 500 350 500 1250 450 1250 500 1250 500 1200 500 400 500 450 450 350 500 400 500 400 500 1250 450 1250 450 350 500 450 400 1200 500 400 450 400 500 400 450 400 450 400 500 1200 500 400 500 1200 500 350 500 350 500 1250 500
key 12: 3500 1700 500 400 450 1250 450 400 500 400 450 400 450 400 500 350 450 400 450 400 450 350 450 400 500 350 500 400 450 1250 450 350 550 350 550 400 400 400 500 350 500 400 500 350 550 350 550 400 450 1250 450 1250 500 1200 500 1250 450 350 500 400 500 400 450 400 450 450 450 1250 500 1250 500 1250 500 1250 450 1300 500 1200 550 350 500 350 500 400 500 350 500 350 550 1200 450 1250 450 1250 500 350 500 1250 500
key 13: 3500 1700 500 400 450 1250 500 350 500 400 500 350 500 350 500 350 450 400 500 350 500 350 550 400 450 350 500 400 450 1300 500 350 500 350 500 350 500 450 400 400 450 450 450 400 500 400 500 300 500 1250 450 1250 500 1200 550 1200 450 400 500 350 450 450 500 350 450 400 500 400 500 400 500 1250 550 1200 500 1250 450 350 500 1250 550 300 500 1250 450 1250 450 400 500 1250 450 1200 500 350 500 1200 500 1200 500
key 14: 3500 1700 450 400 400 1300 450 350 500 400 450 400 450 350 500 400 500 400 450 350 500 400 450 400 550 350 500 350 550 1250 450 400 500 400 450 400 500 400 450 400 500 400 400 450 500 350 450 350 550 1200 500 1250 500 1250 500 1250 500 400 450 400 450 350 550 350 500 350 500 1250 450 1250 500 350 450 1300 450 350 500 400 450 400 500 350 500 300 550 350 500 1250 450 1200 500 400 450 450 450 350 500 1200 550
key 15: 3550 1650 450 400 450 1250 500 400 450 450 450 400 450 350 500 400 500 350 500 350 500 350 550 350 500 350 450 450 450 1250 500 350 500 400 500 450 450 400 450 400 500 450 450 350 550 350 450 400 450 1250 450 1300 450 1250 500 1250 500 350 450 400 500 350 500 400 500 350 500 1250 450 1250 500 450 500 1200 500 300 550 1200 450 1250 550 350 450 450 400 400 550 1200 500 1250 550 350 500 1250 450 1250 500 1200 500
key 16: 3600 1650 500 350 500 1200 500 400 450 400 500 400 450 400 500 350 450 400 450 400 550 350 500 350 500 350 500 400 450 1250 450 400 500 350 550 350 500 350 500 350 500 400 450 350 500 350 500 350 500 1250 450 1250 500 1200 500 1250 500 350 500 350 450 450 450 350 500 350 550 1200 550 1200 550 350 450 350 500 400 500 1200 500 400 450 400 450 400 450 450 400 1250 500 400 450 350 500 1300 450 400 450 1250 500
key 17: 3500 1700 450 400 500 1250 500 400 450 400 500 400 450 350 450 450 450 400 450 400 450 400 500 400 450 350 500 350 500 1300 400 400 450 400 500 350 450 400 450 350 450 350 500 350 500 400 500 350 450 1300 450 1250 500 1200 500 1250 450 400 450 450 450 400 450 400 500 350 550 350 450 1250 500 400 450 1300 450 1250 500 450 450 1200 500 400 450 1250 500 350 500 1200 550 1250 450 1250 500 350 500 1300 450 1300 450
key 18: 3500 1700 450 400 500 1200 550 350 450 400 450 400 500 400 450 400 450 400 500 350 500 400 500 400 450 400 500 400 500 1200 500 400 450 400 450 400 450 350 500 400 450 400 500 350 500 400 450 350 550 1200 500 1250 450 1250 500 1200 500 400 500 400 500 400 500 400 500 400 450 1250 450 400 450 400 450 400 450 350 500 1250 500 1250 500 400 550 300 500 1250 500 1250 450 400 450 400 450 1250 500 1300 450 1250 450
key 19: 3500 1650 450 450 450 1250 500 400 450 400 450 400 500 300 500 400 500 350 450 400 500 400 500 400 450 400 450 400 500 1200 550 350 500 400 450 350 500 400 500 350 450 450 400 400 500 400 400 450 450 1250 500 1250 500 1250 450 1250 500 350 500 350 500 350 500 400 500 350 450 400 500 400 500 350 500 1250 500 350 500 400 500 1250 500 400 450 1250 500 1250 450 1250 450 1250 500 400 500 300 500 1250 500 1250 500
key 20: 3500 1700 500 400 500 1250 500 350 450 450 450 350 500 350 500 400 450 400 500 350 500 400 450 400 500 400 450 350 500 1250 450 400 500 350 500 400 450 400 500 400 450 350 500 400 500 400 450 400 450 1250 500 1250 450 1250 400 1300 500 350 450 400 500 350 500 300 550 350 500 1250 550 1200 500 350 450 400 500 350 500 350 500 1200 500 400 500 350 500 350 500 1250 450 400 500 350 500 400 450 1300 450 1250 450
power on: 3456 1728 432 432 432 1296 432 432 432 432 432 432 432 432 432 432 432 432 432 432 432 432 432 432 432 432 432 432 432 1296 432 432 432 432 432 432 432 432 432 432 432 432 432 432 432 432 432 432 432 1296 432 1296 432 1296 432 1296 432 432 432 432 432 432 432 432 432 432 432 1296 432 432 432 432 432 1296 432 1296 432 432 432 432 432 1296 432 432 432 1296 432 1296 432 1296 432 1296 432 432 432 432 432 432 432
power off: 3456 1728 432 432 432 1296 432 432 432 432 432 432 432 432 432 432 432 432 432 432 432 432 432 432 432 432 432 432 432 1296 432 432 432 432 432 432 432 432 432 432 432 432 432 432 432 432 432 432 432 1296 432 1296 432 1296 432 1296 432 432 432 432 432 432 432 432 432 432 432 432 432 432 432 432 432 1296 432 1296 432 432 432 432 432 1296 432 1296 432 1296 432 1296 432 1296 432 1296 432 432 432 432 432 432 432
