[fan]
speed 1: 9000 4500 560 560 560 560 560 1690 560 560 560 560 560 560 560 560 560 560 560 1690 560 1690 560 560 560 1690 560 1690 560 1690 560 1690 560 1690 560 560 560 560 560 560 560 560 560 560 560 560 560 560 560 560 560 1690 560 1690 560 1690 560 1690 560 1690 560 1690 560 1690 560 1690 560 1690
speed 2: 9000 4500 560 560 560 560 560 1690 560 560 560 560 560 560 560 560 560 560 560 1690 560 1690 560 560 560 1690 560 1690 560 1690 560 1690 560 1690 560 1690 560 560 560 560 560 560 560 560 560 560 560 560 560 560 560 560 560 1690 560 1690 560 1690 560 1690 560 1690 560 1690 560 1690 560 1690
speed 3: 9000 4500 560 560 560 560 560 1690 560 560 560 560 560 560 560 560 560 560 560 1690 560 1690 560 560 560 1690 560 1690 560 1690 560 1690 560 1690 560 560 560 1690 560 560 560 560 560 560 560 560 560 560 560 560 560 1690 560 560 560 1690 560 1690 560 1690 560 1690 560 1690 560 1690 560 1690
speed 4: 9000 4500 560 560 560 560 560 1690 560 560 560 560 560 560 560 560 560 560 560 1690 560 1690 560 560 560 1690 560 1690 560 1690 560 1690 560 1690 560 1690 560 1690 560 560 560 560 560 560 560 560 560 560 560 560 560 560 560 560 560 1690 560 1690 560 1690 560 1690 560 1690 560 1690 560 1690
