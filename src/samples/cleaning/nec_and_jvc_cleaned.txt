[lounge]
tv 1: 9000 4500 560 560 560 560 560 560 560 1690 560 1690 560 560 560 560 560 560 560 1690 560 1690 560 1690 560 560 560 560 560 1690 560 1690 560 1690 560 1690 560 1690 560 560 560 1690 560 560 560 1690 560 1690 560 560 560 560 560 560 560 1690 560 560 560 1690 560 560 560 560 560 1690 560
tv 2: 9000 4500 560 560 560 560 560 560 560 1690 560 1690 560 560 560 560 560 560 560 1690 560 1690 560 1690 560 560 560 560 560 1690 560 1690 560 1690 560 560 560 1690 560 560 560 1690 560 560 560 560 560 560 560 560 560 1690 560 560 560 1690 560 560 560 1690 560 1690 560 1690 560 1690 560
tv 3: 9000 4500 560 560 560 560 560 560 560 1690 560 1690 560 560 560 560 560 560 560 1690 560 1690 560 1690 560 560 560 560 560 1690 560 1690 560 1690 560 560 560 1690 560 560 560 560 560 560 560 560 560 1690 560 560 560 1690 560 560 560 1690 560 1690 560 1690 560 1690 560 560 560 1690 560
tv 4: 9000 4500 560 560 560 560 560 560 560 1690 560 1690 560 560 560 560 560 560 560 1690 560 1690 560 1690 560 560 560 560 560 1690 560 1690 560 1690 560 560 560 560 560 1690 560 1690 560 1690 560 1690 560 1690 560 560 560 1690 560 1690 560 560 560 560 560 560 560 560 560 560 560 1690 560
tv 5: 9000 4500 560 560 560 560 560 560 560 1690 560 1690 560 560 560 560 560 560 560 1690 560 1690 560 1690 560 560 560 560 560 1690 560 1690 560 1690 560 1690 560 1690 560 1690 560 560 560 560 560 1690 560 1690 560 560 560 560 560 560 560 560 560 1690 560 1690 560 560 560 560 560 1690 560
tv 6: 9000 4500 560 560 560 560 560 560 560 1690 560 1690 560 560 560 560 560 560 560 1690 560 1690 560 1690 560 560 560 560 560 1690 560 1690 560 1690 560 1690 560 560 560 1690 560 1690 560 560 560 560 560 1690 560 560 560 560 560 1690 560 560 560 560 560 1690 560 1690 560 560 560 1690 560
tv 7: 9000 4500 560 560 560 560 560 560 560 1690 560 1690 560 560 560 560 560 560 560 1690 560 1690 560 1690 560 560 560 560 560 1690 560 1690 560 1690 560 560 560 1690 560 560 560 1690 560 1690 560 1690 560 1690 560 560 560 1690 560 560 560 1690 560 560 560 560 560 560 560 560 560 1690 560
tv 8: 9000 4500 560 560 560 560 560 560 560 1690 560 1690 560 560 560 560 560 560 560 1690 560 1690 560 1690 560 560 560 560 560 1690 560 1690 560 1690 560 1690 560 1690 560 560 560 1690 560 1690 560 560 560 1690 560 560 560 560 560 560 560 1690 560 560 560 560 560 1690 560 560 560 1690 560
tv 9: 9000 4500 560 560 560 560 560 560 560 1690 560 1690 560 560 560 560 560 560 560 1690 560 1690 560 1690 560 560 560 560 560 1690 560 1690 560 1690 560 1690 560 1690 560 1690 560 560 560 1690 560 1690 560 560 560 560 560 560 560 560 560 560 560 1690 560 560 560 560 560 1690 560 1690 560
tv 10: 9000 4500 560 560 560 560 560 560 560 1690 560 1690 560 560 560 560 560 560 560 1690 560 1690 560 1690 560 560 560 560 560 1690 560 1690 560 1690 560 1690 560 1690 560 560 560 560 560 560 560 1690 560 560 560 560 560 560 560 560 560 1690 560 1690 560 1690 560 560 560 1690 560 1690 560
tv 11: 9000 4500 560 560 560 560 560 560 560 1690 560 1690 560 560 560 560 560 560 560 1690 560 1690 560 1690 560 560 560 560 560 1690 560 1690 560 1690 560 560 560 560 560 560 560 1690 560 560 560 560 560 1690 560 560 560 1690 560 1690 560 1690 560 560 560 1690 560 1690 560 560 560 1690 560
tv 12: 9000 4500 560 560 560 560 560 560 560 1690 560 1690 560 560 560 560 560 560 560 1690 560 1690 560 1690 560 560 560 560 560 1690 560 1690 560 1690 560 560 560 560 560 560 560 1690 560 1690 560 560 560 560 560 560 560 1690 560 1690 560 1690 560 560 560 560 560 1690 560 1690 560 1690 560
tv 13: 9000 4500 560 560 560 560 560 560 560 1690 560 1690 560 560 560 560 560 560 560 1690 560 1690 560 1690 560 560 560 560 560 1690 560 1690 560 1690 560 560 560 560 560 560 560 560 560 560 560 560 560 1690 560 560 560 1690 560 1690 560 1690 560 1690 560 1690 560 1690 560 560 560 1690 560
tv 14: 9000 4500 560 560 560 560 560 560 560 1690 560 1690 560 560 560 560 560 560 560 1690 560 1690 560 1690 560 560 560 560 560 1690 560 1690 560 1690 560 1690 560 560 560 1690 560 560 560 560 560 1690 560 560 560 560 560 560 560 1690 560 560 560 1690 560 1690 560 560 560 1690 560 1690 560
tv 15: 9000 4500 560 560 560 560 560 560 560 1690 560 1690 560 560 560 560 560 560 560 1690 560 1690 560 1690 560 560 560 560 560 1690 560 1690 560 1690 560 1690 560 1690 560 1690 560 1690 560 560 560 560 560 1690 560 560 560 560 560 560 560 560 560 560 560 1690 560 1690 560 560 560 1690 560
tv 16: 9000 4500 560 560 560 560 560 560 560 1690 560 1690 560 560 560 560 560 560 560 1690 560 1690 560 1690 560 560 560 560 560 1690 560 1690 560 1690 560 1690 560 560 560 560 560 1690 560 1690 560 560 560 560 560 560 560 560 560 1690 560 1690 560 560 560 560 560 1690 560 1690 560 1690 560
tv 17: 9000 4500 560 560 560 560 560 560 560 1690 560 1690 560 560 560 560 560 560 560 1690 560 1690 560 1690 560 560 560 560 560 1690 560 1690 560 1690 560 560 560 1690 560 560 560 560 560 1690 560 560 560 560 560 560 560 1690 560 560 560 1690 560 1690 560 560 560 1690 560 1690 560 1690 560
tv 18: 9000 4500 560 560 560 560 560 560 560 1690 560 1690 560 560 560 560 560 560 560 1690 560 1690 560 1690 560 560 560 560 560 1690 560 1690 560 1690 560 560 560 560 560 1690 560 560 560 1690 560 560 560 1690 560 560 560 1690 560 1690 560 560 560 1690 560 560 560 1690 560 560 560 1690 560
tv 19: 9000 4500 560 560 560 560 560 560 560 1690 560 1690 560 560 560 560 560 560 560 1690 560 1690 560 1690 560 560 560 560 560 1690 560 1690 560 1690 560 560 560 560 560 560 560 1690 560 1690 560 1690 560 1690 560 560 560 1690 560 1690 560 1690 560 560 560 560 560 560 560 560 560 1690 560
tv 20: 9000 4500 560 560 560 560 560 560 560 1690 560 1690 560 560 560 560 560 560 560 1690 560 1690 560 1690 560 560 560 560 560 1690 560 1690 560 1690 560 560 560 1690 560 560 560 1690 560 1690 560 560 560 1690 560 560 560 1690 560 560 560 1690 560 560 560 560 560 1690 560 560 560 1690 560
tv 21: 9000 4500 560 560 560 560 560 560 560 1690 560 1690 560 560 560 560 560 560 560 1690 560 1690 560 1690 560 560 560 560 560 1690 560 1690 560 1690 560 1690 560 1690 560 1690 560 1690 560 560 560 1690 560 1690 560 560 560 560 560 560 560 560 560 560 560 1690 560 560 560 560 560 1690 560
amp 1: 8400 4200 526 1578 526 526 526 526 526 1578 526 526 526 526 526 526 526 526 526 526 526 526 526 526 526 1578 526 526 526 526 526 526 526 526 526
amp 2: 8400 4200 526 1578 526 526 526 526 526 1578 526 526 526 526 526 526 526 526 526 526 526 1578 526 526 526 526 526 526 526 1578 526 1578 526 526 526
amp 3: 8400 4200 526 1578 526 526 526 526 526 1578 526 526 526 526 526 526 526 526 526 1578 526 526 526 1578 526 1578 526 1578 526 526 526 526 526 526 526
