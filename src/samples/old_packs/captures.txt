[nec]
key 1: 9000 4500 560 1690 560 560 560 1690 560 560 560 560 560 560 560 560 560 560 560 560 560 1690 560 560 560 1690 560 1690 560 1690 560 1690 560 1690 560 1690 560 560 560 560 560 560 560 560 560 560 560 560 560 560 560 560 560 1690 560 1690 560 1690 560 1690 560 1690 560 1690 560 1690 560
key 2: 9000 4500 560 1690 560 560 560 1690 560 560 560 560 560 560 560 560 560 560 560 560 560 1690 560 560 560 1690 560 1690 560 1690 560 1690 560 1690 560 560 560 1690 560 560 560 560 560 560 560 560 560 560 560 560 560 1690 560 560 560 1690 560 1690 560 1690 560 1690 560 1690 560 1690 560 40020 9000 2250 560
key 7: 9000 4500 560 1690 560 560 560 1690 560 560 560 560 560 560 560 560 560 560 560 560 560 1690 560 560 560 1690 560 1690 560 1690 560 1690 560 1690 560 1690 560 1690 560 1690 560 560 560 560 560 560 560 560 560 560 560 560 560 560 560 560 560 1690 560 1690 560 1690 560 1690 560 1690 560
key 12: 9000 4500 560 1690 560 560 560 1690 560 560 560 560 560 560 560 560 560 560 560 560 560 1690 560 560 560 1690 560 1690 560 1690 560 1690 560 1690 560 560 560 560 560 1690 560 1690 560 560 560 560 560 560 560 560 560 1690 560 1690 560 560 560 560 560 1690 560 1690 560 1690 560 1690 560 40020 9000 2250 560 96190 9000 2250 560
key 61: 9000 4500 560 1690 560 560 560 1690 560 560 560 560 560 560 560 560 560 560 560 560 560 1690 560 560 560 1690 560 1690 560 1690 560 1690 560 1690 560 1690 560 560 560 1690 560 1690 560 1690 560 1690 560 560 560 560 560 560 560 1690 560 560 560 560 560 560 560 560 560 1690 560 1690 560
[sony]
key 1: 2400 600 1200 600 600 600 600 600 600 600 600 600 600 600 600 600 1200 600 600 600 1200 600 600 600 600 600 600 600 600 600 600 22800 2400 600 1200 600 600 600 600 600 600 600 600 600 600 600 600 600 1200 600 600 600 1200 600 600 600 600 600 600 600 600 600 600
key 2: 2400 600 600 600 1200 600 600 600 600 600 600 600 600 600 600 600 1200 600 600 600 1200 600 600 600 600 600 600 600 600 600 600 22800 2400 600 600 600 1200 600 600 600 600 600 600 600 600 600 600 600 1200 600 600 600 1200 600 600 600 600 600 600 600 600 600 600 22800 2400 600 600 600 1200 600 600 600 600 600 600 600 600 600 600 600 1200 600 600 600 1200 600 600 600 600 600 600 600 600 600 600
key 7: 2400 600 1200 600 1200 600 1200 600 600 600 600 600 600 600 600 600 1200 600 600 600 1200 600 600 600 600 600 600 600 600 600 600 21600 2400 600 1200 600 1200 600 1200 600 600 600 600 600 600 600 600 600 1200 600 600 600 1200 600 600 600 600 600 600 600 600 600 600
key 12: 2400 600 600 600 600 600 1200 600 1200 600 600 600 600 600 600 600 1200 600 600 600 1200 600 600 600 600 600 600 600 600 600 600 22200 2400 600 600 600 600 600 1200 600 1200 600 600 600 600 600 600 600 1200 600 600 600 1200 600 600 600 600 600 600 600 600 600 600 22200 2400 600 600 600 600 600 1200 600 1200 600 600 600 600 600 600 600 1200 600 600 600 1200 600 600 600 600 600 600 600 600 600 600 22200 2400 600 600 600 600 600 1200 600 1200 600 600 600 600 600 600 600 1200 600 600 600 1200 600 600 600 600 600 600 600 600 600 600
key 61: 2400 600 1200 600 600 600 1200 600 1200 600 1200 600 1200 600 600 600 1200 600 600 600 1200 600 600 600 600 600 600 600 600 600 600 20400 2400 600 1200 600 600 600 1200 600 1200 600 1200 600 1200 600 600 600 1200 600 600 600 1200 600 600 600 600 600 600 600 600 600 600
[panasonic]
key 1: 3456 1728 432 432 432 1296 432 432 432 432 432 432 432 432 432 432 432 432 432 432 432 432 432 432 432 432 432 432 432 1296 432 432 432 432 432 432 432 432 432 432 432 432 432 432 432 432 432 432 432 1296 432 1296 432 432 432 1296 432 432 432 432 432 432 432 432 432 432 432 1296 432 432 432 432 432 432 432 432 432 432 432 432 432 432 432 432 432 432 432 1296 432 432 432 432 432 432 432 432 432 1296 432
key 2: 3456 1728 432 432 432 1296 432 432 432 432 432 432 432 432 432 432 432 432 432 432 432 432 432 432 432 432 432 432 432 1296 432 432 432 432 432 432 432 432 432 432 432 432 432 432 432 432 432 432 432 1296 432 1296 432 432 432 1296 432 432 432 432 432 432 432 432 432 432 432 432 432 1296 432 432 432 432 432 432 432 432 432 432 432 432 432 1296 432 1296 432 1296 432 432 432 432 432 432 432 432 432 1296 432 74700 3456 1728 432 432 432 1296 432 432 432 432 432 432 432 432 432 432 432 432 432 432 432 432 432 432 432 432 432 432 432 1296 432 432 432 432 432 432 432 432 432 432 432 432 432 432 432 432 432 432 432 1296 432 1296 432 432 432 1296 432 432 432 432 432 432 432 432 432 432 432 432 432 1296 432 432 432 432 432 432 432 432 432 432 432 432 432 1296 432 1296 432 1296 432 432 432 432 432 432 432 432 432 1296 432
key 7: 3456 1728 432 432 432 1296 432 432 432 432 432 432 432 432 432 432 432 432 432 432 432 432 432 432 432 432 432 432 432 1296 432 432 432 432 432 432 432 432 432 432 432 432 432 432 432 432 432 432 432 1296 432 1296 432 432 432 1296 432 432 432 432 432 432 432 432 432 432 432 1296 432 1296 432 1296 432 432 432 432 432 432 432 432 432 432 432 432 432 1296 432 432 432 432 432 432 432 432 432 432 432 1296 432
key 12: 3456 1728 432 432 432 1296 432 432 432 432 432 432 432 432 432 432 432 432 432 432 432 432 432 432 432 432 432 432 432 1296 432 432 432 432 432 432 432 432 432 432 432 432 432 432 432 432 432 432 432 1296 432 1296 432 432 432 1296 432 432 432 432 432 432 432 432 432 432 432 432 432 432 432 1296 432 1296 432 432 432 432 432 432 432 432 432 1296 432 432 432 432 432 1296 432 432 432 432 432 432 432 1296 432 74700 3456 1728 432 432 432 1296 432 432 432 432 432 432 432 432 432 432 432 432 432 432 432 432 432 432 432 432 432 432 432 1296 432 432 432 432 432 432 432 432 432 432 432 432 432 432 432 432 432 432 432 1296 432 1296 432 432 432 1296 432 432 432 432 432 432 432 432 432 432 432 432 432 432 432 1296 432 1296 432 432 432 432 432 432 432 432 432 1296 432 432 432 432 432 1296 432 432 432 432 432 432 432 1296 432 74700 3456 1728 432 432 432 1296 432 432 432 432 432 432 432 432 432 432 432 432 432 432 432 432 432 432 432 432 432 432 432 1296 432 432 432 432 432 432 432 432 432 432 432 432 432 432 432 432 432 432 432 1296 432 1296 432 432 432 1296 432 432 432 432 432 432 432 432 432 432 432 432 432 432 432 1296 432 1296 432 432 432 432 432 432 432 432 432 1296 432 432 432 432 432 1296 432 432 432 432 432 432 432 1296 432
key 61: 3456 1728 432 432 432 1296 432 432 432 432 432 432 432 432 432 432 432 432 432 432 432 432 432 432 432 432 432 432 432 1296 432 432 432 432 432 432 432 432 432 432 432 432 432 432 432 432 432 432 432 1296 432 1296 432 432 432 1296 432 432 432 432 432 432 432 432 432 432 432 1296 432 432 432 1296 432 1296 432 1296 432 1296 432 432 432 432 432 432 432 432 432 432 432 1296 432 1296 432 1296 432 432 432 1296 432
[rc5]
key 1: 889 889 1778 889 889 889 889 1778 1778 1778 1778 889 889 889 889 889 889 889 889 1778 889
key 2: 889 889 1778 889 889 889 889 1778 1778 1778 1778 889 889 889 889 889 889 1778 1778 90664 889 889 1778 889 889 889 889 1778 1778 1778 1778 889 889 889 889 889 889 1778 1778
key 7: 889 889 1778 889 889 889 889 1778 1778 1778 1778 889 889 889 889 1778 889 889 889 889 889
key 12: 889 889 1778 889 889 889 889 1778 1778 1778 1778 889 889 1778 889 889 1778 889 889 90664 889 889 1778 889 889 889 889 1778 1778 1778 1778 889 889 1778 889 889 1778 889 889 90664 889 889 1778 889 889 889 889 1778 1778 1778 1778 889 889 1778 889 889 1778 889 889
key 61: 889 889 1778 889 889 889 889 1778 1778 1778 889 889 889 889 889 889 889 889 1778 1778 889
[rc6]
key 1: 2664 888 444 888 444 444 444 444 444 888 888 444 444 444 444 444 444 444 444 444 888 888 888 888 444 444 444 444 444 444 444 444 444 444 444 444 888
key 2: 2664 888 444 888 444 444 444 444 444 888 888 444 444 444 444 444 444 444 444 444 888 888 888 888 444 444 444 444 444 444 444 444 444 444 888 888 444 83579 2664 888 444 888 444 444 444 444 444 888 888 444 444 444 444 444 444 444 444 444 888 888 888 888 444 444 444 444 444 444 444 444 444 444 888 888 444
key 7: 2664 888 444 888 444 444 444 444 444 888 888 444 444 444 444 444 444 444 444 444 888 888 888 888 444 444 444 444 444 444 444 444 888 444 444 444 444
key 12: 2664 888 444 888 444 444 444 444 444 888 888 444 444 444 444 444 444 444 444 444 888 888 888 888 444 444 444 444 444 444 888 444 444 888 444 444 444 83579 2664 888 444 888 444 444 444 444 444 888 888 444 444 444 444 444 444 444 444 444 888 888 888 888 444 444 444 444 444 444 888 444 444 888 444 444 444 83579 2664 888 444 888 444 444 444 444 444 888 888 444 444 444 444 444 444 444 444 444 888 888 888 888 444 444 444 444 444 444 888 444 444 888 444 444 444
key 61: 2664 888 444 888 444 444 444 444 444 888 888 444 444 444 444 444 444 444 444 444 888 888 888 888 444 444 888 444 444 444 444 444 444 888 888
[samsung]
key 1: 4500 4500 560 1690 560 560 560 1690 560 560 560 560 560 560 560 560 560 560 560 1690 560 560 560 1690 560 560 560 560 560 560 560 560 560 560 560 1690 560 560 560 560 560 560 560 560 560 560 560 560 560 560 560 560 560 1690 560 1690 560 1690 560 1690 560 1690 560 1690 560 1690 560
key 2: 4500 4500 560 1690 560 560 560 1690 560 560 560 560 560 560 560 560 560 560 560 1690 560 560 560 1690 560 560 560 560 560 560 560 560 560 560 560 560 560 1690 560 560 560 560 560 560 560 560 560 560 560 560 560 1690 560 560 560 1690 560 1690 560 1690 560 1690 560 1690 560 1690 560 49040 4500 4500 560 1690 560 560 560 1690 560 560 560 560 560 560 560 560 560 560 560 1690 560 560 560 1690 560 560 560 560 560 560 560 560 560 560 560 560 560 1690 560 560 560 560 560 560 560 560 560 560 560 560 560 1690 560 560 560 1690 560 1690 560 1690 560 1690 560 1690 560 1690 560
key 7: 4500 4500 560 1690 560 560 560 1690 560 560 560 560 560 560 560 560 560 560 560 1690 560 560 560 1690 560 560 560 560 560 560 560 560 560 560 560 1690 560 1690 560 1690 560 560 560 560 560 560 560 560 560 560 560 560 560 560 560 560 560 1690 560 1690 560 1690 560 1690 560 1690 560
key 12: 4500 4500 560 1690 560 560 560 1690 560 560 560 560 560 560 560 560 560 560 560 1690 560 560 560 1690 560 560 560 560 560 560 560 560 560 560 560 560 560 560 560 1690 560 1690 560 560 560 560 560 560 560 560 560 1690 560 1690 560 560 560 560 560 1690 560 1690 560 1690 560 1690 560 49040 4500 4500 560 1690 560 560 560 1690 560 560 560 560 560 560 560 560 560 560 560 1690 560 560 560 1690 560 560 560 560 560 560 560 560 560 560 560 560 560 560 560 1690 560 1690 560 560 560 560 560 560 560 560 560 1690 560 1690 560 560 560 560 560 1690 560 1690 560 1690 560 1690 560 49040 4500 4500 560 1690 560 560 560 1690 560 560 560 560 560 560 560 560 560 560 560 1690 560 560 560 1690 560 560 560 560 560 560 560 560 560 560 560 560 560 560 560 1690 560 1690 560 560 560 560 560 560 560 560 560 1690 560 1690 560 560 560 560 560 1690 560 1690 560 1690 560 1690 560
key 61: 4500 4500 560 1690 560 560 560 1690 560 560 560 560 560 560 560 560 560 560 560 1690 560 560 560 1690 560 560 560 560 560 560 560 560 560 560 560 1690 560 560 560 1690 560 1690 560 1690 560 1690 560 560 560 560 560 560 560 1690 560 560 560 560 560 560 560 560 560 1690 560 1690 560
[sharp]
key 1: 320 1680 320 680 320 1680 320 680 320 680 320 1680 320 680 320 680 320 680 320 680 320 680 320 680 320 680 320 1680 320 680 320 40000 320 1680 320 680 320 1680 320 680 320 680 320 680 320 1680 320 1680 320 1680 320 1680 320 1680 320 1680 320 1680 320 680 320 1680 320
key 2: 320 1680 320 680 320 1680 320 680 320 680 320 680 320 1680 320 680 320 680 320 680 320 680 320 680 320 680 320 1680 320 680 320 40000 320 1680 320 680 320 1680 320 680 320 680 320 1680 320 680 320 1680 320 1680 320 1680 320 1680 320 1680 320 1680 320 680 320 1680 320 40000 320 1680 320 680 320 1680 320 680 320 680 320 680 320 1680 320 680 320 680 320 680 320 680 320 680 320 680 320 1680 320 680 320
key 7: 320 1680 320 680 320 1680 320 680 320 680 320 1680 320 1680 320 1680 320 680 320 680 320 680 320 680 320 680 320 1680 320 680 320 40000 320 1680 320 680 320 1680 320 680 320 680 320 680 320 680 320 680 320 1680 320 1680 320 1680 320 1680 320 1680 320 680 320 1680 320
key 12: 320 1680 320 680 320 1680 320 680 320 680 320 680 320 680 320 1680 320 1680 320 680 320 680 320 680 320 680 320 1680 320 680 320 40000 320 1680 320 680 320 1680 320 680 320 680 320 1680 320 1680 320 680 320 680 320 1680 320 1680 320 1680 320 1680 320 680 320 1680 320 40000 320 1680 320 680 320 1680 320 680 320 680 320 680 320 680 320 1680 320 1680 320 680 320 680 320 680 320 680 320 1680 320 680 320 40000 320 1680 320 680 320 1680 320 680 320 680 320 1680 320 1680 320 680 320 680 320 1680 320 1680 320 1680 320 1680 320 680 320 1680 320
key 61: 320 1680 320 680 320 1680 320 680 320 680 320 1680 320 680 320 1680 320 1680 320 1680 320 1680 320 680 320 680 320 1680 320 680 320 40000 320 1680 320 680 320 1680 320 680 320 680 320 680 320 1680 320 680 320 680 320 680 320 680 320 1680 320 1680 320 680 320 1680 320
[jvc]
key 1: 8416 4208 526 1578 526 526 526 1578 526 526 526 526 526 526 526 526 526 526 526 1578 526 526 526 526 526 526 526 526 526 526 526 526 526 526 526
key 2: 8416 4208 526 1578 526 526 526 1578 526 526 526 526 526 526 526 526 526 526 526 526 526 1578 526 526 526 526 526 526 526 526 526 526 526 526 526 25862 526 1578 526 526 526 1578 526 526 526 526 526 526 526 526 526 526 526 526 526 1578 526 526 526 526 526 526 526 526 526 526 526 526 526
key 7: 8416 4208 526 1578 526 526 526 1578 526 526 526 526 526 526 526 526 526 526 526 1578 526 1578 526 1578 526 526 526 526 526 526 526 526 526 526 526
key 12: 8416 4208 526 1578 526 526 526 1578 526 526 526 526 526 526 526 526 526 526 526 526 526 526 526 1578 526 1578 526 526 526 526 526 526 526 526 526 24810 526 1578 526 526 526 1578 526 526 526 526 526 526 526 526 526 526 526 526 526 526 526 1578 526 1578 526 526 526 526 526 526 526 526 526 24434 526 1578 526 526 526 1578 526 526 526 526 526 526 526 526 526 526 526 526 526 526 526 1578 526 1578 526 526 526 526 526 526 526 526 526
key 61: 8416 4208 526 1578 526 526 526 1578 526 526 526 526 526 526 526 526 526 526 526 1578 526 526 526 1578 526 1578 526 1578 526 1578 526 526 526 526 526
[rcmm]
key 1: 417 278 167 277 167 444 167 611 167 778 167 277 167 277 167 444 167 444 167 277 167 277 167 277 167 444 167
key 2: 417 278 167 277 167 444 167 611 167 778 167 277 167 277 167 444 167 444 167 277 167 277 167 277 167 611 167 19918 417 278 167 277 167 444 167 611 167 778 167 277 167 277 167 444 167 444 167 277 167 277 167 277 167 611 167
key 7: 417 278 167 277 167 444 167 611 167 778 167 277 167 277 167 444 167 444 167 277 167 277 167 444 167 778 167
key 12: 417 278 167 277 167 444 167 611 167 778 167 277 167 277 167 444 167 444 167 277 167 277 167 778 167 277 167 19751 417 278 167 277 167 444 167 611 167 778 167 277 167 277 167 444 167 444 167 277 167 277 167 778 167 277 167 19751 417 278 167 277 167 444 167 611 167 778 167 277 167 277 167 444 167 444 167 277 167 277 167 778 167 277 167
key 61: 417 278 167 277 167 444 167 611 167 778 167 277 167 277 167 444 167 444 167 277 167 778 167 778 167 444 167
[both_levels]
key 1: 5000 2500 300 1200 1500 400 300 400 300 400 300 400 300 400 300
key 2: 5000 2500 900 400 1500 1200 300 400 300 400 300 400 300 400 300 30000 5000 2500 900 400 1500 1200 300 400 300 400 300 400 300 400 300
key 7: 5000 2500 300 1200 900 1200 900 1200 300 400 300 400 300 400 300
key 12: 5000 2500 1500 400 1500 400 900 1200 300 1200 300 400 300 400 300 30000 5000 2500 1500 400 1500 400 900 1200 300 1200 300 400 300 400 300 30000 5000 2500 1500 400 1500 400 900 1200 300 1200 300 400 300 400 300
key 61: 5000 2500 300 1200 900 400 900 1200 1500 1200 300 1200 300 1200 300
[final gap]
key 7: 2400 600 1200 600 1200 600 1200 600 600 600 600 600 600 600 600 600 1200 600 600 600 600 600 600 600 600 600 600 600 600 600 600 22200 2400 600 1200 600 1200 600 1200 600 600 600 600 600 600 600 600 600 1200 600 600 600 600 600 600 600 600 600 600 600 600 600 600 22200
key 2: 2400 600 600 600 1200 600 600 600 600 600 600 600 600 600 600 600 1200 600 600 600 600 600 600 600 600 600 600 600 600 600 600 23400 2400 600 600 600 1200 600 600 600 600 600 600 600 600 600 600 600 1200 600 600 600 600 600 600 600 600 600 600 600 600 600 600 23400
key 1: 2400 600 1200 600 600 600 600 600 600 600 600 600 600 600 600 600 1200 600 600 600 600 600 600 600 600 600 600 600 600 600 600 23400 2400 600 1200 600 600 600 600 600 600 600 600 600 600 600 600 600 1200 600 600 600 600 600 600 600 600 600 600 600 600 600 600 23400
[jitter]
key 1: 932 828 1806 844 945 834 922 874 928 1744 907 863 1817 827 960 846 960 816 924 869 914 1749 910 89743 941 844 1810 831 952 843 939 841 942 1721 933 856 1792 859 927 887 898 860 928 836 910 1775 909
key 2: 924 834 1828 875 904 861 930 852 955 1703 942 822 1833 849 923 845 953 845 908 1742 1843
key 7: 912 863 1796 844 942 800 971 852 908 1764 914 820 1852 837 936 855 950 1721 927 855 896 895 894 89758 905 851 1827 883 911 830 934 836 945 1730 949 818 1833 841 931 871 920 1745 938 848 891 878 895
key 12: 898 870 1817 873 906 847 936 832 929 1756 925 836 1825 848 955 1702 946 842 1822 836 951
key 61: 924 819 1827 828 934 869 926 863 934 1732 936 821 920 874 961 814 907 870 946 812 1846 1717 957 89728 922 874 1782 845 967 808 975 815 914 1754 931 850 923 868 878 876 933 880 872 874 1806 1745 949
[odd buttons]
key 0: 8450 4200 550 1500 550 1550 600 500 500 500 550 450 650 450 550 500 600 500 500 500 600 450 550 500 550 500 550 500 600 450 600 450 550 500 600
key 1: 8450 4200 550 1550 550 1550 550 500 550 500 550 500 600 450 550 500 550 500 550 1550 550 500 550 500 600 450 550 500 550 500 550 500 550 500 550
key 2: 8450 4150 550 1550 550 1600 550 500 600 450 550 500 550 550 550 500 600 450 600 500 550 1550 500 500 550 450 550 500 600 500 550 500 600 500 550
key 3: 8450 4150 550 1550 550 1550 600 450 600 450 550 500 600 450 550 500 550 500 550 1550 550 1550 550 450 600 450 600 500 550 450 550 500 550 500 500
exact: 8416 4208 526 1578 526 1578 526 526 526 526 526 526 526 526 526 526 526 526 526 526 526 526 526 526 526 1578 526 526 526 1578 526 526 526 526 526
garbled: 1587 8974 16820 3331 19453 13947 2385 11738 2295 14599 746 5478 16718 5396 3149 13270 9137 19924 10074 6944 17404
foreign 1: 417 278 167 277 167 444 167 611 167 778 167 277 167 277 167 277 167 444 167 277 167 277 167 277 167 444 167
foreign 2: 417 278 167 277 167 444 167 611 167 778 167 277 167 277 167 277 167 444 167 277 167 277 167 444 167 611 167
key 4: 8450 4150 600 1550 600 1550 550 450 550 500 550 500 550 500 550 500 550 500 550 450 550 550 550 1550 550 500 600 500 600 500 600 500 550 450 600
key 5: 8450 4150 550 1550 550 1550 600 450 550 450 600 500 550 500 550 500 600 450 600 1500 600 500 500 1550 600 450 550 450 600 500 550 450 550 500 550
key 6: 8450 4150 550 1600 500 1550 550 500 600 450 600 500 550 500 550 500 550 500 550 500 550 1550 550 1600 500 500 550 500 550 500 550 550 500 500 600
key 7: 8450 4200 550 1500 550 1550 550 500 550 500 600 450 550 500 550 450 550 500 550 1550 600 1500 600 1500 600 450 550 550 550 450 600 500 550 500 600
key 8: 8450 4200 550 1600 550 1550 550 450 600 500 600 450 600 500 550 450 600 450 600 450 550 500 550 500 550 1550 600 500 550 450 600 450 600 450 600
key 9: 8450 4150 550 1550 550 1500 600 450 600 450 600 500 550 500 600 450 550 500 550 1550 550 500 550 500 550 1550 550 500 600 450 550 500 550 500 550
[no buttons]
[télé]
empty:
16:9: 0 4294967295
[only an opening]
key 1: 3456 1728 432 432 432 1296 432 432 432 432 432 432 432 432 432 432 432 432 432 432 432 432 432 432 432 432 432 432 432 1296 432 432 432 432 432 432 432 432 432 432 432 432 432 432 432 432 432 432 432 1296 432 432 432 432 432 1296 432 432 432 432 432 432 432 432 432 432 432 1296 432 432 432 432 432 432 432 432 432 432 432 432 432 432 432 1296 432 432 432 1296 432 432 432 432 432 432 432 432 432 1296 432 74700 3456 1728 432 432 432 1296 432 432 432 432 432 432 432 432 432 432 432 432 432 432 432 432 432 432 432 432 432 432 432 1296 432 432 432 432 432 432 432 432 432 432 432 432 432 432 432 432 432 432 432 1296 432 432 432 432 432 1296 432 432 432 432 432 432 432 432 432 432 432 1296 432 432 432 432 432 432 432 432 432 432 432 432 432 432 432 1296 432 432 432 1296 432 432 432 432 432 432 432 432 432 1296 432 74700 3000 2250 7000
key 2: 3456 1728 432 432 432 1296 432 432 432 432 432 432 432 432 432 432 432 432 432 432 432 432 432 432 432 432 432 432 432 1296 432 432 432 432 432 432 432 432 432 432 432 432 432 432 432 432 432 432 432 1296 432 432 432 432 432 1296 432 432 432 432 432 432 432 432 432 432 432 432 432 1296 432 432 432 432 432 432 432 432 432 432 432 432 432 432 432 1296 432 1296 432 432 432 432 432 432 432 432 432 1296 432 74700 3456 1728 432 432 432 1296 432 432 432 432 432 432 432 432 432 432 432 432 432 432 432 432 432 432 432 432 432 432 432 1296 432 432 432 432 432 432 432 432 432 432 432 432 432 432 432 432 432 432 432 1296 432 432 432 432 432 1296 432 432 432 432 432 432 432 432 432 432 432 432 432 1296 432 432 432 432 432 432 432 432 432 432 432 432 432 432 432 1296 432 1296 432 432 432 432 432 432 432 432 432 1296 432 74700 3000 2250 7000
key 7: 3456 1728 432 432 432 1296 432 432 432 432 432 432 432 432 432 432 432 432 432 432 432 432 432 432 432 432 432 432 432 1296 432 432 432 432 432 432 432 432 432 432 432 432 432 432 432 432 432 432 432 1296 432 432 432 432 432 1296 432 432 432 432 432 432 432 432 432 432 432 1296 432 1296 432 1296 432 432 432 432 432 432 432 432 432 432 432 1296 432 1296 432 432 432 432 432 432 432 432 432 432 432 1296 432 74700 3456 1728 432 432 432 1296 432 432 432 432 432 432 432 432 432 432 432 432 432 432 432 432 432 432 432 432 432 432 432 1296 432 432 432 432 432 432 432 432 432 432 432 432 432 432 432 432 432 432 432 1296 432 432 432 432 432 1296 432 432 432 432 432 432 432 432 432 432 432 1296 432 1296 432 1296 432 432 432 432 432 432 432 432 432 432 432 1296 432 1296 432 432 432 432 432 432 432 432 432 432 432 1296 432 74700 3000 2250 7000
