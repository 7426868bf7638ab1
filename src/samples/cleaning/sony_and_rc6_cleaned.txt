[den]
tv 1: 2400 600 1200 600 600 600 1200 600 1200 600 600 600 600 600 1200 600 1200 600 1200 600 1200 600 1200 600 600
tv 2: 2400 600 600 600 1200 600 600 600 1200 600 1200 600 600 600 600 600 1200 600 1200 600 1200 600 1200 600 600
tv 3: 2400 600 1200 600 600 600 1200 600 600 600 600 600 1200 600 1200 600 1200 600 1200 600 1200 600 1200 600 600
tv 4: 2400 600 600 600 1200 600 600 600 1200 600 1200 600 1200 600 1200 600 1200 600 1200 600 1200 600 1200 600 600
tv 5: 2400 600 1200 600 1200 600 1200 600 600 600 600 600 1200 600 600 600 1200 600 1200 600 1200 600 1200 600 600
tv 6: 2400 600 1200 600 1200 600 1200 600 600 600 1200 600 600 600 600 600 1200 600 1200 600 1200 600 1200 600 600
tv 7: 2400 600 1200 600 600 600 600 600 600 600 1200 600 600 600 600 600 1200 600 1200 600 1200 600 1200 600 600
tv 8: 2400 600 1200 600 600 600 1200 600 600 600 600 600 600 600 600 600 1200 600 1200 600 1200 600 1200 600 600
tv 9: 2400 600 600 600 1200 600 1200 600 600 600 600 600 1200 600 1200 600 1200 600 1200 600 1200 600 1200 600 600
tv 10: 2400 600 600 600 1200 600 600 600 1200 600 600 600 600 600 1200 600 1200 600 1200 600 1200 600 1200 600 600
tv 11: 2400 600 1200 600 1200 600 1200 600 1200 600 600 600 600 600 600 600 1200 600 1200 600 1200 600 1200 600 600
box 1: 2664 888 444 888 444 444 444 444 444 888 888 444 444 444 444 444 444 444 888 888 444 444 444 444 444 444 444 444 444 444 888 888 888 888 444 444 444
box 2: 2664 888 444 888 444 444 444 444 444 888 888 444 444 444 444 444 444 444 888 888 444 444 444 444 444 444 888 888 888 444 444 444 444 888 888
box 3: 2664 888 444 888 444 444 444 444 444 888 888 444 444 444 444 444 444 444 888 888 444 444 444 444 444 444 444 444 444 444 444 444 444 444 444 444 444 444 444 444 444
box 4: 2664 888 444 888 444 444 444 444 444 888 888 444 444 444 444 444 444 444 888 888 444 444 444 444 444 444 444 444 888 888 444 444 888 444 444 444 444
box 5: 2664 888 444 888 444 444 444 444 444 888 888 444 444 444 444 444 444 444 888 888 444 444 444 444 444 444 888 444 444 888 888 888 444 444 888
box 6: 2664 888 444 888 444 444 444 444 444 888 888 444 444 444 444 444 444 444 888 888 444 444 444 444 444 444 444 444 888 444 444 888 888 444 444 444 444
box 7: 2664 888 444 888 444 444 444 444 444 888 888 444 444 444 444 444 444 444 888 888 444 444 444 444 444 444 888 888 444 444 888 444 444 888 444 444 444
box 8: 2664 888 444 888 444 444 444 444 444 888 888 444 444 444 444 444 444 444 888 888 444 444 444 444 444 444 888 444 444 444 444 444 444 888 888 444 444
box 9: 2664 888 444 888 444 444 444 444 444 888 888 444 444 444 444 444 444 444 888 888 444 444 444 444 444 444 444 444 444 444 888 888 444 444 444 444 888
