[cable box]
key 1: 210 760 210 2664 210 760 210 2800 210 1304 210 1304 210 896 210 2120 210 13800 210 760 210 760 210 760 210 760 210 760 210 760 210 760 210 760 210
key 2: 210 760 210 2664 210 760 210 2800 210 1304 210 1304 210 896 210 2120 210 13800 210 760 210 2800 210 760 210 760 210 760 210 896 210 760 210 760 210
key 3: 210 760 210 2664 210 760 210 2800 210 1304 210 1304 210 896 210 2120 210 13800 210 760 210 2664 210 760 210 760 210 760 210 1032 210 760 210 760 210
key 4: 210 760 210 2664 210 760 210 2800 210 1304 210 1304 210 896 210 2120 210 13800 210 760 210 2528 210 760 210 760 210 760 210 1168 210 760 210 760 210
key 5: 210 760 210 2664 210 760 210 2800 210 1304 210 1304 210 896 210 2120 210 13800 210 760 210 2392 210 760 210 760 210 760 210 1304 210 760 210 760 210
key 6: 210 760 210 2664 210 760 210 2800 210 1304 210 1304 210 896 210 2120 210 13800 210 760 210 2256 210 760 210 760 210 760 210 1440 210 760 210 760 210
key 7: 210 760 210 2664 210 760 210 2800 210 1304 210 1304 210 896 210 2120 210 13800 210 760 210 2120 210 760 210 760 210 760 210 1576 210 760 210 760 210
key 8: 210 760 210 2664 210 760 210 2800 210 1304 210 1304 210 896 210 2120 210 13800 210 760 210 1984 210 760 210 760 210 760 210 1712 210 760 210 760 210
key 9: 210 760 210 2664 210 760 210 2800 210 1304 210 1304 210 896 210 2120 210 13800 210 760 210 1848 210 760 210 760 210 760 210 1848 210 760 210 760 210
key 10: 210 760 210 2664 210 760 210 2800 210 1304 210 1304 210 896 210 2120 210 13800 210 760 210 1712 210 760 210 760 210 760 210 1984 210 760 210 760 210
key 11: 210 760 210 2664 210 760 210 2800 210 1304 210 1304 210 896 210 2120 210 13800 210 760 210 1576 210 760 210 760 210 760 210 2120 210 760 210 760 210
