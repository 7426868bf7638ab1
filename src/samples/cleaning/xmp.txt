[cable box]
key 1: 210 765 198 2658 209 748 210 2801 190 1296 211 1290 217 880 212 2107 200 13800 229 760 217 760 191 759 217 747 222 753 201 760 199 769 198 744 193
key 2: 225 752 195 2644 229 763 212 2784 205 1318 209 1303 212 893 203 2114 220 13800 210 744 206 2800 204 762 220 765 221 754 190 896 222 767 224 780 206
key 3: 196 771 226 2674 206 763 211 2804 212 1304 217 1287 210 884 222 2139 205 13800 225 768 223 2664 193 773 195 773 206 772 213 1032 214 744 213 760 195
key 4: 191 766 218 2674 208 758 197 2811 196 1316 218 1285 209 915 206 2138 197 13800 204 763 210 2528 211 754 191 757 217 776 228 1168 205 756 199 740 195
key 5: 204 777 195 2648 219 748 202 2800 219 1324 210 1318 220 900 209 2134 221 13800 197 771 191 2392 222 740 226 777 213 751 223 1304 213 765 225 749 208
key 6: 222 752 226 2682 212 758 222 2805 192 1324 204 1323 211 888 220 2123 216 13800 195 751 203 2256 201 769 197 753 206 766 210 1440 210 771 219 779 229
key 7: 227 759 227 2655 229 761 208 2795 215 1301 206 1290 206 896 226 2100 202 13800 215 778 223 2120 194 748 226 780 197 756 193 1576 222 765 210 744 214
key 8: 190 754 197 2681 203 768 205 2815 212 1313 206 1323 225 909 210 2120 208 13800 204 746 209 1984 217 760 210 743 208 760 199 1712 216 748 216 747 227
key 9: 223 760 210 2664 210 764 191 2792 210 1295 227 1306 200 886 197 2104 225 13800 225 748 197 1848 210 766 208 760 198 768 220 1848 197 749 208 763 210
key 10: 228 742 204 2653 218 754 230 2780 216 1285 214 1321 196 908 226 2112 210 13800 222 780 214 1712 213 757 192 777 221 749 230 1984 204 753 205 778 215
key 11: 208 766 219 2681 199 760 214 2797 209 1301 202 1304 206 903 190 2129 227 13800 202 742 230 1576 225 765 215 743 210 767 191 2120 209 760 190 780 216
