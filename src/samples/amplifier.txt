[amplifier]
key 1: 950 800 1800 1750 1800 850 950 800 950 850 1000 800 950 1750 900 850 900 950 1800 1700 950
key 2: 900 900 1800 1750 1800 850 1000 750 950 850 950 1700 950 850 950 850 900 900 900 850 900 900 950
key 3: 850 900 1850 1700 1850 850 950 800 950 900 900 850 950 1750 1800 850 900 1750 900 850 900
key 4: 950 850 1800 1750 1800 850 900 850 900 850 950 1650 950 850 950 850 950 800 1850 900 900
key 5: 900 800 1900 1700 1800 850 950 800 950 850 950 1700 950 850 900 900 1800 1750 900 850 950
key 6: 950 900 1800 1700 1850 800 950 850 900 850 900 850 900 1750 1800 800 950 850 900 1700 950
key 7: 950 850 1900 1650 1850 850 950 850 900 850 950 800 950 1750 950 800 950 850 950 850 1000 800 950
key 8: 900 850 1800 1700 1850 850 950 800 950 850 900 1750 1850 1750 1800 1700 950 900 950
key 9: 950 850 1850 1700 1850 850 900 850 950 850 950 850 950 850 950 850 900 1750 1850 1700 1000
key 10: 950 800 1850 1700 1850 850 900 850 950 850 900 850 950 1750 950 850 1800 850 950 1700 950
key 11: 950 850 1850 1700 1900 800 900 900 900 900 900 1700 950 850 1800 850 950 850 950 900 900
key 12: 1000 850 1850 1700 1800 900 900 900 900 850 950 1750 900 850 1850 1750 950 850 900 850 950
key 13: 950 850 1800 1750 1850 800 1000 800 950 850 850 900 1000 750 1000 800 950 1750 1800 850 900
key 14: 900 850 1850 1750 1750 900 950 800 950 800 950 1750 950 850 850 850 1800 850 950 900 950
key 15: 1000 800 1800 1750 1850 850 900 850 950 850 950 800 950 800 950 1700 950 850 1800 850 950
key 16: 950 850 1850 1700 1850 850 950 800 950 850 950 1700 1000 800 950 850 950 800 1900 1700 950
key 17: 950 800 1850 1750 1800 850 950 850 900 850 900 1800 900 850 1850 800 950 1700 900 850 950
key 18: 950 800 1800 1750 1800 850 900 850 900 900 900 1750 1800 1750 1800 900 900 1700 900
key 19: 950 800 1800 1700 1850 850 950 850 900 850 900 850 950 1750 1800 1750 1800 850 950
key 20: 950 850 1800 1750 1800 850 950 850 950 800 950 1700 1850 1700 1800 850 900 900 900
key 21: 950 800 1850 1700 1900 800 950 850 950 850 950 850 950 800 950 850 950 800 950 1700 950 850 950
key 22: 950 850 1800 1750 1800 900 950 800 950 900 900 800 950 900 900 1750 950 800 950 850 900 800 950
key 23: 1000 800 1850 1750 1800 800 1000 800 950 850 900 850 900 850 950 1750 1800 850 900 900 900
key 24: 950 850 1850 1650 1900 850 900 850 950 850 950 850 900 1700 1850 1800 900 850 1800
mute: 988 832 1797 1755 1881 847 867 917 968 745 946 836 1016 764 959 1726 898 840 1841 1781 899
