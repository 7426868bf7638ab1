; Durations are in microseconds here, but any tick will do.

[tv]
power: 9000 4500 560 560 560 560 560 1690 560 560 560 560 560 560 560 560 560 560 560 1690 560 1690 560 560 560 1690 560 1690 560 1690 560 1690 560 1690 560 560 560 560 560 560 560 1690 560 560 560 560 560 560 560 560 560 1690 560 1690 560 1690 560 560 560 1690 560 1690 560 1690 560 1690 560 40020 9000 2250 560
mute: 9000 4500 560 560 560 560 560 1690 560 560 560 560 560 560 560 560 560 560 560 1690 560 1690 560 560 560 1690 560 1690 560 1690 560 1690 560 1690 560 1690 560 560 560 560 560 1690 560 560 560 560 560 560 560 560 560 560 560 1690 560 1690 560 560 560 1690 560 1690 560 1690 560 1690 560
volume up: 9000 4500 560 560 560 560 560 1690 560 560 560 560 560 560 560 560 560 560 560 1690 560 1690 560 560 560 1690 560 1690 560 1690 560 1690 560 1690 560 560 560 1690 560 560 560 560 560 560 560 560 560 560 560 560 560 1690 560 560 560 1690 560 1690 560 1690 560 1690 560 1690 560 1690 560 40020 9000 2250 560 96190 9000 2250 560
volume down: 9000 4500 560 560 560 560 560 1690 560 560 560 560 560 560 560 560 560 560 560 1690 560 1690 560 560 560 1690 560 1690 560 1690 560 1690 560 1690 560 1690 560 1690 560 560 560 560 560 560 560 560 560 560 560 560 560 560 560 560 560 1690 560 1690 560 1690 560 1690 560 1690 560 1690 560 40020 9000 2250 560 96190 9000 2250 560
input: 9000 4500 560 560 560 560 560 1690 560 560 560 560 560 560 560 560 560 560 560 1690 560 1690 560 560 560 1690 560 1690 560 1690 560 1690 560 1690 560 1690 560 1690 560 560 560 1690 560 560 560 560 560 560 560 560 560 560 560 560 560 1690 560 560 560 1690 560 1690 560 1690 560 1690 560
menu: 9000 4500 560 560 560 560 560 1690 560 560 560 560 560 560 560 560 560 560 560 1690 560 1690 560 560 560 1690 560 1690 560 1690 560 1690 560 1690 560 1690 560 1690 560 560 560 560 560 560 560 560 560 1690 560 560 560 560 560 560 560 1690 560 1690 560 1690 560 1690 560 560 560 1690 560
ok: 9000 4500 560 560 560 560 560 1690 560 560 560 560 560 560 560 560 560 560 560 1690 560 1690 560 560 560 1690 560 1690 560 1690 560 1690 560 1690 560 560 560 560 560 1690 560 560 560 560 560 560 560 1690 560 560 560 1690 560 1690 560 560 560 1690 560 1690 560 1690 560 560 560 1690 560
back: 9000 4500 560 560 560 560 560 1690 560 560 560 560 560 560 560 560 560 560 560 1690 560 1690 560 560 560 1690 560 1690 560 1690 560 1690 560 1690 560 560 560 560 560 560 560 1690 560 560 560 1690 560 560 560 560 560 1690 560 1690 560 1690 560 560 560 1690 560 560 560 1690 560 1690 560
service: 3120 870 15400 260 7710 1980 640

; This one has a receiver's jitter.
[amplifier]
power: 932 828 1806 1733 1834 834 922 874 928 855 907 863 928 827 960 1735 960 816 1813 869 914
mute: 944 839 1823 1739 1831 822 940 850 938 827 944 874 905 825 942 1763 954 811 1807 1732 962
volume up: 909 866 1787 1751 1844 851 888 849 948 861 920 852 909 1762 1826 825 914 860 951 812 954
volume down: 954 842 1815 1725 1789 877 934 866 936 859 900 823 951 1747 1834 850 1604 844 943 1699 954
cd: 905 851 1827 1772 1800 830 934 836 945 841 949 818 944 1730 1820 1760 1809 856 938
tuner: 895 880 1802 1761 1787 870 928 873 906 847 936 832 929 867 925 836 936 1737 955 813 946 842 933
