; from a code table

[spare]
[tv]
power:   2400 600 1200 600 600 600 1200 600 600 600 1200 600 600 600 600 600 1200 600 600 600 600 600 600 600 600 25800 2400 600 1200 600 600 600 1200 600 600 600 1200 600 600 600 600 600 1200 600 600 600 600 600 600 600 600 25800 2400 600 1200 600 600 600 1200 600 600 600 1200 600 600 600 600 600 1200 600 600 600 600 600 600 600 600
mute:   2400 600 600 600 600 600 1200 600 600 600 1200 600 600 600 600 600 1200 600 600 600 600 600 600 600 600 26400 2400 600 600 600 600 600 1200 600 600 600 1200 600 600 600 600 600 1200 600 600 600 600 600 600 600 600 26400 2400 600 600 600 600 600 1200 600 600 600 1200 600 600 600 600 600 1200 600 600 600 600 600 600 600 600
volume up:   2400 600 600 600 1200 600 600 600 600 600 1200 600 600 600 600 600 1200 600 600 600 600 600 600 600 600 26400 2400 600 600 600 1200 600 600 600 600 600 1200 600 600 600 600 600 1200 600 600 600 600 600 600 600 600 26400 2400 600 600 600 1200 600 600 600 600 600 1200 600 600 600 600 600 1200 600 600 600 600 600 600 600 600
volume down:   2400 600 1200 600 1200 600 600 600 600 600 1200 600 600 600 600 600 1200 600 600 600 600 600 600 600 600 25800 2400 600 1200 600 1200 600 600 600 600 600 1200 600 600 600 600 600 1200 600 600 600 600 600 600 600 600 25800 2400 600 1200 600 1200 600 600 600 600 600 1200 600 600 600 600 600 1200 600 600 600 600 600 600 600 600
input:   2400 600 1200 600 600 600 1200 600 600 600 600 600 1200 600 600 600 1200 600 600 600 600 600 600 600 600 25800 2400 600 1200 600 600 600 1200 600 600 600 600 600 1200 600 600 600 1200 600 600 600 600 600 600 600 600 25800 2400 600 1200 600 600 600 1200 600 600 600 600 600 1200 600 600 600 1200 600 600 600 600 600 600 600 600
menu:   2400 600 600 600 600 600 600 600 600 600 600 600 1200 600 1200 600 1200 600 600 600 600 600 600 600 600 26400 2400 600 600 600 600 600 600 600 600 600 600 600 1200 600 1200 600 1200 600 600 600 600 600 600 600 600 26400 2400 600 600 600 600 600 600 600 600 600 600 600 1200 600 1200 600 1200 600 600 600 600 600 600 600 600
nothing:
[amplifier]
power:   889 889 1778 1778 1778 889 889 889 889 889 889 889 889 889 889 1778 889 889 1778 889 889
mute:   889 889 1778 1778 1778 889 889 889 889 889 889 889 889 889 889 1778 889 889 1778 1778 889
volume up:   889 889 1778 1778 1778 889 889 889 889 889 889 889 889 1778 1778 889 889 889 889 889 889
volume down:   889 889 1778 1778 1778 889 889 889 889 889 889 889 889 1778 1778 889 889 889 889 1778 889
input:   889 889 1778 1778 1778 889 889 889 889 889 889 1778 889 889 889 889 889 889 889 889 889 889 889
menu:   889 889 1778 1778 1778 889 889 889 889 889 889 889 889 889 889 889 889 889 889 889 889 1778 889
