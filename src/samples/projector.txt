[projector]
key 1: 9000 4500 560 1690 560 560 560 1690 560 560 560 560 560 560 560 560 560 560 560 560 560 1690 560 560 560 1690 560 1690 560 1690 560 1690 560 1690 560 1690 560 560 560 1690 560 560 560 1690 560 1690 560 560 560 560 560 560 560 1690 560 560 560 1690 560 560 560 560 560 1690 560 1690 560
key 2: 9000 4500 560 1690 560 560 560 1690 560 560 560 560 560 560 560 560 560 560 560 560 560 1690 560 560 560 1690 560 1690 560 1690 560 1690 560 1690 560 1690 560 560 560 560 560 560 560 560 560 1690 560 560 560 560 560 560 560 1690 560 1690 560 1690 560 1690 560 560 560 1690 560 1690 560
key 3: 9000 4500 560 1690 560 560 560 1690 560 560 560 560 560 560 560 560 560 560 560 560 560 1690 560 560 560 1690 560 1690 560 1690 560 1690 560 1690 560 560 560 560 560 1690 560 560 560 560 560 1690 560 560 560 560 560 1690 560 1690 560 560 560 1690 560 1690 560 560 560 1690 560 1690 560
key 4: 9000 4500 560 1690 560 560 560 1690 560 560 560 560 560 560 560 560 560 560 560 560 560 1690 560 560 560 1690 560 1690 560 1690 560 1690 560 1690 560 1690 560 1690 560 560 560 560 560 560 560 1690 560 560 560 560 560 560 560 560 560 1690 560 1690 560 1690 560 560 560 1690 560 1690 560
key 5: 9000 4500 560 1690 560 560 560 1690 560 560 560 560 560 560 560 560 560 560 560 560 560 1690 560 560 560 1690 560 1690 560 1690 560 1690 560 1690 560 560 560 560 560 1690 560 1690 560 1690 560 1690 560 560 560 560 560 1690 560 1690 560 560 560 560 560 560 560 560 560 1690 560 1690 560
key 6: 9000 4500 560 1690 560 560 560 1690 560 560 560 560 560 560 560 560 560 560 560 560 560 1690 560 560 560 1690 560 1690 560 1690 560 1690 560 1690 560 560 560 1690 560 560 560 560 560 1690 560 1690 560 560 560 560 560 1690 560 560 560 1690 560 1690 560 560 560 560 560 1690 560 1690 560
key 7: 9000 4500 560 1690 560 560 560 1690 560 560 560 560 560 560 560 560 560 560 560 560 560 1690 560 560 560 1690 560 1690 560 1690 560 1690 560 1690 560 1690 560 560 560 1690 560 560 560 560 560 1690 560 560 560 560 560 560 560 1690 560 560 560 1690 560 1690 560 560 560 1690 560 1690 560
key 8: 9000 4500 560 1690 560 560 560 1690 560 560 560 560 560 560 560 560 560 560 560 560 560 1690 560 560 560 1690 560 1690 560 1690 560 1690 560 1690 560 1690 560 560 560 560 560 560 560 1690 560 560 560 560 560 560 560 560 560 1690 560 1690 560 1690 560 560 560 1690 560 1690 560 1690 560
garbled: 1647 8663 7825 2703 1378 5644 1118 812 527 2802 2711 2668 6842 8010 2814 2045 2636 7685 1218 7197 6036 6837 676 4571 2789 3041 3697 3039 3829 2422 7981 211 6324 4794 4846 4803 1723 8790 1014 5741 6274 2377 5126 5452 1291 1633 8212 8122 2605 4963 5342 2379 6112 3685 8064 3616 3128 5301 242 840 1301 2379 5906 8068 1698 1573 3117
