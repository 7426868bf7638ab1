[blind]
stop: 3041 1421 474 1107 489 378 394 1200 385 1227 420 348 472 300 471 1206 367 423 377
key 1: 3072 1440 448 1152 448 1120 480 352 448 352 448 1152 448 352 448 1152 448 1120 480
key 2: 3008 1472 448 1152 448 1152 448 1152 416 1184 448 1152 448 1152 448 352 416 1152 448
key 3: 3072 1440 448 352 480 1152 448 352 448 1120 480 1152 448 352 480 320 480 1152 448
key 4: 3072 1440 448 352 448 352 448 1152 448 1120 480 320 448 352 448 352 448 1152 448
key 5: 3040 1440 416 1184 448 320 480 320 448 1152 448 1152 448 1152 448 384 448 1152 480
key 6: 3040 1472 448 352 448 352 448 1152 448 1152 448 352 448 352 416 1184 448 352 448
key 7: 3072 1472 448 352 448 1120 480 352 448 320 480 384 448 352 448 384 416 352 448
key 8: 3040 1440 448 1152 448 352 448 352 416 384 448 352 416 352 448 1152 416 1184 448
key 9: 3040 1440 448 352 448 1152 448 1152 448 352 448 352 448 1152 448 352 448 1120 448
key 10: 3040 1440 448 352 448 1184 448 1120 448 1152 448 1152 448 352 448 352 448 320 448
key 11: 3040 1440 448 1152 448 352 448 1152 448 1184 416 1152 448 1152 448 352 448 1152 448
key 12: 3040 1440 480 1152 448 352 448 320 448 352 448 352 448 1152 448 352 416 352 448
key 13: 3072 1440 448 320 480 352 448 1152 448 1152 448 1152 480 1152 480 1120 448 352 448
key 14: 3040 1472 448 352 448 384 448 352 448 1120 480 1152 480 1120 480 1120 448 1152 448
key 15: 3040 1440 448 1152 448 352 448 1152 448 352 448 1120 448 1184 448 1152 448 1184 448
key 16: 3040 1472 448 384 416 1152 448 1184 448 1120 448 1120 512 1120 480 352 448 352 448
key 17: 3072 1440 448 352 448 1152 480 1120 448 352 448 352 448 384 448 1152 448 352 448
key 18: 3040 1440 480 1120 448 352 448 352 448 1152 448 384 416 1184 448 1120 480 320 480
key 19: 3072 1472 448 352 448 1152 448 352 448 352 448 384 480 1120 448 1152 480 1120 448
key 20: 3104 1440 448 352 448 1152 448 1152 448 352 448 1152 448 352 416 352 448 1184 448
