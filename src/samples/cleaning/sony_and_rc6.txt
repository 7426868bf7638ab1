[den]
tv 1: 2340 545 1140 600 656 600 1111 656 1200 676 600 514 692 546 1275 692 1299 546 1105 600 1292 538 1113 505 539
tv 2: 2469 600 600 533 1288 532 600 527 1103 662 1200 675 514 510 656 662 1142 695 1284 546 1111 654 1292 600 516
tv 3: 2468 515 1200 661 530 697 1268 677 600 600 666 543 1276 538 1120 536 1101 511 1139 661 1125 691 1200 690 685
tv 4: 2400 531 521 510 1120 670 600 500 1140 509 1287 695 1200 689 1200 688 1112 682 1266 535 1266 500 1144 670 521
tv 5: 2333 695 1266 697 1200 651 1200 600 509 665 537 600 1200 508 540 515 1148 525 1271 664 1299 655 1139 697 534
tv 6: 2490 698 1255 672 1136 545 1278 663 600 524 1100 530 537 699 663 526 1200 600 1141 517 1288 600 1298 664 506
tv 7: 2338 669 1136 538 600 528 658 663 668 501 1200 691 668 658 502 600 1255 543 1281 524 1141 675 1128 536 675
tv 8: 2309 550 1252 687 600 548 1132 532 547 678 652 514 671 600 600 501 1250 677 1200 668 1122 689 1140 684 674
tv 9: 2473 532 690 522 1254 506 1138 514 689 538 652 700 1109 652 1297 653 1269 673 1270 672 1111 507 1286 531 600
tv 10: 2496 682 600 677 1110 670 531 527 1288 681 519 691 600 675 1114 660 1283 676 1127 517 1273 514 1254 527 689
tv 11: 2334 686 1131 510 1299 693 1258 678 1293 520 538 547 540 533 600 500 1127 544 1140 699 1200 528 1281 519 673
box 1: 2589 888 375 833 544 494 392 367 369 797 980 534 536 371 351 376 444 537 946 888 363 344 512 506 521 386 386 511 509 530 948 793 799 944 496 444 344
box 2: 2715 983 532 818 515 503 526 542 512 979 956 543 500 367 539 514 372 391 975 981 371 528 350 367 499 542 888 888 952 532 351 521 444 888 888
box 3: 2731 824 541 832 532 355 498 377 356 825 832 444 506 444 444 528 355 376 814 972 501 505 502 496 527 514 357 384 365 351 386 530 366 347 444 518 373 444 444 444 444
box 4: 2590 824 372 888 382 348 444 515 393 796 975 378 349 496 372 444 494 499 837 815 358 444 497 351 444 386 501 345 888 888 444 444 956 444 444 353 500
box 5: 2717 949 520 976 351 444 363 444 537 969 974 392 352 542 355 540 502 356 952 960 534 503 444 544 361 500 888 392 444 888 888 888 370 372 820
box 6: 2604 838 353 982 444 392 526 393 502 888 888 541 444 496 501 350 522 504 792 798 444 349 376 367 498 444 531 444 803 444 494 888 888 542 375 371 444
box 7: 2664 972 496 980 392 524 368 520 444 945 805 374 525 505 517 382 538 524 965 828 524 532 542 444 376 390 838 888 444 357 819 372 507 888 388 369 496
box 8: 2741 803 444 940 502 393 542 364 378 986 831 515 378 369 370 387 365 444 796 984 498 391 346 512 361 367 963 535 533 378 516 363 444 818 944 509 444
box 9: 2593 968 355 823 390 538 383 534 535 822 818 357 351 347 528 525 372 359 888 804 382 389 361 389 361 527 444 528 360 540 888 951 527 520 527 534 888
