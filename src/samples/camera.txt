[camera]
key 1: 2409 534 1269 561 1245 519 678 546 1257 537 1257 537 1236 594 1260 564 612 624 585 561 1191 576 642 594 1236 540 675 531 1242 483 1287 18591 2460 549 1272 531 1230 477 732 618 1179 546 1212 543 1278 558 1308 525 609 597 618 600 1206 579 648 552 1221 615 594 525 1254 567 1233
key 2: 2439 597 1212 612 603 537 681 570 600 510 1263 603 1230 570 579 600 648 585 606 576 1257 549 612 540 1242 609 615 558 1245 567 1209 20397 2418 555 1260 546 588 615 681 519 612 615 1200 579 1188 612 660 531 630 555 666 555 1275 507 693 546 1239 543 672 516 1272 549 1230
exact 2: 2400 600 600 600 600 600 600 600 600 600 600 600 1200 600 1200 600 600 600 600 600 1200 600 600 600 1200 600 600 600 1200 600 1200 21000 2400 600 600 600 600 600 600 600 600 600 600 600 1200 600 1200 600 600 600 600 600 1200 600 600 600 1200 600 600 600 1200 600 1200
key 3: 2451 573 1212 564 648 552 1245 585 1203 594 651 561 570 588 1269 540 672 537 621 546 1290 570 591 549 1275 564 606 576 1227 594 1212 19815 2394 555 1227 594 648 561 1230 594 1212 504 729 549 618 606 1212 540 594 636 609 573 1224 525 648 561 1236 600 585 570 1296 537 1242
key 4: 2496 531 636 537 1284 492 1239 621 639 510 1290 528 1233 552 711 543 573 600 639 558 1269 537 630 579 1227 579 642 528 1245 564 1224 19782 2400 642 603 519 1305 489 1284 594 633 498 1254 549 1296 531 621 612 612 558 654 516 1290 552 663 540 1239 594 636 513 1233 549 1290
key 5: 2391 582 615 603 636 531 633 567 612 594 669 585 582 558 651 516 687 549 654 561 1230 564 600 594 1227 585 642 510 1299 531 1275 22146 2424 543 702 504 636 591 609 600 639 555 642 555 627 555 657 576 576 621 627 549 1290 489 651 561 1212 615 651 522 1239 573 1194
key 6: 2415 582 1260 543 696 501 636 567 639 537 669 546 1242 558 1269 570 633 570 594 567 1227 579 636 570 1248 519 633 618 1245 489 1272 20400 2457 537 1206 573 675 519 648 537 654 582 603 582 1254 528 1290 504 687 507 729 513 1224 525 684 564 1230 564 615 591 1230 600 1239
key 7: 2412 552 672 522 1203 618 1227 543 663 549 1254 543 1248 594 1197 576 654 495 681 540 1233 564 642 585 1251 516 648 564 1200 645 1200 19122 2484 591 618 537 1206 603 1221 582 660 561 1212 483 1320 570 1206 567 645 537 648 600 1245 513 693 522 1275 513 651 612 1170 609 1248
key 8: 2406 555 642 564 1254 609 1197 546 669 531 648 582 1236 525 678 546 642 576 603 540 1251 573 696 498 1236 558 717 504 1233 597 1236 20364 2370 606 633 603 1173 579 1212 633 600 537 657 570 1215 597 657 543 603 558 687 558 1239 585 591 552 1239 624 615 546 1257 525 1248
exact 1: 2400 600 1200 600 600 600 600 600 1200 600 600 600 1200 600 600 600 600 600 600 600 1200 600 600 600 1200 600 600 600 1200 600 1200 20400 2400 600 1200 600 600 600 600 600 1200 600 600 600 1200 600 600 600 600 600 600 600 1200 600 600 600 1200 600 600 600 1200 600 1200
