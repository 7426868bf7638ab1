[tv]
power: 9000 4500 560 560 560 583 560 1680 560 541 560 560 545 560 560 560 560 560 545 1690 585 1690 560 560 523 1690 560 1690 560 1690 560 1690 560 1690 560 538 560 560 560 560 560 1659 565 560 560 560 560 560 550 531 560 1690 560 1690 560 1690 560 586 535 1719 560 1690 560 1690 560 1690 598
mute: 9000 4500 560 560 560 560 560 1690 532 559 560 560 541 572 560 528 560 560 560 1690 560 1711 560 560 560 1727 560 1690 560 1687 560 1690 544 1690 562 1690 582 586 560 560 560 1690 560 598 560 560 544 560 562 598 560 560 560 1690 560 1720 560 560 560 1663 560 1691 560 1690 560 1690 571
volume up: 9000 4500 560 560 596 560 520 1690 560 560 557 581 560 560 563 560 583 560 560 1664 563 1690 575 573 560 1659 532 1690 560 1699 560 1707 560 1690 538 560 552 1690 560 560 547 576 586 555 560 560 560 540 560 560 560 1690 560 560 560 1653 560 1690 560 1690 560 1690 541 1690 544 1690 560
volume down: 9000 4500 560 573 537 560 535 1690 560 568 572 560 522 560 560 560 560 560 566 1690 543 1690 536 560 560 1690 586 1690 560 1690 533 1690 560 1690 560 560 560 1722 522 560 560 581 560 521 560 560 560 560 560 584 569 1690 560 560 560 1665 560 1690 560 1690 560 1690 560 1690 529 1690 547
input: 9000 4500 560 560 560 590 560 1690 560 520 560 578 531 538 560 560 560 560 535 1653 560 1690 560 553 560 1690 560 1690 560 1690 560 1690 578 1728 560 1690 595 1690 560 560 560 1690 560 560 560 560 560 578 560 560 560 560 560 560 571 1690 558 561 560 1690 560 1677 560 1690 560 1690 530
menu: 9000 4500 560 560 560 560 582 1714 560 560 560 554 560 560 560 550 560 560 560 1690 533 1704 560 560 600 1690 534 1690 532 1730 594 1719 560 1690 560 1702 560 1690 560 563 560 560 558 525 560 560 560 1690 573 573 592 560 560 560 560 1690 568 1681 588 1719 560 1689 560 560 560 1715 560
