[tv]
power: 9000 4500 660 560 661 560 560 1690 579 560 526 560 580 560 560 551 547 560 569 1659 599 1690 520 547 560 1671 545 1690 560 1675 560 1690 566 1690 560 562 560 560 563 565 560 1690 560 560 560 522 560 560 560 560 560 1690 560 1690 560 1690 560 551 560 1690 560 1690 560 1690 567 1690 531
mute: 9000 4500 510 560 509 560 560 1690 560 560 530 560 560 560 560 560 596 560 560 1726 560 1703 524 560 560 1722 560 1690 560 1705 560 1703 578 1690 560 1716 560 560 560 560 571 1690 588 560 560 560 560 554 560 560 560 565 560 1690 560 1690 560 582 557 1690 560 1651 560 1690 560 1686 560
volume up: 9000 4500 622 560 623 560 560 1690 560 560 560 560 560 560 560 560 566 560 560 1690 560 1690 594 560 560 1690 560 1690 523 1725 560 1690 543 1690 580 560 537 1673 560 560 560 560 560 546 567 571 560 560 560 560 560 1690 560 560 585 1690 560 1690 560 1690 560 1690 560 1726 560 1690 537
volume down: 9400 4500 560 560 560 533 560 1690 560 560 560 560 560 560 560 560 560 560 560 1726 558 1690 560 560 560 1690 581 1729 560 1655 560 1690 588 1690 580 1690 554 1690 560 583 560 560 560 560 560 536 560 560 560 587 564 560 560 560 552 1690 560 1719 574 1690 560 1690 560 1690 560 1690 560
input: 9000 4440 560 560 557 560 560 1690 575 560 560 560 560 590 560 560 560 560 560 1679 530 1690 560 574 560 1690 560 1665 534 1690 557 1690 560 1673 560 1729 591 1698 560 593 560 1690 560 575 596 560 560 560 560 557 600 560 591 560 528 1690 556 560 550 1690 560 1690 522 1690 524 1665 560
menu: 9000 4500 560 560 560 560 587 1699 539 560 560 560 560 582 560 599 560 560 598 1690 560 1690 560 560 600 1690 560 1690 560 1690 560 1690 524 1675 581 1690 560 1690 560 560 560 560 560 540 569 560 560 1690 540 560 560 524 560 560 560 1652 560 1690 560 1691 550 1690 545 560 560 1690 560
ok: 9000 4500 560 560 560 566 579 1680 546 560 560 560 560 527 560 560 524 560 560 1690 560 1659 582 580 551 1690 560 1690 572 1690 560 1690 560 1715 560 549 560 560 540 1690 560 522 560 560 560 560 560 1651 560 560 560 1690 534 1711 553 560 560 1660 560 1690 560 1690 560 583 560 1675 560
back: 9000 4500 560 560 560 560 560 1686 560 560 560 560 560 560 560 560 560 568 560 1690 560 1713 560 528 560 1690 535 1666 560 1690 598 1717 560 1690 560 594 560 532 597 538 560 1690 560 560 560 1726 560 560 560 560 560 1690 560 1703 560 1650 593 565 560 1685 560 560 560 1690 560 1690 560
