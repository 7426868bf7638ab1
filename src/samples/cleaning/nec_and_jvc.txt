[lounge]
tv 1: 9041 4483 556 581 606 560 566 525 521 1663 499 1612 605 556 570 560 638 532 596 1649 589 1627 560 1762 523 533 634 613 560 1717 622 1685 616 1709 527 1679 514 1761 566 485 611 1750 522 606 499 1765 622 1681 562 524 504 583 586 549 585 1754 575 638 560 1728 632 524 567 564 564 1722 498
tv 2: 8942 4576 482 521 501 538 527 622 569 1737 527 1743 585 486 561 592 560 490 598 1736 623 1697 518 1753 559 543 519 560 481 1638 538 1689 564 1690 601 494 567 1692 597 537 560 1671 613 538 510 546 510 538 499 514 486 1663 483 560 535 1613 587 559 530 1735 612 1625 627 1700 541 1678 603
tv 3: 8958 4488 575 552 636 551 594 598 573 1671 522 1651 602 554 561 541 575 615 551 1626 492 1751 599 1679 491 624 516 507 591 1626 543 1715 593 1639 540 542 613 1690 603 626 499 638 489 560 627 483 574 1639 596 512 553 1731 546 487 483 1718 569 1726 623 1658 573 1679 592 493 560 1621 621
tv 4: 8927 4449 572 582 600 600 575 485 538 1749 493 1625 499 600 576 539 511 590 493 1741 615 1725 585 1637 630 540 560 620 580 1687 504 1758 518 1675 534 526 552 571 537 1690 608 1741 511 1690 638 1649 508 1702 560 605 560 1621 634 1699 604 499 620 492 580 541 550 488 631 560 581 1679 599
tv 5: 9066 4430 550 500 529 539 587 539 586 1716 560 1690 568 614 556 598 580 559 627 1758 605 1634 600 1677 576 591 605 582 581 1734 569 1769 504 1730 560 1701 507 1769 511 1760 596 614 609 628 520 1753 538 1762 570 592 507 629 480 590 544 560 514 1677 511 1705 493 600 570 505 590 1711 534
tv 6: 8981 4536 638 587 560 567 596 611 632 1739 577 1689 553 497 550 584 518 563 634 1692 510 1723 527 1670 537 610 510 507 619 1685 631 1736 509 1709 501 1691 606 611 480 1673 531 1746 560 540 637 557 623 1724 488 498 509 534 556 1690 548 560 539 629 484 1740 555 1715 555 560 614 1724 521
tv 7: 9016 4558 531 568 514 585 499 631 571 1710 540 1617 574 625 579 485 584 480 506 1694 538 1690 628 1662 606 550 522 504 554 1645 487 1720 624 1743 502 538 554 1732 516 560 622 1686 537 1692 515 1723 517 1628 559 523 526 1740 601 527 580 1767 580 520 616 531 617 543 518 544 584 1673 605
tv 8: 8969 4491 486 515 597 620 547 516 487 1664 589 1687 575 527 513 608 492 624 574 1683 506 1644 512 1719 610 560 581 514 482 1758 560 1617 610 1726 518 1690 520 1645 541 540 528 1683 554 1758 494 534 560 1720 547 624 519 559 560 511 565 1615 630 560 524 508 605 1672 523 610 540 1741 638
tv 9: 9063 4439 547 483 610 526 542 607 511 1626 549 1699 501 487 558 536 621 621 560 1651 517 1619 587 1690 576 494 617 520 555 1733 554 1624 586 1742 635 1704 638 1690 589 1690 547 581 595 1655 587 1690 590 560 496 508 548 614 493 495 540 571 488 1690 526 579 583 519 562 1733 631 1621 482
tv 10: 8971 4575 576 495 554 482 557 548 560 1753 551 1729 623 625 514 520 506 500 539 1770 504 1683 610 1722 590 636 533 517 556 1723 562 1671 600 1684 493 1646 483 1749 528 565 611 506 605 530 575 1738 511 591 600 514 575 493 578 605 521 1770 535 1635 569 1690 484 560 597 1725 592 1735 527
tv 11: 9000 4500 608 611 571 614 502 567 548 1684 566 1754 610 575 537 484 533 521 544 1626 584 1734 586 1680 589 638 519 537 516 1690 483 1643 481 1686 631 629 593 510 611 602 507 1639 639 624 626 560 619 1752 606 530 586 1716 548 1733 493 1764 611 569 510 1738 590 1730 560 567 514 1688 604
tv 12: 8988 4495 565 606 549 488 627 591 505 1639 482 1698 555 514 515 589 552 545 587 1701 610 1631 501 1707 560 542 563 610 527 1683 615 1762 525 1756 565 627 619 498 603 564 487 1704 522 1697 540 560 487 482 572 604 554 1713 541 1675 552 1690 512 511 628 570 543 1744 601 1612 521 1741 578
tv 13: 8991 4531 491 594 517 502 566 555 610 1662 603 1740 557 572 530 546 632 576 630 1718 560 1696 535 1659 595 509 552 629 496 1705 516 1737 562 1649 580 560 640 601 591 559 569 482 518 538 541 640 553 1690 529 584 562 1644 626 1648 581 1666 496 1724 601 1656 531 1733 522 512 630 1743 495
tv 14: 9014 4432 541 547 524 561 563 540 568 1760 618 1657 577 554 560 491 598 596 523 1625 617 1631 593 1679 597 496 555 594 606 1657 639 1630 514 1767 583 1620 550 560 539 1651 515 502 577 578 637 1676 566 600 624 590 583 560 625 1765 613 491 579 1690 622 1685 493 561 529 1628 534 1726 621
tv 15: 9039 4554 552 504 577 492 509 598 517 1767 566 1711 547 579 587 591 512 560 492 1690 577 1735 491 1714 505 537 528 629 511 1757 503 1743 551 1698 526 1690 600 1687 539 1618 591 1690 504 564 574 588 503 1743 589 618 590 569 587 560 610 492 560 542 516 1634 588 1690 500 591 584 1748 557
tv 16: 9071 4489 611 633 639 624 605 575 496 1704 599 1724 483 590 544 549 574 572 542 1682 541 1718 549 1726 528 577 600 576 598 1763 559 1693 610 1673 570 1623 538 578 560 563 635 1768 575 1742 561 593 548 611 516 580 584 560 614 1689 560 1710 620 630 495 494 486 1770 595 1690 552 1626 509
tv 17: 9011 4528 585 621 614 502 545 480 611 1690 562 1740 540 550 515 601 596 482 613 1633 519 1637 554 1741 553 577 606 558 612 1717 585 1690 548 1649 565 637 617 1638 539 510 504 560 587 1662 547 551 625 557 530 504 564 1690 609 619 497 1620 503 1705 566 560 497 1612 537 1627 538 1688 542
tv 18: 9038 4564 634 536 498 602 580 560 540 1657 485 1660 480 493 637 577 503 612 528 1671 502 1696 493 1745 506 588 535 566 540 1652 596 1670 611 1620 626 494 510 507 564 1743 593 560 555 1690 507 584 625 1690 515 576 607 1655 546 1647 603 571 503 1652 633 560 638 1690 504 502 593 1690 598
tv 19: 8930 4567 554 554 490 565 524 512 555 1674 581 1614 631 588 608 626 558 630 522 1699 587 1623 556 1633 494 590 594 511 625 1615 583 1640 527 1711 526 625 633 556 489 539 628 1749 485 1653 635 1628 595 1631 626 560 530 1714 527 1709 620 1623 519 571 548 579 586 602 601 622 531 1700 560
tv 20: 9071 4536 576 560 640 631 549 577 589 1704 569 1733 510 560 587 614 572 540 629 1751 610 1615 605 1611 532 487 630 541 606 1740 593 1711 505 1629 526 621 560 1667 622 561 511 1636 578 1657 560 561 640 1681 520 546 566 1613 525 592 493 1634 509 624 531 601 560 1685 484 590 492 1676 617
tv 21: 8975 4480 560 586 542 497 560 554 562 1610 511 1666 560 628 598 511 507 521 612 1627 541 1711 627 1696 633 606 589 633 572 1655 541 1634 560 1665 585 1745 553 1686 582 1742 504 1621 606 533 507 1632 484 1617 604 598 602 480 576 603 640 601 589 497 635 1655 546 571 557 538 528 1622 513
amp 1: 8435 4154 446 1548 526 600 526 530 599 1602 463 588 505 458 451 526 583 470 581 526 526 526 526 526 570 1578 559 526 588 526 572 526 590 526 579
amp 2: 8332 4262 526 1643 570 494 574 526 520 1578 526 526 532 548 526 467 447 526 460 526 564 1578 595 526 526 526 526 526 468 1578 449 1578 456 561 480
amp 3: 8400 4200 586 1578 479 526 511 456 526 1531 588 495 526 526 588 606 526 599 526 1578 477 526 495 1578 449 1578 507 1578 526 526 526 526 526 476 526
