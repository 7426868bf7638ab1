[air conditioner]
key 1: 8496 4263 548 1614 579 518 548 548 548 579 518 1614 518 518 518 579 518 548 548 548 518 579 548 548 548 579 548 548 548 1614 548 548 518 548 579 1583 548 1614 518 1614 579 548 579 1614 548 548 579 1614 579 548 579 1583 548 1614 548 548 548 548 579
key 2: 8496 4263 548 1583 548 579 518 548 579 548 548 1614 518 548 518 548 579 579 579 548 548 548 579 548 518 548 579 579 548 548 579 1614 579 548 548 548 579 1644 518 548 579 1614 579 579 548 548 518 548 548 579 579 548 579 1614 548 1614 548 1614 518
key 3: 8496 4263 579 1644 579 579 548 548 579 518 548 1614 579 579 548 518 579 548 518 518 518 518 548 518 548 548 548 1583 579 548 548 548 518 1614 548 548 579 1614 548 1614 548 548 548 548 518 1583 548 548 548 1614 548 548 518 1614 579 548 579 548 518
key 4: 8496 4263 548 1583 548 548 518 548 548 579 548 1644 548 579 548 548 579 518 548 579 548 548 518 548 548 548 518 548 518 1583 548 548 548 548 579 548 548 1583 579 518 579 1614 579 548 548 1644 579 1583 548 548 548 1583 548 1644 548 1644 548 1614 518
key 5: 8496 4263 548 1614 579 548 518 548 579 548 548 1583 548 548 548 579 548 548 548 548 548 518 548 579 548 1644 548 579 548 518 518 1583 548 548 548 579 548 548 548 1644 579 1614 548 548 548 1583 548 1614 579 548 548 1644 579 1583 548 518 548 518 548
key 6: 8496 4263 548 1614 548 518 579 579 548 518 579 1644 548 579 518 548 548 548 579 579 518 548 548 518 518 1614 518 579 518 518 548 518 518 548 548 1644 548 548 518 548 548 1614 548 1583 548 1614 579 1614 579 1614 548 1614 518 548 548 518 518 1583 548
key 7: 8496 4263 579 1614 548 548 548 548 518 518 548 1644 548 518 548 548 579 579 548 548 548 548 579 548 548 1614 548 548 518 548 518 548 518 1644 548 548 548 1614 518 548 548 1614 579 1614 548 548 518 579 579 579 579 1583 548 1614 518 1614 548 1583 548
key 8: 8496 4263 579 1583 518 518 518 548 548 548 548 1614 518 579 548 518 579 548 548 548 548 548 548 518 579 579 548 1614 548 1614 579 1583 548 579 579 548 548 548 548 579 548 518 548 548 518 1614 548 579 548 1644 548 579 548 518 548 1614 548 1614 548
key 9: 8496 4263 518 1614 579 518 518 548 579 548 579 1614 548 548 548 548 579 548 548 579 518 548 548 518 548 579 548 579 548 1614 548 1614 548 1614 548 1614 548 579 579 1614 548 518 518 1644 548 548 579 548 548 1614 548 1644 548 548 548 1644 518 518 579
key 10: 8496 4263 579 1644 548 548 548 548 548 548 579 1583 548 548 548 548 579 548 579 518 579 518 548 518 548 518 548 579 518 548 548 1614 548 1614 548 548 548 1614 579 1614 548 1583 548 1644 579 548 518 548 548 548 548 579 518 548 579 1614 579 518 518
key 11: 8496 4263 579 1614 548 548 548 548 548 579 548 1614 548 579 548 548 548 579 548 548 548 518 548 579 548 1614 548 518 518 518 579 518 579 1614 548 1583 579 1614 579 1614 548 579 548 1644 548 1583 518 548 548 548 548 1644 548 1614 579 548 518 548 548
key 12: 8496 4263 548 1644 518 548 579 579 548 548 579 1644 548 548 548 548 579 579 548 548 579 518 548 579 548 548 548 579 579 518 548 548 548 1583 548 548 548 548 548 518 579 518 548 548 548 579 548 1614 548 1614 548 548 548 1644 518 548 579 518 579
