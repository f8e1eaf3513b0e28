32 278 278 355 556 556 889 667 191 333 333 389 584 278 333 278 278
48 556 556 556 556 556 556 556 556 556 556 278 278 584 584 584 556
64 1015 667 667 722 722 667 611 778 722 278 500 667 556 833 722 778
80 667 778 722 667 611 722 667 944 667 667 611 278 278 278 469 556
96 333 556 556 500 556 556 278 556 556 222 222 500 222 833 556 556
112 556 556 333 500 278 556 500 722 500 500 500 334 260 334 584
160 278 333 556 556 556 556 260 556 333 737 370 556 584 333 737 552
176 400 549 333 333 333 576 537 278 333 333 365 556 834 834 834 611
192 667 667 667 667 667 667 1000 722 667 667 667 667 278 278 278 278
208 722 722 778 778 778 778 778 584 778 722 722 722 722 667 667 611
224 556 556 556 556 556 556 889 500 556 556 556 556 278 278 278 278
240 556 556 556 556 556 556 556 549 611 556 556 556 556 500 556 500
256 667 556 667 556 667 556 722 500 722 500 722 500 722 500 722 625
272 722 556 667 556 667 556 667 556 667 556 667 556 778 556 778 556
288 778 556 778 556 722 556 722 556 278 278 278 278 278 278 278 222
304 278 278 733 444 500 222 667 500 500 556 222 556 222 556 281 556
320 400 556 222 722 556 722 556 722 556 615 723 556 778 556 778 556
336 778 556 1000 944 722 333 722 333 722 333 667 500 667 500 667 500
352 667 500 611 278 611 354 611 278 722 556 722 556 722 556 722 556
368 722 556 722 556 944 722 667 500 667 611 500 611 500 611 500 222
402 556
506 667 556 1000 889 778 611
536 667 500 611 278
710 333 333
713 333
728 333 333 333 333 333 333
894 278
900 333 333 667 278 789 846 389
908 794
910 865 775 222 667 667 570 671 667 611 722 778 278 667 667 833 722
926 648 778 725 667
931 600 611 667 837 667 831 761 278 667 570 439 555 222 550 570 571
947 500 556 439 463 555 542 222 500 492 548 500 447 556 670 573 486
963 603 374 550 652 546 728 779 222 550 556 550 779
1024 667 667 843 544 708 667 278 278 500 1066 982 844 589 715 639 724
1040 667 651 667 544 704 667 917 614 715 715 589 686 833 722 778 725
1056 667 722 611 639 795 667 727 673 920 923 805 886 651 694 1022 682
1072 556 562 522 493 553 556 688 465 556 556 472 564 686 550 556 556
1088 556 500 833 500 835 500 572 518 830 851 621 736 526 492 752 534
1104 556 556 556 378 496 500 222 222 222 910 828 556 472 565 500 556
1138 778 556
1168 492 339
7808 944 722 944 722 944 722
7922 667 500
8208 333 333
8211 556 1000 1000
8215 552 222 222 222 222 333 333 333
8224 556 556 350
8230 1000
8240 1000
8242 188 354
8249 333 333
8252 500
8254 333
8260 167
8319 365
8355 556 556
8359 1094
8364 556
8453 885
8467 323
8470 1083
8482 1000
8486 768
8494 600
8539 834 834 834 834
8592 1000 500 998 500 1000 500
8616 500
8706 494
8710 612
8719 823
8721 713 584
8725 167
8729 278 549
8734 713 979
8745 719
8747 274
8776 549
8800 549 584
8804 549 549
8962 604
8976 584
8992 604 604
9472 708
9474 625
9484 708
9488 708
9492 708
9496 708
9500 708
9508 708
9516 708
9524 708
9532 708
9552 708 708 708 708 708 708 708 708 708 708 708 708 708 708 708 708
9568 708 708 708 708 708 708 708 708 708 708 708 708 708
9600 708
9604 708
9608 708
9612 708
9616 708 708 708 729
9632 604 604
9642 354 354 1000
9650 990
9658 990
9660 990
9668 990
9674 494 604
9679 604
9688 604 604
9702 354
9786 1021 1052 917
9792 750
9794 750
9824 531
9827 656
9829 594 510
9834 500 750 750
64257 500 500
