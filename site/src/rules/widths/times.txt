32 250 333 408 500 500 833 778 180 333 333 500 564 250 333 250 278
48 500 500 500 500 500 500 500 500 500 500 278 278 564 564 564 444
64 921 722 667 667 722 611 556 722 722 333 389 722 611 889 722 722
80 556 722 667 556 611 722 722 944 722 722 611 333 278 333 469 500
96 333 444 500 444 500 444 333 500 500 278 278 500 278 778 500 500
112 500 500 333 389 278 500 500 722 500 500 444 480 200 480 541
160 250 333 500 500 500 500 200 500 333 760 276 500 564 333 760 500
176 400 549 300 300 333 576 453 250 333 300 310 500 750 750 750 444
192 722 722 722 722 722 722 889 667 611 611 611 611 333 333 333 333
208 722 722 722 722 722 722 722 564 722 722 722 722 722 722 556 500
224 444 444 444 444 444 444 667 444 444 444 444 444 278 278 278 278
240 500 500 500 500 500 500 500 549 500 500 500 500 500 500 500 500
256 722 444 722 444 722 444 667 444 667 444 667 444 667 444 722 646
272 722 500 611 444 611 444 611 444 611 444 611 444 722 500 722 500
288 722 500 722 500 722 500 722 500 333 278 333 278 333 278 333 278
304 333 278 708 552 389 278 722 500 500 611 278 611 278 611 406 611
320 344 611 278 722 500 722 500 722 500 604 702 495 722 500 722 500
336 722 500 889 722 667 333 667 333 667 333 556 389 556 389 556 389
352 556 389 611 278 611 427 611 278 722 500 722 500 722 500 722 500
368 722 500 722 500 944 722 722 500 722 611 444 611 444 611 444 278
402 500
506 722 444 889 667 722 500
536 556 389 611 278
710 333 333
713 333
728 333 333 333 333 333 333
894 278
900 333 333 722 278 694 808 411
908 722
910 816 743 269 722 667 578 643 611 611 722 722 333 722 725 889 722
926 643 722 722 556
931 582 611 722 731 722 738 743 333 722 524 420 523 269 495 524 509
947 442 471 420 414 523 479 269 504 485 536 452 446 500 505 499 396
963 539 402 495 577 444 626 658 269 495 500 495 658
1024 611 611 752 578 660 556 333 333 389 872 872 741 667 722 708 722
1040 722 574 667 578 682 611 896 501 722 722 667 678 889 722 722 722
1056 556 667 611 708 790 722 722 650 1009 1009 706 872 574 660 1028 667
1072 444 509 472 410 509 444 691 395 535 535 486 499 633 535 500 535
1088 500 444 437 500 648 500 535 503 770 770 517 672 456 429 747 460
1104 444 444 483 410 429 389 278 278 278 727 723 500 486 535 500 535
1168 450 351
7808 944 722 944 722 944 722
7922 722 500
8208 333 333
8211 500 1000 1000
8215 500 333 333 333 333 444 444 444
8224 500 500 350
8230 1000
8240 1000
8242 219 417
8249 333 333
8252 573
8254 333
8260 167
8319 315
8355 500 500
8359 969
8364 500
8453 833
8467 479
8470 954
8482 980
8486 768
8494 600
8539 750 750 750 750
8592 1000 500 1000 500 1000 500
8616 500
8706 494
8710 612
8719 823
8721 713 564
8725 167
8729 250 549
8734 713 979
8745 722
8747 274
8776 549
8800 549 564
8804 549 549
8962 600
8976 564
8992 604 604
9472 708
9474 708
9484 708
9488 708
9492 708
9496 708
9500 708
9508 708
9516 708
9524 708
9532 708
9552 708 708 708 708 708 708 708 708 708 708 708 708 708 708 708 708
9568 708 708 708 708 708 708 708 708 708 708 708 708 708
9600 708
9604 708
9608 708
9612 708
9616 708 708 708 729
9632 604 604
9642 354 354 1000
9650 990
9658 990
9660 990
9668 990
9674 494 604
9679 604
9688 604 604
9702 354
9786 1021 1052 917
9792 750
9794 750
9824 531
9827 656
9829 594 510
9834 500 750 750
64257 556 556
