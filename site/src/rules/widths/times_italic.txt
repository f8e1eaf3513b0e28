32 250 333 420 500 500 833 778 214 333 333 500 675 250 333 250 278
48 500 500 500 500 500 500 500 500 500 500 333 333 675 675 675 500
64 920 611 611 667 722 611 611 722 722 333 444 667 556 833 667 722
80 611 722 611 500 556 722 611 833 611 556 556 389 278 389 422 500
96 333 500 500 444 500 444 278 500 500 278 278 444 278 722 500 500
112 500 500 389 389 278 500 444 667 444 444 389 400 275 400 541
160 250 389 500 500 500 500 275 500 333 760 276 500 675 333 760 500
176 400 549 300 300 333 576 523 250 333 300 310 500 750 750 750 500
192 611 611 611 611 611 611 889 667 611 611 611 611 333 333 333 333
208 722 667 722 722 722 722 722 675 722 722 722 722 722 556 611 500
224 500 500 500 500 500 500 667 444 444 444 444 444 278 278 278 278
240 500 500 500 500 500 500 500 549 500 500 500 500 500 444 500 444
256 611 500 611 500 611 500 667 444 667 444 667 444 667 444 722 608
272 722 500 611 444 611 444 611 444 611 444 611 444 722 500 722 500
288 722 500 722 500 722 500 722 500 333 278 333 278 333 278 333 278
304 333 278 750 500 444 278 667 444 444 556 278 556 278 556 364 556
320 323 556 278 667 500 667 500 667 500 577 696 482 722 500 722 500
336 722 500 944 667 611 389 611 389 611 389 500 389 500 389 500 389
352 500 389 556 278 556 364 556 278 722 500 722 500 722 500 722 500
368 722 500 722 500 833 667 556 444 556 556 389 556 389 556 389 278
402 500
506 611 500 889 667 722 500
536 500 389 556 278
710 333 333
713 333
728 333 333 333 333 333 333
894 333
900 333 333 611 333 679 792 402
908 722
910 660 726 278 611 611 569 587 611 556 722 722 333 667 604 833 667
926 639 722 722 611
931 594 556 556 761 611 703 723 333 556 525 394 496 278 459 525 498
947 394 465 394 405 496 491 278 480 433 502 444 428 500 501 480 406
963 493 358 459 553 440 621 706 278 459 500 459 698
1024 611 611 797 569 669 500 333 333 444 927 921 799 664 722 673 722
1040 611 590 611 569 636 611 916 495 722 722 664 677 833 722 722 722
1056 611 667 556 673 804 611 722 689 1043 1043 676 872 590 655 1032 657
1072 500 503 434 390 506 444 930 390 500 500 468 436 638 496 500 500
1088 500 444 722 444 710 444 500 477 755 755 519 677 455 441 705 465
1104 444 444 479 377 436 389 278 278 278 679 712 500 468 578 444 500
1168 440 315
7808 833 667 833 667 833 667
7922 556 444
8208 333 333
8211 500 889 1000
8215 500 333 333 333 333 556 556 556
8224 500 500 350
8230 889
8240 1000
8242 219 417
8249 333 333
8252 573
8254 333
8260 167
8319 315
8355 500 500
8359 990
8364 500
8453 833
8467 417
8470 943
8482 980
8486 768
8494 600
8539 750 750 750 750
8592 1000 500 1000 500 1000 500
8616 500
8706 494
8710 612
8719 823
8721 713 675
8725 167
8729 250 549
8734 713 979
8745 722
8747 274
8776 549
8800 549 675
8804 549 549
8962 600
8976 675
8992 604 604
9472 708
9474 616
9484 708
9488 708
9492 708
9496 708
9500 708
9508 708
9516 708
9524 708
9532 708
9552 708 708 708 708 708 708 708 708 708 708 708 708 708 708 708 708
9568 708 708 708 708 708 708 708 708 708 708 708 708 708
9600 708
9604 708
9608 708
9612 708
9616 708 708 708 729
9632 604 604
9642 354 354 1000
9650 990
9658 990
9660 990
9668 990
9674 494 604
9679 604
9688 604 604
9702 354
9786 1021 1052 917
9792 750
9794 750
9824 531
9827 656
9829 594 510
9834 500 750 750
64257 500 500
