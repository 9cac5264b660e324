credit_score,income,outcome
750,39,repaid
800,78,repaid
815,91,repaid
625,96,repaid
615,43,repaid
615,42,repaid
550,43,repaid
690,93,repaid
630,32,repaid
640,26,repaid
530,81,repaid
595,85,repaid
625,71,repaid
775,28,repaid
790,34,repaid
705,32,repaid
700,34,repaid
580,92,repaid
755,70,repaid
755,36,repaid
565,70,repaid
690,87,repaid
575,45,repaid
635,57,repaid
775,76,repaid
780,69,repaid
805,94,repaid
675,87,repaid
615,81,repaid
580,20,repaid
760,49,repaid
685,78,repaid
770,87,repaid
780,84,repaid
660,34,repaid
730,39,repaid
770,31,repaid
535,23,repaid
590,84,repaid
690,22,repaid
620,62,repaid
740,37,repaid
785,96,repaid
530,30,repaid
625,46,repaid
795,45,repaid
760,48,repaid
550,25,repaid
790,45,repaid
645,83,repaid
540,88,repaid
585,82,repaid
665,78,repaid
645,76,repaid
805,24,repaid
635,67,repaid
635,96,repaid
520,46,default
635,38,repaid
690,44,repaid
525,41,repaid
680,41,repaid
560,34,repaid
660,82,repaid
785,22,repaid
620,72,repaid
745,26,repaid
530,70,repaid
810,48,repaid
640,80,repaid
625,99,repaid
810,35,repaid
775,57,repaid
770,79,repaid
615,82,repaid
605,23,repaid
720,64,repaid
535,75,repaid
705,99,default
525,31,default
680,24,repaid
580,85,repaid
580,81,repaid
670,64,repaid
530,68,default
710,70,repaid
610,43,repaid
555,84,repaid
625,88,repaid
815,71,repaid
755,69,repaid
695,65,repaid
635,73,repaid
660,81,repaid
780,41,repaid
760,97,repaid
740,69,repaid
530,39,default
760,22,repaid
545,32,default
