credit_score,income,outcome
595,95,repaid
635,97,repaid
705,28,repaid
810,80,repaid
590,44,repaid
670,89,repaid
670,70,repaid
565,49,repaid
795,86,repaid
520,28,default
705,25,repaid
525,54,repaid
750,69,repaid
810,74,repaid
775,93,repaid
815,37,repaid
550,24,default
585,53,repaid
655,58,repaid
785,69,repaid
690,94,repaid
590,63,repaid
815,23,repaid
710,40,repaid
620,89,repaid
700,33,repaid
585,93,repaid
555,28,repaid
720,81,repaid
775,28,repaid
565,22,default
765,73,repaid
530,97,repaid
530,68,repaid
625,90,repaid
605,84,repaid
530,59,default
550,96,repaid
580,72,repaid
600,39,repaid
795,63,repaid
560,68,repaid
795,86,repaid
795,96,repaid
550,99,repaid
775,84,repaid
720,50,repaid
655,53,repaid
695,63,repaid
650,94,repaid
640,98,repaid
560,27,repaid
625,79,repaid
810,65,repaid
605,82,repaid
535,22,repaid
600,78,repaid
710,60,repaid
575,60,repaid
790,96,repaid
770,68,repaid
780,23,repaid
735,36,repaid
590,54,repaid
575,75,repaid
550,33,repaid
625,48,repaid
790,41,repaid
755,47,repaid
660,54,repaid
555,24,repaid
580,60,repaid
785,93,repaid
605,63,repaid
725,30,repaid
630,95,repaid
610,86,repaid
605,79,repaid
650,57,repaid
650,24,repaid
565,45,default
785,99,repaid
655,91,repaid
815,48,repaid
665,86,repaid
690,63,repaid
795,28,repaid
610,35,repaid
530,24,repaid
740,85,repaid
805,75,repaid
520,81,repaid
570,84,default
730,22,repaid
650,26,repaid
715,34,repaid
600,89,repaid
770,27,repaid
580,35,repaid
780,35,repaid
770,55,repaid
775,36,repaid
520,82,repaid
795,71,repaid
605,51,repaid
685,86,repaid
670,61,repaid
520,27,repaid
530,35,default
670,24,repaid
545,85,repaid
620,40,repaid
630,69,repaid
705,58,repaid
580,62,repaid
560,91,default
750,68,repaid
700,42,repaid
665,97,repaid
690,68,repaid
530,99,repaid
535,67,repaid
760,60,repaid
740,73,repaid
595,47,repaid
740,95,repaid
655,48,repaid
800,23,repaid
635,91,repaid
600,35,repaid
555,87,repaid
730,33,repaid
700,88,repaid
705,20,repaid
595,69,repaid
545,92,default
800,68,repaid
525,63,repaid
555,23,repaid
735,81,repaid
610,94,repaid
545,24,repaid
700,85,repaid
595,33,repaid
550,90,default
620,92,repaid
540,50,repaid
725,51,repaid
740,70,repaid
710,70,repaid
695,73,repaid
640,84,repaid
815,72,repaid
570,73,repaid
760,94,repaid
685,81,repaid
645,39,repaid
675,81,repaid
685,76,repaid
790,43,repaid
760,45,repaid
680,60,repaid
790,88,repaid
610,72,repaid
705,94,repaid
800,47,repaid
605,81,repaid
580,42,repaid
595,61,repaid
795,38,repaid
740,81,repaid
585,79,repaid
805,91,repaid
750,29,repaid
645,25,repaid
590,50,repaid
765,28,repaid
790,52,repaid
580,53,repaid
715,24,repaid
600,41,repaid
620,43,repaid
750,30,repaid
600,57,repaid
660,94,repaid
625,20,repaid
625,75,repaid
540,46,repaid
755,82,repaid
690,60,repaid
605,29,repaid
555,76,repaid
810,52,repaid
740,67,repaid
635,77,repaid
735,53,repaid
625,92,repaid
555,83,repaid
535,57,repaid
700,43,repaid
