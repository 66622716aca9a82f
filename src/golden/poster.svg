<svg xmlns='http://www.w3.org/2000/svg' width='36.57mm' height='11.615mm' viewBox='-1393 -9426 36570 11615'>
<title>Caddisfly Gravel Work</title>
<g transform='scale(1 -1)'>
<rect x='-1393' y='-2189' width='36570' height='11615' fill='#12292d'/>
<g transform='translate(9997 4033)'><clipPath id='unrolled'><path d='M-6180,-4033 -6076,-3937 -5970,-3843 -5863,-3750 -5754,-3660 -5644,-3571 -5532,-3483 -5419,-3398 -5305,-3314 -5189,-3232 -5073,-3152 -4955,-3073 -4835,-2997 -4715,-2922 -4593,-2850 -4471,-2779 -4347,-2710 -4222,-2643 -4096,-2578 -3969,-2515 -3841,-2454 -3713,-2395 -3583,-2338 -3452,-2283 -3321,-2230 -3189,-2179 -3056,-2130 -2922,-2084 -2787,-2039 -2652,-1997 -2517,-1956 -2380,-1918 -2243,-1882 -2106,-1848 -1968,-1816 -1829,-1786 -1690,-1759 -1551,-1734 -1411,-1710 -1271,-1690 -1130,-1671 -990,-1654 -849,-1640 -708,-1628 -566,-1618 -425,-1610 -283,-1604 -142,-1601 0,-1600 142,-1601 283,-1604 425,-1610 566,-1618 708,-1628 849,-1640 990,-1654 1130,-1671 1271,-1690 1411,-1710 1551,-1734 1690,-1759 1829,-1786 1968,-1816 2106,-1848 2243,-1882 2380,-1918 2517,-1956 2652,-1997 2787,-2039 2922,-2084 3056,-2130 3189,-2179 3321,-2230 3452,-2283 3583,-2338 3713,-2395 3841,-2454 3969,-2515 4096,-2578 4222,-2643 4347,-2710 4471,-2779 4593,-2850 4715,-2922 4835,-2997 4955,-3073 5073,-3152 5189,-3232 5305,-3314 5419,-3398 5532,-3483 5644,-3571 5754,-3660 5863,-3750 5970,-3843 6076,-3937 6180,-4033 9997,65 9828,220 9657,372 9484,521 9308,668 9129,812 8949,954 8766,1092 8581,1227 8395,1360 8206,1490 8015,1617 7822,1740 7627,1861 7430,1979 7232,2093 7032,2205 6830,2313 6626,2418 6421,2520 6214,2619 6006,2714 5796,2806 5585,2895 5372,2981 5158,3063 4943,3142 4727,3218 4509,3290 4290,3358 4071,3424 3850,3486 3629,3544 3406,3599 3183,3650 2959,3698 2734,3743 2508,3784 2282,3821 2056,3855 1829,3886 1601,3912 1373,3936 1145,3955 916,3971 687,3984 458,3993 229,3998 0,4000 -229,3998 -458,3993 -687,3984 -916,3971 -1145,3955 -1373,3936 -1601,3912 -1829,3886 -2056,3855 -2282,3821 -2508,3784 -2734,3743 -2959,3698 -3183,3650 -3406,3599 -3629,3544 -3850,3486 -4071,3424 -4290,3358 -4509,3290 -4727,3218 -4943,3142 -5158,3063 -5372,2981 -5585,2895 -5796,2806 -6006,2714 -6214,2619 -6421,2520 -6626,2418 -6830,2313 -7032,2205 -7232,2093 -7430,1979 -7627,1861 -7822,1740 -8015,1617 -8206,1490 -8395,1360 -8581,1227 -8766,1092 -8949,954 -9129,812 -9308,668 -9484,521 -9657,372 -9828,220 -9997,65z'/></clipPath>
<g id='case' clip-path='url(#unrolled)' fill='none' stroke-linejoin='round'>
<path d='M-6180,-4033 -6076,-3937 -5970,-3843 -5863,-3750 -5754,-3660 -5644,-3571 -5532,-3483 -5419,-3398 -5305,-3314 -5189,-3232 -5073,-3152 -4955,-3073 -4835,-2997 -4715,-2922 -4593,-2850 -4471,-2779 -4347,-2710 -4222,-2643 -4096,-2578 -3969,-2515 -3841,-2454 -3713,-2395 -3583,-2338 -3452,-2283 -3321,-2230 -3189,-2179 -3056,-2130 -2922,-2084 -2787,-2039 -2652,-1997 -2517,-1956 -2380,-1918 -2243,-1882 -2106,-1848 -1968,-1816 -1829,-1786 -1690,-1759 -1551,-1734 -1411,-1710 -1271,-1690 -1130,-1671 -990,-1654 -849,-1640 -708,-1628 -566,-1618 -425,-1610 -283,-1604 -142,-1601 0,-1600 142,-1601 283,-1604 425,-1610 566,-1618 708,-1628 849,-1640 990,-1654 1130,-1671 1271,-1690 1411,-1710 1551,-1734 1690,-1759 1829,-1786 1968,-1816 2106,-1848 2243,-1882 2380,-1918 2517,-1956 2652,-1997 2787,-2039 2922,-2084 3056,-2130 3189,-2179 3321,-2230 3452,-2283 3583,-2338 3713,-2395 3841,-2454 3969,-2515 4096,-2578 4222,-2643 4347,-2710 4471,-2779 4593,-2850 4715,-2922 4835,-2997 4955,-3073 5073,-3152 5189,-3232 5305,-3314 5419,-3398 5532,-3483 5644,-3571 5754,-3660 5863,-3750 5970,-3843 6076,-3937 6180,-4033 9997,65 9828,220 9657,372 9484,521 9308,668 9129,812 8949,954 8766,1092 8581,1227 8395,1360 8206,1490 8015,1617 7822,1740 7627,1861 7430,1979 7232,2093 7032,2205 6830,2313 6626,2418 6421,2520 6214,2619 6006,2714 5796,2806 5585,2895 5372,2981 5158,3063 4943,3142 4727,3218 4509,3290 4290,3358 4071,3424 3850,3486 3629,3544 3406,3599 3183,3650 2959,3698 2734,3743 2508,3784 2282,3821 2056,3855 1829,3886 1601,3912 1373,3936 1145,3955 916,3971 687,3984 458,3993 229,3998 0,4000 -229,3998 -458,3993 -687,3984 -916,3971 -1145,3955 -1373,3936 -1601,3912 -1829,3886 -2056,3855 -2282,3821 -2508,3784 -2734,3743 -2959,3698 -3183,3650 -3406,3599 -3629,3544 -3850,3486 -4071,3424 -4290,3358 -4509,3290 -4727,3218 -4943,3142 -5158,3063 -5372,2981 -5585,2895 -5796,2806 -6006,2714 -6214,2619 -6421,2520 -6626,2418 -6830,2313 -7032,2205 -7232,2093 -7430,1979 -7627,1861 -7822,1740 -8015,1617 -8206,1490 -8395,1360 -8581,1227 -8766,1092 -8949,954 -9129,812 -9308,668 -9484,521 -9657,372 -9828,220 -9997,65z' fill='#241d17'/>
<g stroke='#3f3122'><path d='M-4413,1016 -6846,759 -7363,-819 -6007,-1381 -3690,-653 -3697,623z' stroke-width='923'/><path d='M11341,-5438 10913,-3030 9302,-2626 8837,-4018 9728,-6278 11000,-6180z' stroke-width='923'/><path d='M-682,1038 -902,1974 -2326,2784 -3216,2519 -3876,1650 -3616,192 -2825,-373 -1115,54z' stroke-width='974'/></g>
<g stroke='#e8d29c' stroke-opacity='0.6'><path d='M-4413,1016 -4651,1628 -4819,973 -5223,1411 -5224,930 -5525,1301 -5630,888 -5546,1446 -6035,845 -5959,1510 -6441,802 -6551,1371 -6846,759 -7458,940 -6975,365 -7696,137 -7105,-30 -7768,-315 -7234,-425 -7850,-333 -7363,-819 -7200,-1348 -7024,-960 -7269,-1240 -6685,-1100 -7016,-1632 -6346,-1241 -6614,-1679 -6007,-1381 -5458,-1662 -5621,-1260 -5596,-1753 -5235,-1138 -4649,-1487 -4849,-1017 -4598,-1398 -4462,-896 -3962,-1103 -4076,-774 -3699,-1228 -3690,-653 -3115,-577 -3692,-228 -3088,168 -3695,198 -3101,75 -3697,623 -3313,1153 -3936,754 -3907,1183 -4174,885 -4133,1321z' stroke-width='41'/><path d='M11341,-5438 11935,-5158 11270,-5037 11678,-4603 11198,-4635 11547,-4309 11127,-4234 11690,-4278 11056,-3833 11724,-3862 10984,-3431 11544,-3281 10913,-3030 11050,-2407 10510,-2929 10232,-2226 10108,-2828 9776,-2186 9705,-2727 9752,-2106 9302,-2626 8786,-2825 9186,-2974 8888,-2750 9070,-3322 8515,-3030 8953,-3670 8497,-3434 8837,-4018 8596,-4586 8986,-4395 8495,-4454 9134,-4771 8828,-5380 9283,-5148 8920,-5425 9431,-5525 9260,-6038 9580,-5901 9153,-6310 9728,-6278 9845,-6846 10152,-6245 10589,-6820 10576,-6213 10496,-6814 11000,-6180 11556,-6526 11114,-5933 11543,-5931 11227,-5685 11665,-5696z' stroke-width='41'/><path d='M-682,1038 -272,1490 -755,1350 -348,1504 -829,1662 -313,2117 -902,1974 -1035,2777 -1258,2177 -1266,2971 -1614,2379 -1516,3085 -1970,2582 -2131,3141 -2326,2784 -2568,3427 -2623,2696 -2726,3334 -2919,2607 -3303,2945 -3216,2519 -3636,2901 -3436,2229 -4032,2548 -3656,1940 -4154,2039 -3876,1650 -4507,1351 -3811,1286 -4236,967 -3746,921 -4176,427 -3681,557 -4284,551 -3616,192 -3608,-295 -3352,4 -3368,-724 -3089,-185 -3260,-526 -2825,-373 -2422,-718 -2398,-266 -1819,-735 -1970,-160 -1429,-706 -1543,-53 -987,-500 -1115,54 -373,162 -971,382 -323,149 -826,710 -307,519z' stroke-width='43'/></g>
<path d='M-6201,-4050 -5951,-3824 -7023,-2637 -7273,-2862zM-5991,-3859 -5734,-3642 -6769,-2421 -7026,-2639zM-5775,-3675 -5512,-3466 -6508,-2214 -6771,-2423zM-5554,-3498 -5284,-3297 -6240,-2014 -6510,-2216zM-5327,-3328 -5051,-3136 -5967,-1824 -6243,-2016zM-5095,-3165 -4814,-2981 -5688,-1641 -5970,-1825zM-4859,-3010 -4571,-2835 -5403,-1468 -5691,-1643zM-4617,-2862 -4324,-2696 -5113,-1304 -5406,-1470zM-4371,-2721 -4073,-2565 -4818,-1149 -5116,-1305zM-4121,-2589 -3818,-2441 -4518,-1003 -4821,-1150zM-3866,-2464 -3559,-2326 -4214,-866 -4521,-1004zM-3608,-2347 -3297,-2219 -3906,-739 -4217,-868zM-3346,-2238 -3031,-2120 -3594,-622 -3909,-741zM-3081,-2138 -2763,-2029 -3278,-515 -3597,-623zM-2813,-2046 -2491,-1947 -2959,-417 -3281,-516zM-2543,-1962 -2218,-1874 -2638,-330 -2963,-418zM-2269,-1887 -1942,-1809 -2313,-253 -2641,-331zM-1994,-1820 -1664,-1752 -1987,-185 -2317,-253zM-1717,-1762 -1385,-1705 -1658,-128 -1990,-186zM-1437,-1713 -1104,-1666 -1328,-82 -1662,-129zM-1157,-1673 -822,-1636 -997,-45 -1332,-82zM-875,-1641 -540,-1615 -665,-19 -1000,-46zM-593,-1618 -257,-1602 -332,-4 -668,-20zM-310,-1604 27,-1598 2,1 -335,-4zM-27,-1598 310,-1604 335,-4 -2,1zM257,-1602 593,-1618 668,-20 332,-4zM540,-1615 875,-1641 1000,-46 665,-19zM822,-1636 1157,-1673 1332,-82 997,-45zM1104,-1666 1437,-1713 1662,-129 1328,-82zM1385,-1705 1717,-1762 1990,-186 1658,-128zM1664,-1752 1994,-1820 2317,-253 1987,-185zM1942,-1809 2269,-1887 2641,-331 2313,-253zM2218,-1874 2543,-1962 2963,-418 2638,-330zM2491,-1947 2813,-2046 3281,-516 2959,-417zM2763,-2029 3081,-2138 3597,-623 3278,-515zM3031,-2120 3346,-2238 3909,-741 3594,-622zM3297,-2219 3608,-2347 4217,-868 3906,-739zM3559,-2326 3866,-2464 4521,-1004 4214,-866zM3818,-2441 4121,-2589 4821,-1150 4518,-1003zM4073,-2565 4371,-2721 5116,-1305 4818,-1149zM4324,-2696 4617,-2862 5406,-1470 5113,-1304zM4571,-2835 4859,-3010 5691,-1643 5403,-1468zM4814,-2981 5095,-3165 5970,-1825 5688,-1641zM5051,-3136 5327,-3328 6243,-2016 5967,-1824zM5284,-3297 5554,-3498 6510,-2216 6240,-2014zM5512,-3466 5775,-3675 6771,-2423 6508,-2214zM5734,-3642 5991,-3859 7026,-2639 6769,-2421zM5951,-3824 6201,-4050 7273,-2862 7023,-2637z' fill='#e8d29c'/>
<g><polygon class='grain-0' points='-4413,1016 -6846,759 -7363,-819 -6007,-1381 -3690,-653 -3697,623' fill='#4b5e71'/><path d='M-4876,637 -4555,226' fill='none' stroke='#3d5062' stroke-width='112' stroke-linecap='round'/><path d='M-5663,604 -4425,-247' fill='none' stroke='#5b6f82' stroke-width='128' stroke-linecap='round'/><path d='M-6566,289 -5224,-616' fill='none' stroke='#3d5062' stroke-width='122' stroke-linecap='round'/><path d='M-6713,-328 -6058,-724' fill='none' stroke='#5b6f82' stroke-width='102' stroke-linecap='round'/><path d='M-4413,1016 -6846,759 -6509,528 -4913,671z' fill='#516578'/><path d='M-6846,759 -7363,-819 -6748,-474 -6509,528z' fill='#5c7084'/><path d='M-7363,-819 -6007,-1381 -5924,-773 -6748,-474z' fill='#425568'/><path d='M-6007,-1381 -3690,-653 -4376,-425 -5924,-773z' fill='#334658'/><path d='M-3690,-653 -3697,623 -4597,380 -4376,-425z' fill='#2f4153'/><path d='M-3697,623 -4413,1016 -4913,671 -4597,380z' fill='#435668'/></g>
<g><polygon class='grain-0' points='11341,-5438 10913,-3030 9302,-2626 8837,-4018 9728,-6278 11000,-6180' fill='#4b5e71'/><path d='M10930,-5003 10543,-5353' fill='none' stroke='#3d5062' stroke-width='112' stroke-linecap='round'/><path d='M10842,-4221 10081,-5516' fill='none' stroke='#5b6f82' stroke-width='128' stroke-linecap='round'/><path d='M10463,-3343 9656,-4745' fill='none' stroke='#3d5062' stroke-width='122' stroke-linecap='round'/><path d='M9838,-3240 9489,-3921' fill='none' stroke='#5b6f82' stroke-width='102' stroke-linecap='round'/><path d='M11341,-5438 10913,-3030 10706,-3383 10962,-4964z' fill='#516578'/><path d='M10913,-3030 9302,-2626 9690,-3215 10706,-3383z' fill='#5c7084'/><path d='M9302,-2626 8837,-4018 9450,-4058 9690,-3215z' fill='#425568'/><path d='M8837,-4018 9728,-6278 9906,-5577 9450,-4058z' fill='#334658'/><path d='M9728,-6278 11000,-6180 10693,-5299 9906,-5577z' fill='#2f4153'/><path d='M11000,-6180 11341,-5438 10962,-4964 10693,-5299z' fill='#435668'/></g>
<g><polygon class='grain-2' points='-682,1038 -902,1974 -2326,2784 -3216,2519 -3876,1650 -3616,192 -2825,-373 -1115,54' fill='#8b3347'/><path d='M-1417,1181 -1380,1809 -2740,1738z' fill='#ac5163'/><path d='M-682,1038 -902,1974 -1380,1809 -1417,1181z' fill='#731d33'/><path d='M-902,1974 -2326,2784 -2397,2357 -1380,1809z' fill='#893246'/><path d='M-2326,2784 -3216,2519 -3041,2223 -2397,2357z' fill='#9c4355'/><path d='M-3216,2519 -3876,1650 -3485,1577 -3041,2223z' fill='#a04659'/><path d='M-3876,1650 -3616,192 -3306,546 -3485,1577z' fill='#943c4f'/><path d='M-3616,192 -2825,-373 -2752,107 -3306,546z' fill='#7f293d'/><path d='M-2825,-373 -1115,54 -1584,493 -2752,107z' fill='#6b142d'/><path d='M-1115,54 -682,1038 -1417,1181 -1584,493z' fill='#68112b'/></g>

<g stroke='#e8d29c'><path d='M-4413,1016 -6846,759 -7363,-819 -6007,-1381 -3690,-653 -3697,623z' stroke-width='72'/><path d='M11341,-5438 10913,-3030 9302,-2626 8837,-4018 9728,-6278 11000,-6180z' stroke-width='72'/><path d='M-682,1038 -902,1974 -2326,2784 -3216,2519 -3876,1650 -3616,192 -2825,-373 -1115,54z' stroke-width='76'/></g>
</g></g>
<path d='M21387,-24h11940' stroke='#5d7f7c' stroke-width='49'/>
<g id='heap' transform='translate(27357 0)'>
<g><polygon class='grain-1' points='-2025,1071 -1011,102 -89,5 1136,372 897,1503 172,1748 -1696,1482' fill='#5d6f80'/><path d='M-904,1446 489,1402' fill='none' stroke='#4f6171' stroke-width='68' stroke-linecap='round'/><path d='M-1364,1307 570,909' fill='none' stroke='#6e8092' stroke-width='102' stroke-linecap='round'/><path d='M-1387,1141 426,574' fill='none' stroke='#4f6171' stroke-width='43' stroke-linecap='round'/><path d='M-1116,714 -146,447' fill='none' stroke='#6e8092' stroke-width='97' stroke-linecap='round'/><path d='M-2025,1071 -1011,102 -882,379 -1392,1107z' fill='#526374'/><path d='M-1011,102 -89,5 -246,425 -882,379z' fill='#445565'/><path d='M-89,5 1136,372 619,617 -246,425z' fill='#3f5060'/><path d='M1136,372 897,1503 489,1403 619,617z' fill='#4c5d6e'/><path d='M897,1503 172,1748 -47,1560 489,1403z' fill='#657788'/><path d='M172,1748 -1696,1482 -1352,1387 -47,1560z' fill='#6d7f90'/><path d='M-1696,1482 -2025,1071 -1392,1107 -1352,1387z' fill='#6f8193'/></g>
</g>
<g id='lettering' font-family='Georgia, Times New Roman, serif' font-size='100' fill='#f1e6c8'>
<g transform='translate(21387 8033)'><text transform='translate(0 -995) scale(11.94 -11.94)' text-anchor='start'>Caddisfly Gravel Work</text>
<text transform='translate(0 -1791) scale(3.98 -3.98)' text-anchor='start'>One grain at a time: turned, tried, and bound with silk. No. 1</text>
<g><polygon class='grain-2' points='-15,-3272 109,-3485 520,-3578 719,-3446 816,-3182 643,-2843 406,-2764 18,-2997' fill='#8b3347'/><path d='M128,-3211 178,-3379 508,-3261z' fill='#ac5163'/><path d='M-15,-3272 109,-3485 178,-3379 128,-3211z' fill='#862f43'/><path d='M109,-3485 520,-3578 467,-3435 178,-3379z' fill='#701a31'/><path d='M520,-3578 719,-3446 621,-3358 467,-3435z' fill='#660f29'/><path d='M719,-3446 816,-3182 677,-3163 621,-3358z' fill='#6b142d'/><path d='M816,-3182 643,-2843 557,-2923 677,-3163z' fill='#7e283d'/><path d='M643,-2843 406,-2764 391,-2859 557,-2923z' fill='#943b4e'/><path d='M406,-2764 18,-2997 125,-3036 391,-2859z' fill='#a04659'/><path d='M18,-2997 -15,-3272 128,-3211 125,-3036z' fill='#973e51'/></g>
<text transform='translate(995 -3184) scale(3.98 -3.98)' text-anchor='start'>garnet</text>
<text transform='translate(995 -3582) scale(2.48 -2.48)' text-anchor='start'>1 of 1 used</text>
<g><polygon class='grain-0' points='4400,-3512 4717,-3101 4550,-2790 4265,-2916 4038,-3378 4235,-3564' fill='#4b5e71'/><path d='M4363,-3371 4247,-3358' fill='none' stroke='#3d5062' stroke-width='24' stroke-linecap='round'/><path d='M4476,-3246 4163,-3311' fill='none' stroke='#5b6f82' stroke-width='27' stroke-linecap='round'/><path d='M4560,-3061 4220,-3133' fill='none' stroke='#3d5062' stroke-width='26' stroke-linecap='round'/><path d='M4481,-2947 4320,-2988' fill='none' stroke='#5b6f82' stroke-width='22' stroke-linecap='round'/><path d='M4400,-3512 4717,-3101 4590,-3106 4374,-3370z' fill='#2d4051'/><path d='M4717,-3101 4550,-2790 4462,-2920 4590,-3106z' fill='#415466'/><path d='M4550,-2790 4265,-2916 4292,-3001 4462,-2920z' fill='#5c7083'/><path d='M4265,-2916 4038,-3378 4132,-3294 4292,-3001z' fill='#5a6e81'/><path d='M4038,-3378 4235,-3564 4275,-3374 4132,-3294z' fill='#3f5265'/><path d='M4235,-3564 4400,-3512 4374,-3370 4275,-3374z' fill='#2d4051'/></g>
<text transform='translate(4975 -3184) scale(3.98 -3.98)' text-anchor='start'>slate</text>
<text transform='translate(4975 -3582) scale(2.48 -2.48)' text-anchor='start'>1 of 2 used</text>
</g>
<text transform='translate(9997 -1194) scale(4.97 -4.97)' text-anchor='middle'>The case, unrolled: 2 grains</text>

<text transform='translate(27357 -1194) scale(4.97 -4.97)' text-anchor='middle'>The heap: 1 reject</text>

</g>
</g>
</svg>
