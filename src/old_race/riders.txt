Ines 5615841 6796 47 1 21750/0 25938/56268 25357/25797 21750/8987 25606/22847 27183/21607 27515/10618 25606/9413 21750/26134 25855/28424 26353/3449 21750/26085
Marco 5647326 8888 51 1 22167/5852 10476/0 7678/20416 -18843/9929 10504/12680 10137/34085 10085/12789 -10382/24042 23965/16333 10455/35169 -19412/2015 23965/29573
Greta 5647125 7694 11 0 24890/25984 16999/11562 17168/0 25598/32779 17027/16543 16660/21143 16608/9007 17087/15089 25598/2545 16978/14922 16884/60059 25598/22727
Tomas 5615642 868 27 2 26750/17234 29929/13932 29929/12767 26750/0 29929/30798 29929/30906 29929/14150 29929/13931 26750/8912 29929/24212 29929/25557 26750/32235
Yuki 5645923 6282 36 2 17642/22427 27200/14977 27200/20305 23059/31547 27200/0 27200/14758 27200/25569 27200/40473 22076/14845 27200/22113 27200/59371 19081/18388
Rocco 5646723 4556 33 2 -8122/14554 -14198/14184 17246/9424 10793/16428 -13602/27367 -12879/0 -12131/18914 9618/2657 -14483/18546 -14074/15722 7982/3034 -15374/15682
Amara 5646924 7792 83 3 13866/42003 12721/31134 12822/3880 18806/22896 12647/33610 15436/45895 15384/0 12775/23605 18664/35854 12564/19316 12650/4781 18664/29126
Piet 5647383 7896 55 2 10638/8851 22388/15562 24218/53784 15913/29994 23991/16007 22571/16443 23286/16650 24115/0 11696/25439 22738/32432 24021/23291 13783/4502
Sofia 5616100 2697 37 1 30000/23579 29645/38674 -70/5486 30000/37919 29645/31022 29645/7367 29645/32613 16621/12793 30000/0 29645/53278 13690/11778 30000/21536
Dario 5646122 4082 84 3 9834/21120 13727/4698 9005/37785 8510/2344 11173/28023 13056/33958 14069/53109 7797/6333 11630/21666 13848/0 11185/9144 9772/33135
Lena 5645708 7157 40 1 20605/7966 28800/38114 28800/20430 17042/43413 28800/11900 28800/23412 28800/23108 28800/58922 22403/24221 28800/24202 28800/0 16646/18641
Felix 5616040 6142 24 1 -14251/13655 -11581/17763 -20874/5290 -24745/8928 -7946/31944 -10921/4114 -12499/27779 -18054/8165 -24579/7299 -11379/11076 -20676/11073 -24662/0
ann 5646323 6886 76 3 29190/41769 24200/20500 24200/19360 19404/4568 24200/21843 24200/13170 24200/26940 24200/12120 24107/51098 24200/16955 24200/26640 24107/16042
bob 5646524 8190 40 1 26498/42490 22600/5094 22600/21628 28296/6020 22600/38806 22600/11764 22600/30345 22600/40332 28296/30738 22600/30729 22600/53929 28296/8035
cy 533966 0 0 0 -398/1101 -398/1525 -398/421 -398/2534 -398/54 -134/5 -398/9031 -398/0 -398/8 -398/185 -200/875 -398/9
