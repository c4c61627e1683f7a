qr +PS3ROXIXK%+XFTF9ZHFZ8+HQ9Y5M https://www.theknot.com/us/george-reyes-and-tessa-novak-may-2027/registry
url 9EC1f4CkeahepAU https://www.google.com/maps/dir/?api=1&destination=250+Rose+Ave%252C+Denver&travelmode=driving
typed 4PK9P83B786SAQ9 https://www.google.com/maps/dir/?api=1&destination=355+Old+Lane%252C+York&travelmode=transit
digits 254579640812093430793155110553073237572 https://www.target.com/gift-registry/gift-giver?registryId=6cf40d8a-6f09-4ec5-8e5b-3e7eba9b398d&type=WEDDING
ascii nX:I]Y*%*!_[hUVf>;i:MG6jo@a\p:{v>s8<Aor\14Ds!#vHnw: https://www.google.com/maps/place/Valley+Court/@39.4518102,-104.9377943,17z/data=!3m1!4b1!4m6!3m5!1s0x1b9b90d33960e1df:0xe62090b927f63bce!8m2!3d39.4527936!4d-104.9351943!16s%252Fg%252F1timt9nh?entry=ttu
qr 9SDYKS87GHN3-TH5ZW2.%8V https://www.openstreetmap.org/?mlat=48.85327&mlon=2.20564#map=16/48.85327/2.20564
url 8xzYmn2UseS244 https://www.google.com/maps/dir/?api=1&destination=49+Grand+Lane%252C+New+York&travelmode=driving
typed 66NEFSXXBE7BMQP58PT3PB2FKQ9J0CSA4JTGFSRSXWGPC1 https://www.google.com/maps/search/?api=1&query=The+Meadow+Manor%252C+Paris&query_place_id=ChIJwkL_ubxHuRYfKCUyOlNjHHT
digits 797905429802971252574577878611743779238127044752330265930561040546930093705980152776039182454305106314187 https://www.google.com/maps/place/The+Mill+Gardens/@-23.5206362,-46.7057962,16z/data=!4m6!3m5!1s0x89cf58bef25ac403:0xb5b2d0a7c9f4ba6f!8m2!3d-23.5196401!4d-46.7031962!16s%252Fg%252F1tn39b4r
ascii W95kX\=l)V,G https://www.amazon.com/wedding/registry/3WY33CY0XLXF8?ref_=wedding_share
qr %P0ANHSU0LG1VY1/4ZU-%M:+KMK-SXRM7GLB6ELO59GYJ7I:YU751-DBTL%5KC.C9BSGZK8SM https://www.google.de/maps/place/The+Cedar+House/@39.5050906,-104.8019147,16z/data=!4m6!3m5!1s0x4ca933f89f87d430:0x666c1408f174a163!8m2!3d39.5032673!4d-104.7993147!16s%252Fm%252F0dqlgyp?entry=ttu
url _VglQAWrzM https://www.zola.com/wedding/zoeandlucas2027
typed 47QVB6X7AM829EFQAWA8DH4WD75KB6 https://www.crateandbarrel.com/gift-registry/vera-rossi-and-clara-russell/r1070223
digits 994702873061265 https://www.zola.com/wedding/graceandleah
ascii xI_GGT~s$0oU https://www.waze.com/ul?ll=54.205506%252C-1.313484&navigate=yes&zoom=17
qr B05X:HAEOF0X442NR3Y0X$S1 https://www.target.com/gift-registry/gift-giver?registryId=50061e27-e965-4454-8393-d208683120b0&type=WEDDING
url qKiTXnt8XDBDpwXTS1D1OUwDqWAkcxXtWtoIUOXYeVonNgs09IuhmUyAYZhD_aQ9_E_j95L https://www.google.com/maps/place/The+River+Country+Club/@38.5502636,-122.4130855,16z/data=!4m6!3m5!1s0x8330baac5a2fc7e3:0x0b09f410acf0f67a!8m2!3d38.5498714!4d-122.4104855!16s%252Fg%252F11h5wdnfnn
typed GETPSCCM3DB7GS52X15FJP https://www.amazon.com/Cutting-Board/dp/B0C2LT39EM
digits 90285862827934209647241608061102885911354593393680824 https://www.theknot.com/us/william-foster-and-imogen-moreau-jul-2027/registry
ascii <u%~Gx}E6]R https://www.youtube.com/watch?v=oJDcsx0Es0C
qr .HFD%VLLV:C https://www.williams-sonoma.com/registry/9w5nbez2rz/registry-list.html
url xXbgNjHO4v-I9 https://www.waze.com/ul?ll=51.618613%252C-2.332154&navigate=yes&zoom=17
typed ZQMRJAG10JZY0QEJS2 https://www.zola.com/wedding/theoandclara?utm_source=share&utm_medium=social
digits 193697070332062427644836740227 https://www.google.com/maps/search/?api=1&query=The+Cedar+Town+Hall%252C+M%25C3%25BCnchen
ascii 5]PF@_)Vv'/OeXkOb~I https://www.openstreetmap.org/?mlat=51.26735&mlon=-0.35293#map=15/51.26735/-0.35293
qr D9WO/:-BMULCTL https://www.youtube.com/watch?v=-v24dqRsCwx
url 7oU75veY0ufkG2Z0kUG7jG2xTQcW https://www.crateandbarrel.com/gift-registry/jack-hughes-and-theo-russell/r8358090
typed HA8YNDHVP7PSRM https://www.amazon.com/hz/wishlist/ls/3G1I2RJPFRWHO?ref_=wl_share
digits 994300435999228008861444057101 https://www.zola.com/wedding/benandmayamay7?utm_source=instagram&utm_medium=referral&utm_campaign=registry
ascii 5WXw8wL,-{`1%{@pAVO% https://www.openstreetmap.org/?mlat=47.62607&mlon=8.42914#map=15/47.62607/8.42914
qr 7X7ZR/O5*3ES455Y25KTM5E:J6K2.IUV0FB3TC$CDH/1R1L.EG$ https://www.google.com/maps/search/?api=1&query=St+Mary%2527s+Court%252C+Cape+Town&query_place_id=ChIJR9HAkORjyjZNvZB3IgVUSVq
url k9ykJlguLNyvmpdS0d21mZbnfVCT8nReqHlsgmA2FCYHqTrE3LR8yY3tDowGi https://www.google.com/maps/place/Birch+Restaurant/@43.5520960,11.1433938,17z/data=!3m1!4b1!4m6!3m5!1s0x4cb1dfc22fef157b:0xcaa8edd44666311d!8m2!3d43.5528422!4d11.1459938!16s%252Fm%252F07l2fl2?entry=ttu
typed YYQVTMECBF7A5DZ https://www.zola.com/registry/ingridandpriya
digits 256558195821102774120432894319481645733 https://www.target.com/gift-registry/gift-giver?registryId=79a3b757-c286-4d4f-8a03-947c5c9e67f8&type=WEDDING
ascii W9AL`-J/\m|n> https://www.amazon.com/wedding/registry/3ZFX4J9DYTDIU
qr C6**%ZNW5$K9:215QO5LV$3O https://www.target.com/gift-registry/gift-giver?registryId=f81c80b7-df5b-46d8-9ade-0f484c9f4bdc&type=WEDDING
url X3K7XDifx-eAlM7JCWSvzxUNAyYaZjt7aHSwGqQ3VcPQA8al https://www.amazon.com/Stainless-Steel-Picnic-Basket/dp/B0IORE92XV/ref=sr_1_8?keywords=cutting+board&qid=1736788011
typed 7N4PKCRPVZA92X638NA4P2D7VF https://www.target.com/gift-registry/gift-giver?registryId=0ba2171d-deed-4afd-9693-d9c75f166845&type=WEDDING
digits 77437059655384424061334880649579356325245009441204566930601928348889382719059943094923732317560335456940116 https://www.google.com/maps/place/King's+Gardens/@34.7769467,135.8731851,17z/data=!3m1!4b1!4m6!3m5!1s0x38669e56c81a0b9d:0x9eb86c59eb3ec4bf!8m2!3d34.7788046!4d135.8757851!16s%252Fg%252F118501cbw0?hl=en&entry=ttu
ascii 48c}6%B https://www.openstreetmap.org/way/56428818
qr FO2LMYNIA*3L*ER%NWLZNI6B-C.91QSDLVF5/B+I7H-M+60S%TW7B https://maps.apple.com/?address=62%2520Lake%2520Lane,%2520Cape%2520Town&auid=9162226795816519172&ll=-33.658632,18.684722&lsp=9902&q=South%2520Restaurant
url BDVYTuYrE_-lR_niJo https://www.google.com/maps/search/?api=1&query=Birch+Town+Hall%252C+%25E4%25BA%25AC%25E9%2583%25BD
typed KHNWPFHH13AGVJJAJDC98RXPC https://www.bing.com/maps?cp=30.455111%257E-97.930412&lvl=18.0&q=Fox%2520Court
digits 576691228454814844865382 https://www.amazon.com/wedding/registry/1CXGRUXVE83EG
ascii W7G5B>nb(#3`C https://www.amazon.com/wedding/registry/2WH4H9KQOCUIQ
qr YAESO1G/87O/X7/2MGAZ$K8ITHNB*O:/PQ:VZPM/%SHS6KTS+BWB::CN3-0RDQ https://www.google.com/maps/place/Old+Hotel+&+Spa/@30.1808855,-97.4501669,15z/data=!3m1!4b1!4m6!3m5!1s0x8d9d072909fcff3b:0xb7b34cbf19259541!8m2!3d30.1828597!4d-97.4475669!16s%252Fg%252F1t7a72v9?hl=en&entry=ttu
url Tj-pJ5EvtmCc1b-T https://www.amazon.de/hz/wishlist/ls/3V80CDQYD9EKK?ref_=wl_share
typed NWXP2SSW6987XYVSZM47DW https://www.etsy.com/uk/listing/949664958/stoneware-throw-blanket
digits 8014721756267431744442928479992476892869328267563000660313898613977514995482765410138598106591456114970568085434 https://www.google.com/maps/place/The+St+John's+Hall/@37.1315084,-5.9798039,16z/data=!4m6!3m5!1s0x4364f14de3c6ef2b:0x17ed207e2be89924!8m2!3d37.1333971!4d-5.9772039!16s%252Fg%252F111yab7r71?hl=en&entry=ttu
ascii J4<DC4(]=Uqfk3Sol|:4?!GK[l14NW,- https://open.spotify.com/playlist/mNbeKAUv0iIphW0hfwmity?si=86109c377912c443
qr Z8T3F$7LZ%L$M69HN/8/0WKUX7RAC9LPB*US+$06V7A$/4$0U2S$3UMCKL2OBZD25ZL. https://www.google.com/maps/place/The+Royal+Court/@43.9327143,11.1168733,17z/data=!4m6!3m5!1s0x440c59a4fb8835ab:0xc2b807270638c826!8m2!3d43.9334693!4d11.1194733!16s%252Fm%252F0r4uz3b?entry=ttu
url Dzpky-P5EHOLP89ZgsH9xwX https://www.openstreetmap.org/?mlat=43.65294&mlon=-79.37718#map=14/43.65294/-79.37718
typed GFJM37DZBJ9BN41J6WDVQDEJXFMMPADV60VEPR91 https://www.amazon.com/Enamel-Toaster/dp/B04UVHRZBA/ref=sr_1_3?keywords=vase&qid=1724145537
digits 127346257987504972175025773320173567610237 https://www.crateandbarrel.com/gift-registry/chloe-khan-and-mateo-garcia/r7957446
ascii irGPc_=|CF[e]{J'S_YGbtKhl=nX!|8*`Hn[RCq3}W*CL0RFb)k?TH https://www.google.com/maps/place/Maple+Town+Hall/@33.0504279,-79.6438880,16z/data=!4m6!3m5!1s0x4eb13630f0f5d388:0x6e8b7dab360f778c!8m2!3d33.0491105!4d-79.6412880!16s%252Fm%252F0je3ct0
qr 5*ZRFQP4V38AQY$F+SYSNCI https://www.crateandbarrel.com/gift-registry/yasmin-reyes-and-daniel-fischer/r8223781
url RgdX8fzuQh4y1NTMWuYIEqd5g2oMXFTlBE https://open.spotify.com/playlist/Ryi91gN71aGClPhvgcrgVD?si=87ca1efeafc93c02
typed X479PK7G5MH6YQ2W5YJD https://www.theknot.com/us/lucas-evans-and-ben-walsh-nov-2027/registry
digits 41275110807270524399230992 https://maps.google.com/?cid=8857614731063471601
ascii B}$MD0Y<i&{O\mtXU(9~E:iHMEXYUf<D#|RD8>%f https://maps.apple.com/?address=179%2520Harbor%2520Rd,%2520Sydney&auid=8279676774704222254&ll=-33.597321,151.404114&lsp=9902&q=The%2520Mill%2520Estate
qr WPW8%9W$NKBNAE https://www.google.com/maps/place/a%20b%20c%20d
qr WPWBJQYK1K*OU5:-A https://www.google.com/maps/place/a!b!c!d
qr WPWBU%DQ2CTG8H https://www.google.com/maps/place/a"b"c"d
qr WPWE9TI+Y4463UTEV https://www.google.com/maps/place/a#b#c#d
qr WPWEOK*FP5396J https://www.google.com/maps/place/a$b$c$d
qr WPWF+4:F+80:7 https://www.google.com/maps/place/a%25b%25c%25d
qr WPWP/X6U/45.W29 https://www.google.com/maps/place/a&b&c&d
qr WPWQJGC:QV9EJ%*5 https://www.google.com/maps/place/a'b'c'd
qr WPWR59W/V26L$P https://www.google.com/maps/place/a(b(c(d
qr WPWRUFBN0IN195 https://www.google.com/maps/place/a)b)c)d
qr WPWSBKY3DY+OPS https://www.google.com/maps/place/a*b*c*d
qr WP+ZZD+DV https://www.google.com/maps/place/a+b+c+d
qr WQ2M4%%ASFWJQ https://www.google.com/maps/place/a,b,c,d
qr WQ3A/HRG0+ https://www.google.com/maps/place/a-b-c-d
qr WQ4X3TF2DI.H https://www.google.com/maps/place/a.b.c.d
qr WQIB:/0%:JY6 https://www.google.com/maps/place/a/b/c/d
qr XROSJY6X$ https://www.google.com/maps/place/a0b0c0d
qr XROSSJTU- https://www.google.com/maps/place/a1b1c1d
qr XROS%58R: https://www.google.com/maps/place/a2b2c2d
qr XROT1YVP2 https://www.google.com/maps/place/a3b3c3d
qr XROTAKAM5 https://www.google.com/maps/place/a4b4c4d
qr XROTJ5XJ9 https://www.google.com/maps/place/a5b5c5d
qr XROTRZCGC https://www.google.com/maps/place/a6b6c6d
qr XROT$KZDF https://www.google.com/maps/place/a7b7c7d
qr XROU16EAI1 https://www.google.com/maps/place/a8b8c8d
qr XROU9Z%7M https://www.google.com/maps/place/a9b9c9d
qr WQJR0702IJ.FP:O-3 https://www.google.com/maps/place/a:b:c:d
qr WQJRO+U+GLIRGS/ https://www.google.com/maps/place/a;b;c;d
qr WQJR$XB%L5.LI https://www.google.com/maps/place/a<b<c<d
qr WQJ%209PUOKB3. https://www.google.com/maps/place/a=b=c=d
qr WQJ%N*PV4AQ.64 https://www.google.com/maps/place/a>b>c>d
qr WQK2TEQIW4*VLF5 https://www.google.com/maps/place/a?b?c?d
qr WQK59ABC*47DSRH78 https://www.google.com/maps/place/a@b@c@d
qr XVULP%T:662+ https://www.google.com/maps/place/aAbAcAd
qr XVULQI:*7SQN https://www.google.com/maps/place/aBbBcBd
qr XVULR0DX9768 https://www.google.com/maps/place/aCbCcCd
qr XVULRPRSATT$ https://www.google.com/maps/place/aDbDcDd
qr XVULS6.NC89L https://www.google.com/maps/place/aEbEcEd
qr XVULSWBIDUX5 https://www.google.com/maps/place/aFbFcFd
qr XVULTDPDF9CY https://www.google.com/maps/place/aGbGcGd
qr XVULT*+8GV$I https://www.google.com/maps/place/aHbHcHd
qr XVTFJGCYEQV https://www.google.com/maps/place/aIbIcId
qr XVULV1M/JW+V https://www.google.com/maps/place/aJbJcJd
qr XVULVQ$%LBJG https://www.google.com/maps/place/aKbKcKd
qr XVULW86WMX: https://www.google.com/maps/place/aLbLcLd
qr XVULWXKROCMT https://www.google.com/maps/place/aMbMcMd
qr XVULXEYMPZ2D https://www.google.com/maps/place/aNbNcNd
qr XVULX-4HRDQ https://www.google.com/maps/place/aObOcOd
qr XVULYLICS$5Q https://www.google.com/maps/place/aPbPcPd
qr XVULZ2W7UETB https://www.google.com/maps/place/aQbQcQd
qr XVULZS22V%8+ https://www.google.com/maps/place/aRbRcRd
qr XVUL$9F.XFWO https://www.google.com/maps/place/aSbScSd
qr XVUL$YT$Y*C8 https://www.google.com/maps/place/aTbTcTd
qr XVUL%F:V$GZ% https://www.google.com/maps/place/aUbUcUd
qr XVUL%.DQ%+FL https://www.google.com/maps/place/aVbVcVd
qr XVUL*MRL+H+6 https://www.google.com/maps/place/aWbWcWd
qr XVUL+3.G--IY https://www.google.com/maps/place/aXbXcXd
qr XVUL+TBB/I/J https://www.google.com/maps/place/aYbYcYd
qr XVUL-AP6:.M3 https://www.google.com/maps/place/aZbZcZd
qr WQLUWMPK27OKVY https://www.google.com/maps/place/a[b[c[d
qr WQLVDS40FN.04E https://www.google.com/maps/place/a\b\c\d
qr WQLV*XQOS-DNK% https://www.google.com/maps/place/a]b]c]d
qr WQLWJ+54/CU2%H https://www.google.com/maps/place/a^b^c^d
qr XWG$KGT.M9S8 https://www.google.com/maps/place/a_b_c_d
qr WQL/70I/PHFMPL https://www.google.com/maps/place/a`b`c`d
qr XROUILG4P https://www.google.com/maps/place/aabacad
qr XROUR6+1S https://www.google.com/maps/place/abbbcbd
qr XROUZ$H/V2 https://www.google.com/maps/place/acbcccd
qr XROV0L-+Z https://www.google.com/maps/place/adbdcdd
qr XRMIU:QVG https://www.google.com/maps/place/aebeced
qr XROVH$/X. https://www.google.com/maps/place/afbfcfd
qr XS-P6EXS1H https://www.google.com/maps/place/agbgcgd
qr XS-P9Q+G88 https://www.google.com/maps/place/ahbhchd
qr XS+J1Z4ZHO https://www.google.com/maps/place/aibicid
qr XS-PG76$LZ https://www.google.com/maps/place/ajbjcjd
qr XS-PJJCOSR https://www.google.com/maps/place/akbkckd
qr $P15UX7MZ5 https://www.google.com/maps/place/alblcld
qr XS-PP:O0/A https://www.google.com/maps/place/ambmcmd
qr $QZ*W+OR+ https://www.google.com/maps/place/anbncnd
qr XS-PWNZLB* https://www.google.com/maps/place/aobocod
qr XS-PZZ.9IT https://www.google.com/maps/place/apbpcpd
qr XS-P+42.PL https://www.google.com/maps/place/aqbqcqd
qr $S-HY1-FZH https://www.google.com/maps/place/arbrcrd
qr XS-Q1SEH+4 https://www.google.com/maps/place/asbscsd
qr XS-Q4-K61- https://www.google.com/maps/place/atbtctd
qr XS-Q88P*8W https://www.google.com/maps/place/aubucud
qr XS-QBKVQFN https://www.google.com/maps/place/avbvcvd
qr XS-QEW%EMF https://www.google.com/maps/place/awbwcwd
qr XS-QI0:2T6 https://www.google.com/maps/place/axbxcxd
qr XS-QLD4YZ/ https://www.google.com/maps/place/aybycyd
qr XS-QOPAM/Y https://www.google.com/maps/place/azbzczd
qr WRQ.3EIISQSD9O https://www.google.com/maps/place/a{b{c{d
qr WRQ.SJ-/.:0$Q4 https://www.google.com/maps/place/a|b|c|d
qr WRQ/9PJNBFHF/S https://www.google.com/maps/place/a}b}c}d
qr WRQ:OIP$MUUW7 https://www.google.com/maps/place/a~b~c~d
qr WPW7%$%BG57UCXLA+AL https://www.google.com/maps/place/a%00b%00c%00d
qr WPW837K8GR7M1LBNA https://www.google.com/maps/place/a%09b%09c%09d
qr WPW84845SNRA7MOF https://www.google.com/maps/place/a%0Ab%0Ac%0Ad
qr WPW879:.KC/IPQIY9 https://www.google.com/maps/place/a%0Db%0Dc%0Dd
qr WRR0$II*$312P%SK9 https://www.google.com/maps/place/a%7Fb%7Fc%7Fd
qr WRR0%J2$3:KYV*.C https://www.google.com/maps/place/a%80b%80c%80d
qr WRR3YBU.LWIO5Q-J7 https://www.google.com/maps/place/a%FFb%FFc%FFd
qr  
qr 0HI /
qr 2RJUP.RUJPAE$Z/2D:VIRVW5BRUW/T::P5S7F/W*J4A4QDBZL7$1KQ.V:/35-D%7WZ https://a.example/%25E2%2580%2599%25c3%25a9%252f%257E?n=12345678901234567890&x=122.419415500000012
qr 27$DX8ZZ3.FKMEV0R9ESNJS0942CDJQVX:D0W:TA8:WE35:+S9Y+Z$8ZR1QTEDIC5Q8.2FJK:2VCZO2N*2-I//2P143M:U7:R2.SP-WTG 9B1DEB4D-3B7D-4BAD-9BDD-2B0D7B3DCB6D/47d8a00baf21de7547d8a00baf21de7547d8a00baf21de7547d8a00baf21de7547d8a00baf21de75/%E6%97%A5%E6%9C%AC%E8%AA%9E
url  
url 0b /
url 3qGBZRvqL4egwm25mKu-FTv3oPQAdUpRe60ccPveKcS3DMjn1eb04IB9402F https://a.example/%25E2%2580%2599%25c3%25a9%252f%257E?n=12345678901234567890&x=122.419415500000012
url 3AlE2OB6byDatx0oB1TGMdgwtmWrPHOa1Ochc-IiJgG5YQkRvAnEf0M9gvlah4wa1Och-E14LbpvmgklpRgFa6J5TUR0qEWi 9B1DEB4D-3B7D-4BAD-9BDD-2B0D7B3DCB6D/47d8a00baf21de7547d8a00baf21de7547d8a00baf21de7547d8a00baf21de7547d8a00baf21de75/%E6%97%A5%E6%9C%AC%E8%AA%9E
typed  
typed 097 /
typed 1X20Q3DVM97YH0PY760VZ1R6CJ0PDWPPARHJBB81Y6QPB97TH0K8GJKT07Q2NJXG570DQPGQ https://a.example/%25E2%2580%2599%25c3%25a9%252f%257E?n=12345678901234567890&x=122.419415500000012
typed 1JNWW2C2RTBW6S6ZP0S2R5TGB9XBNQR86NJHC905H6NSQS5C9TJ0B2DBKFJARKN40P4TQ6Z4NH7A81C9NFWE0GXCJXFQG0RWBPY7AE5H90YYDG6GX0P 9B1DEB4D-3B7D-4BAD-9BDD-2B0D7B3DCB6D/47d8a00baf21de7547d8a00baf21de7547d8a00baf21de7547d8a00baf21de7547d8a00baf21de75/%E6%97%A5%E6%9C%AC%E8%AA%9E
digits  
digits 009 /
digits 0596320343518434326041251426275296156897941573972334250554236453781315238114554368015425753283781314586882205 https://a.example/%25E2%2580%2599%25c3%25a9%252f%257E?n=12345678901234567890&x=122.419415500000012
digits 049496532017935375860550150011383442725952936792004885440979119504008305755380011999322201659936106246600265320851109682872481807706138205865129077913029727756080041131886 9B1DEB4D-3B7D-4BAD-9BDD-2B0D7B3DCB6D/47d8a00baf21de7547d8a00baf21de7547d8a00baf21de7547d8a00baf21de7547d8a00baf21de75/%E6%97%A5%E6%9C%AC%E8%AA%9E
ascii  
ascii !q /
ascii &YvGN+HA#Z:?TJ,DD'~v&8ZLVE-dR&NLjO$pN/i{IizXq_ko9wCoH$o https://a.example/%25E2%2580%2599%25c3%25a9%252f%257E?n=12345678901234567890&x=122.419415500000012
ascii %^B#9|kC$en[V^KHI;s)(KigB'Z[~Z2,ZR>Nyg(4B*`01b#GIBnS5+`dX[;fyb&$\foYOwT-j()HX.<)C,$:]fD+ 9B1DEB4D-3B7D-4BAD-9BDD-2B0D7B3DCB6D/47d8a00baf21de7547d8a00baf21de7547d8a00baf21de7547d8a00baf21de7547d8a00baf21de75/%E6%97%A5%E6%9C%AC%E8%AA%9E
