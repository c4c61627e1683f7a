https://www.crateandbarrel.com/gift-registry/nora-lewis-and-daniel-nguyen/r9344978
https://www.amazon.com/wedding/registry/1YYLT1EBZB5ZG
https://www.google.com/maps/place/St+John's+Hotel+&+Spa/@47.3974036,8.3382870,16z/data=!4m6!3m5!1s0x8cad68386d070c41:0x5ed7e70cad194619!8m2!3d47.3964282!4d8.3408870!16s%2Fm%2F0rcv6oi
https://maps.apple.com/?address=220%20Cedar%20Ave,%20London&auid=9391454981741040901&ll=51.395207,0.102973&lsp=9902&q=Grand%20House
https://maps.apple.com/?address=231%20Willow%20Rd,%20Boston&auid=5171953640525943518&ll=42.129061,-70.828964&lsp=9902&q=Maple%20Inn
https://www.target.com/gift-registry/gift-giver?registryId=707c70b4-8a97-49d8-800e-67ed8c9cf440&type=WEDDING
https://www.target.com/gift-registry/gift-giver?registryId=bc85e5de-b386-425c-b387-42ad2a4926f0&type=WEDDING
https://www.etsy.com/uk/listing/1093432428/bamboo-baking-dish
https://www.openstreetmap.org/?mlat=45.43417&mlon=-122.72802#map=18/45.43417/-122.72802
https://maps.apple.com/?address=363%20Elm%20Ave,%20Toronto&auid=46862749534930965634&ll=43.817314,-79.441609&lsp=9902&q=Oak%20Church
https://www.google.com/maps/dir/?api=1&destination=270+Willow+Rd%2C+Lyon&travelmode=driving
https://www.google.co.uk/maps/place/The+Holly+Castle/@47.9799633,11.4475849,15z/data=!3m1!4b1!4m6!3m5!1s0x42100fac96c5400c:0x41c842e90114183d!8m2!3d47.9814421!4d11.4501849!16s%2Fg%2F1tbmrzx3?entry=ttu
https://withjoy.com/grace-and-jack/travel
https://open.spotify.com/playlist/qux5xbp383XVasGoFialLN?si=bc9ea50487435d13
https://www.amazon.co.uk/Salad-Servers/dp/B0IXQYXQJS/ref=sr_1_5?keywords=wine+glasses&qid=1787928240
https://www.google.co.uk/maps/place/Silver+Vineyard/@-36.7549665,174.4791499,15z/data=!3m1!4b1!4m6!3m5!1s0x8bface3fb4d4058b:0x49d89d8daf6fcd22!8m2!3d-36.7530710!4d174.4817499!16s%2Fg%2F11u6pb05r3
https://www.bing.com/maps?cp=-23.374030%7E-46.415291&lvl=16.0&q=All%20Saints%20Town%20Hall
https://www.myregistry.com/wedding-registry/lucas-walsh-and-arjun-schmidt/2345498
https://www.google.com/maps/search/?api=1&query=Hidden+Gardens%2C+New+York
https://www.etsy.com/listing/5096665457/cotton-candle-holder-white
https://www.oldpark.org/contact/find-us.html
https://www.target.com/gift-registry/gift-giver?registryId=d121950d-7ed2-44ed-b362-591ecef1bdf6&type=WEDDING
https://www.google.com/maps/place/The+Lake+House/@47.2969908,8.3282918,17z/data=!3m1!4b1!4m6!3m5!1s0x8bc8e04487626d74:0xec622410ccd4427c!8m2!3d47.2959946!4d8.3308918!16s%2Fg%2F11j9mvyi5w?entry=ttu
https://www.target.com/gift-registry/gift-giver?registryId=f4f59c8c-3054-4cc9-b118-29afd5718418&type=WEDDING
https://www.google.com/maps/place/The+Fox+Restaurant/@48.9187993,2.1614004,15z/data=!4m6!3m5!1s0x81e1549f12c2c9c8:0xbf1f0d9a482bdc03!8m2!3d48.9171905!4d2.1640004!16s%2Fg%2F1tlwy0ak
https://www.target.com/gift-registry/gift-giver?registryId=328a7f0c-e737-4f87-b919-c8b52f32ebdb&type=WEDDING
https://www.google.co.uk/maps/place/The+Pine+Chapel/@47.9093601,11.3554273,16z/data=!4m6!3m5!1s0x1b700f1581072516:0x6e97fbac26569dfb!8m2!3d47.9088576!4d11.3580273!16s%2Fg%2F11l4qcwvzw?entry=ttu
https://www.youtube.com/watch?v=PqT5USVomQJ
https://www.google.com/maps/place/Old+Hotel+&+Spa/@-36.5551520,174.9036885,17z/data=!3m1!4b1!4m6!3m5!1s0x8dafa398d092f378:0xdb71354912601d02!8m2!3d-36.5562926!4d174.9062885!16s%2Fg%2F11uchizxge?entry=ttu
https://www.williams-sonoma.com/registry/rfvlb7f4rh/registry-list.html
https://www.target.com/gift-registry/gift-giver?registryId=f47c1174-b9e4-4cc0-8bff-e10ffc315153&type=WEDDING
https://www.waze.com/ul?ll=45.849683%2C4.981225&navigate=yes&zoom=17
https://open.spotify.com/playlist/GrqGtJyVQy0IAeI37RRxdD?si=8bf985a4b3cb6ce4
https://drive.google.com/drive/folders/1v-nbiMYN378TveugDn6xZqxgCLpszJeI?usp=sharing
https://www.google.de/maps/place/King's+Town+Hall/@53.4169875,-6.4276165,17z/data=!3m1!4b1!4m6!3m5!1s0x8a8c0cfe99ca953f:0x5e4e33aafaaeafc6!8m2!3d53.4166096!4d-6.4250165!16s%2Fg%2F11k3lq1mnn?entry=ttu
https://www.amazon.com/Nonstick-Coffee-Maker/dp/B0OU1XTCFD/ref=sr_1_1?keywords=serving+bowl&qid=1704831116
https://www.target.com/gift-registry/gift-giver?registryId=1e02a143-596f-4b64-8f60-76ad95b14b06&type=WEDDING
https://www.amazon.co.uk/wedding/registry/2P21HUSEHKUSY
https://www.etsy.com/uk/listing/431859649/glass-bath-towels
https://www.williams-sonoma.com/registry/ircxl6ffv7/registry-list.html
https://www.etsy.com/listing/906069130/enamel-toaster
https://www.johnlewis.com/cotton-serving-bowl/p8511131
https://www.amazon.com/Stainless-Steel-Table-Runner/dp/B0OPXXYTH5
https://royalmanor.net/rsvp?guest=885
https://maps.apple.com/?address=318%20Golden%20Rd,%20%E4%BA%AC%E9%83%BD&auid=5127567719791000404&ll=35.224829,135.618844&lsp=9902&q=River%20Castle
https://withjoy.com/ben-and-hannah/rsvp
https://www.google.co.uk/maps/place/The+Sch%C3%B6n+Restaurant/@42.1567908,-71.0366130,15z/data=!4m6!3m5!1s0x8ecc97b78028c588:0xf05f3743c1523ee0!8m2!3d42.1562243!4d-71.0340130!16s%2Fg%2F1tszmrrr?entry=ttu
https://www.google.co.uk/maps/place/The+Oak+Manor/@43.7056484,-79.0987125,15z/data=!4m6!3m5!1s0x156954cdfb120b74:0x6ce8dafa214f5202!8m2!3d43.7058061!4d-79.0961125!16s%2Fm%2F01sk0yk
https://www.google.com/maps/@-33.6031288,151.3490513,13z
https://maps.apple.com/?address=181%20Larch%20Lane,%20Bath&auid=1375265697140848533&ll=51.585575,-2.113927&lsp=9902&q=The%20Thorn%20Inn
https://www.target.com/gift-registry/gift-giver?registryId=3086eba5-c429-4ad3-900d-e286c0b38dd1&type=WEDDING
https://www.williams-sonoma.com/registry/gwju8rlxkd/registry-list.html
https://withjoy.com/tessa-and-quentin/rsvp
https://www.google.com/maps/place/The+All+Saints+Country+Club/@51.1033493,-2.4283723,17z/data=!4m6!3m5!1s0x8f62ac57f2dc6809:0x18258ed9391f5864!8m2!3d51.1033362!4d-2.4257723!16s%2Fg%2F11l6gac4bo?entry=ttu
https://www.bing.com/maps?cp=47.894945%7E11.551161&lvl=16.0&q=The%20Mill%20Country%20Club
https://www.google.com/maps/place/Queen's+Winery/@45.6306447,4.7055625,17z/data=!3m1!4b1!4m6!3m5!1s0x82f6e918a0fdddbf:0x6dc9325abdc3c1d6!8m2!3d45.6319531!4d4.7081625!16s%2Fg%2F1tb2wcf8?entry=ttu
https://www.amazon.com/wedding/registry/3B33NTATNM9TC?ref_=wedding_share
https://www.target.com/gift-registry/gift-giver?registryId=87a1ebea-09a2-4fcf-b5e6-2cba5ddb1ecb&type=WEDDING
https://www.johnlewis.com/walnut-serving-bowl/p6300029
https://www.openstreetmap.org/node/7642665754
https://www.google.com/maps/place/Ch%C3%A2teau+Hall/@49.1441967,2.0521876,15z/data=!4m6!3m5!1s0x674cc785652ab237:0x6ae2db553b5f2ed6!8m2!3d49.1446285!4d2.0547876!16s%2Fm%2F0jq8chw?entry=ttu
https://www.youtube.com/watch?v=JB3IYTkgHCW
https://www.myregistry.com/wedding-registry/hannah-young-and-chloe-walsh/7673370
https://www.williams-sonoma.com/registry/ksixewkf9a/registry-list.html
https://maps.google.com/?cid=5858102265572404089
https://www.google.de/maps/place/Thorn+Restaurant/@51.4505389,0.0731033,15z/data=!3m1!4b1!4m6!3m5!1s0x66b1dfa604ff8d3d:0xe921d4b62eb3a36a!8m2!3d51.4522125!4d0.0757033!16s%2Fg%2F11vtwsonxx?entry=ttu
https://maps.apple.com/?address=241%20Lake%20Lane,%20Austin&auid=3615167581002693312&ll=30.273869,-97.806255&lsp=9902&q=The%20St%20Mary%27s%20Lodge
https://www.openstreetmap.org/way/348148137
https://www.google.com/maps/place/Queen's+Town+Hall/@43.8037691,-79.6643899,16z/data=!3m1!4b1!4m6!3m5!1s0x6674d6bf7173b216:0xdadeeeeb16843d6a!8m2!3d43.8020051!4d-79.6617899!16s%2Fg%2F11jjne1fhj?entry=ttu
https://www.google.com/maps/dir/?api=1&destination=234+Ash+Ave%2C+Paris&travelmode=transit
https://www.johnlewis.com/walnut-salad-servers/p1139957
https://www.williams-sonoma.com/registry/5gvpt2rgvx/registry-list.html
https://www.google.com/maps/dir/?api=1&destination=230+Valley+Rd%2C+Dublin&travelmode=walking
https://www.amazon.com/hz/wishlist/ls/10Z765L7ZNQP4?ref_=wl_share
https://www.amazon.co.uk/Glass-Baking-Dish/dp/B0C1DVZTNU/ref=sr_1_7?keywords=candle+holder&qid=1706364908
https://www.google.com/maps/place/Birch+Gardens/@56.1342152,-2.9779850,16z/data=!4m6!3m5!1s0x32bcebdefc01fa73:0x0b25f374e258fb57!8m2!3d56.1339991!4d-2.9753850!16s%2Fg%2F11f0ju9ccb?entry=ttu
https://www.youtube.com/watch?v=EdJYrXE20lN
https://www.etsy.com/listing/729344989/dinner-plates?ref=shop_home_active_6
https://www.amazon.com/wedding/registry/1O8PMXP95XECV?ref_=wedding_share
https://www.amazon.com/wedding/registry/24TT9G0XNRFMT?ref_=wedding_share
https://www.waze.com/ul?ll=-33.767451%2C151.143236&navigate=yes&zoom=17
https://withjoy.com/nora-and-sofia/schedule
https://www.theknot.com/us/nora-murphy-and-amara-jensen-jun-2027/registry
https://www.amazon.co.uk/Coffee-Maker/dp/B0RHFNVQCT
https://www.google.com/maps/place/Pine+Castle/@45.2659369,-122.7325902,16z/data=!4m6!3m5!1s0x16dfb3c9ba5d7627:0x28d7f81cbced6197!8m2!3d45.2640594!4d-122.7299902!16s%2Fg%2F1t2d68fm?hl=en&entry=ttu
https://www.bing.com/maps?cp=37.765841%7E23.471518&lvl=17.0&q=Cedar%20Castle
https://www.amazon.co.uk/Throw-Blanket/dp/B01ROBIZOC?th=1&psc=1
https://maps.apple.com/?address=245%20King%27s%20Lane,%20Sevilla&auid=7540284556207529372&ll=37.184347,-6.248235&lsp=9902&q=Ivy%20Winery
https://maps.google.com/?q=32.735980,-79.991088
https://www.crateandbarrel.com/gift-registry/ingrid-ito-and-felix-nguyen/r3020445
https://docs.google.com/forms/d/e/1FAIpQLSEnuj2z-7VaMy8eBXcG7eAIGM3078kz69ww2ZjvAi8MM0oOSJ/viewform?usp=sf_link
https://maps.apple.com/?address=174%20White%20Ave,%20M%C3%BCnchen&auid=52419981897998317178&ll=48.074335,11.630476&lsp=9902&q=All%20Saints%20Manor
https://www.google.com/maps/dir/?api=1&destination=50+Summer+Rd%2C+Portland&travelmode=walking
https://www.youtube.com/watch?v=Xv2r4b6iPhN
https://www.google.de/maps/place/Golden+Manor/@47.9245549,11.3320185,17z/data=!4m6!3m5!1s0x443dc70adc64d533:0x95bff58782a77854!8m2!3d47.9229713!4d11.3346185!16s%2Fg%2F112rsv3bzo?hl=en&entry=ttu
https://www.zola.com/wedding/georgeandemily
https://www.zola.com/registry/veraandanna?utm_source=email&utm_medium=referral&utm_campaign=wedding
https://www.amazon.co.uk/Bamboo-Serving-Bowl/dp/B0FAHHZN6N/ref=sr_1_7?keywords=candle+holder&qid=1767731289
https://www.zola.com/wedding/rosaandmaya
https://www.theknot.com/us/jonas-price-and-arjun-walsh-jun-2027
https://www.amazon.com/Electric-Salad-Servers/dp/B0BEW3AQT0
https://www.openstreetmap.org/?mlat=-33.65960&mlon=151.14965#map=17/-33.65960/151.14965
https://www.etsy.com/listing/1324013906/handmade-stand-mixer?ref=shop_home_active_1
https://www.amazon.co.uk/hz/wishlist/ls/21GRTGL50HR9E?ref_=wl_share
https://liamandolivia.net/contact/find-us.html
https://www.google.com/maps/place/Fox+Restaurant/@48.4254740,11.5891008,17z/data=!4m6!3m5!1s0x379dd8b9ee1ed039:0x5237beb94834fa7b!8m2!3d48.4256545!4d11.5917008!16s%2Fg%2F1td8zp89?entry=ttu
https://www.target.com/gift-registry/gift-giver?registryId=e8e7f44d-78dc-4492-a7c0-b1727fe083e8&type=WEDDING
https://www.youtube.com/watch?v=UvF8RQR3Mq-
https://www.google.com/maps/place/White+Castle/@41.7768344,-87.5278291,17z/data=!4m6!3m5!1s0x48bb067dabee316a:0x2d8719394db292ef!8m2!3d41.7787153!4d-87.5252291!16s%2Fm%2F0jy6vmp?entry=ttu
https://www.google.com/maps/place/The+Little+Castle/@45.2184390,-73.5771799,17z/data=!3m1!4b1!4m6!3m5!1s0x16cbd5d87b099846:0xe183212f4fec71d5!8m2!3d45.2198176!4d-73.5745799!16s%2Fg%2F11ad81o1pn?entry=ttu
http://www.littlepavilion.co.uk/
https://maps.apple.com/?address=382%20Green%20Lane,%20Toronto&auid=69128978638465420117&ll=43.892483,-79.549459&lsp=9902&q=The%20Harbor%20Church
https://www.google.com/maps/search/?api=1&query=56.085126%2C-3.034732
https://www.google.com/maps/place/Caf%C3%A9+Gardens/@45.4366114,-122.8781079,15z/data=!4m6!3m5!1s0x31ed2001006b6e11:0x796566b643a5ef0f!8m2!3d45.4349995!4d-122.8755079!16s%2Fg%2F11q976tka4?entry=ttu
http://www.ivyestate.co.uk/contact/find-us.html
https://withjoy.com/samuel-and-arjun/registry
https://www.zola.com/registry/marcusandelenajanuary22?utm_source=email&utm_medium=referral
https://www.crateandbarrel.com/gift-registry/chloe-abbott-and-vera-young/r2466338
https://www.booking.com/hotel/us/green-hotel.html?checkin=2027-08-10&checkout=2027-08-12&group_adults=2
https://maps.google.com/?q=48.747867,2.515118
https://www.williams-sonoma.com/registry/00lw1d5ut4/registry-list.html
https://maps.apple.com/?address=164%20Golden%20Ave,%20Paris&auid=5423892706700564707&ll=48.721880,2.361395&lsp=9902&q=Elm%20Vineyard
https://www.openstreetmap.org/?mlat=37.34502&mlon=-6.26470#map=16/37.34502/-6.26470
https://www.amazon.com/hz/wishlist/ls/1MUSYC7K1RESJ?ref_=wl_share
https://www.youtube.com/watch?v=LqLgVRJa99U
https://www.google.com/maps/place/Silver+Castle/@56.0388970,-3.0415637,15z/data=!3m1!4b1!4m6!3m5!1s0x6975f778de944144:0x0851bf57a565f746!8m2!3d56.0390683!4d-3.0389637!16s%2Fg%2F117252iv37?entry=ttu
https://www.openstreetmap.org/?mlat=45.96709&mlon=4.77629#map=14/45.96709/4.77629
https://www.waze.com/ul?ll=45.574571%2C5.037685&navigate=yes&zoom=17
https://www.crateandbarrel.com/gift-registry/imogen-young-and-umar-nguyen/r4269595
https://www.amazon.com/hz/wishlist/ls/1D70BVLGJ5DZ9?ref_=wl_share
https://maps.apple.com/?address=80%20Valley%20Lane,%20Sydney&auid=44503346476797407778&ll=-34.026916,151.251598&lsp=9902&q=Valley%20Lodge
https://www.amazon.com/wedding/registry/2OAN4ZSIUNCLO?ref_=wedding_share
https://www.google.com/maps/place/King's+Chapel/@40.8627632,-74.2248741,17z/data=!3m1!4b1!4m6!3m5!1s0x4894a3e206be3600:0x390d585106653b19!8m2!3d40.8645613!4d-74.2222741!16s%2Fg%2F1t9vgtzm
https://www.openstreetmap.org/?mlat=51.31258&mlon=-0.30503#map=15/51.31258/-0.30503
https://www.zola.com/registry/liamandoscarjuly6
https://www.amazon.co.uk/wedding/registry/21NV1EE3ZYIBV?ref_=wedding_share
https://www.amazon.com/wedding/registry/1RD10H1F9DUHA
https://open.spotify.com/playlist/IiCQ22mKGOVI5Kqnoa9353?si=5fad1e3f86c5d7bc
https://www.google.com/maps/search/?api=1&query=-33.800085%2C18.539477
https://www.etsy.com/listing/722215370/ceramic-dutch-oven
https://www.etsy.com/listing/1356684760/blender?ref=shop_home_active_8
https://www.google.co.uk/maps/place/Orchard+Park/@53.8755620,-0.8457552,17z/data=!4m6!3m5!1s0x846b6c4a153260fa:0xfd5a7192010e7aaa!8m2!3d53.8744667!4d-0.8431552!16s%2Fg%2F1t1yzd86
https://www.google.com/maps/place/Thorn+Abbey/@-36.7683011,174.7173089,15z/data=!3m1!4b1!4m6!3m5!1s0x8dbceed29f9f2423:0xc5b52d07d52e16ba!8m2!3d-36.7669630!4d174.7199089!16s%2Fg%2F11ggt2jk4u?hl=en&entry=ttu
https://maps.apple.com/?address=116%20White%20Lane,%20%CE%91%CE%B8%CE%AE%CE%BD%CE%B1&auid=6653103885655840447&ll=37.924252,23.618527&lsp=9902&q=The%20All%20Saints%20Restaurant
https://www.google.com/maps/place/Bridge+Winery/@43.5741216,-79.3436601,15z/data=!3m1!4b1!4m6!3m5!1s0x4c6ae8c9365e80d1:0xa5a16df7f2bd5b3a!8m2!3d43.5756493!4d-79.3410601!16s%2Fg%2F1tztusp5
https://www.etsy.com/listing/4454995148/bamboo-cutting-board?ref=shop_home_active_4
https://drive.google.com/drive/folders/10zeFlU9CD4qd66jNgvf1w47pDsCintDI?usp=sharing
https://www.booking.com/hotel/fr/summer-park.html?checkin=2027-04-23&checkout=2027-04-25&group_adults=2
https://open.spotify.com/playlist/pHHuFwz07hp2nwtgLX86dv?si=ea8279d95597547e
https://www.zola.com/registry/aliceanddavidaugust12?utm_source=instagram&utm_medium=social
https://www.openstreetmap.org/?mlat=37.78325&mlon=23.54191#map=14/37.78325/23.54191
https://www.amazon.com/wedding/registry/3O3M6DSQRC3P9
https://www.waze.com/ul?ll=42.652068%2C-71.138046&navigate=yes&zoom=17
https://www.amazon.com/wedding/registry/3925ID4J6KV42
https://www.theknot.com/us/amara-schmidt-and-lucas-russell-jan-2027/rsvp
https://drive.google.com/drive/folders/1v4KKHDKciUTi3gJ9AliyxiBwr7nPb4fS?usp=sharing
https://drive.google.com/drive/folders/1DPcCldiB0ReCRvpnPVtsGjZkF5ml-NeA?usp=sharing
https://www.bing.com/maps?cp=48.024071%7E11.717851&lvl=18.0&q=The%20Elm%20Abbey
https://www.booking.com/hotel/us/silver-court.html?checkin=2027-08-20&checkout=2027-08-22&group_adults=2
https://www.google.com/maps/search/?api=1&query=45.639172%2C4.897969&query_place_id=ChIJiqi_nOYOqUmRCfLpUel4QKf
https://www.amazon.com/Table-Runner-Set-Of-4/dp/B0HIZJBRVK/ref=sr_1_7?keywords=coffee+maker&qid=1786365187
https://www.amazon.com/hz/wishlist/ls/2FE1QKZO8L86S?ref_=wl_share
https://www.etsy.com/listing/815979318/stainless-steel-salad-servers?ref=shop_home_active_6
https://www.google.com/maps/dir/?api=1&destination=337+Holly+St%2C+Toronto&travelmode=walking
https://www.youtube.com/watch?v=3T5ILEUqIQi
https://drive.google.com/drive/folders/1IGDozS6wSyRcQlb3zLoZIYumL3vcsqrt?usp=sharing
https://www.etsy.com/listing/148662915/marble-serving-bowl?ref=shop_home_active_7
https://www.google.com/maps/dir/?api=1&destination=210+Spring+Ave%2C+Montr%C3%A9al&travelmode=driving
https://www.amazon.de/hz/wishlist/ls/14CPQIWS3KBCL?ref_=wl_share
https://www.amazon.com/Glass-Dutch-Oven/dp/B09C7KVR4K
https://maps.apple.com/?address=14%20Stone%20Ave,%20Denver&auid=23076739971927406942&ll=39.671121,-105.031586&lsp=9902&q=Thorn%20Inn
https://www.zola.com/registry/lucasandsamuel?utm_source=share&utm_medium=referral&utm_campaign=invite
https://www.theknot.com/us/maya-bennett-and-jonas-castillo-jul-2027/rsvp
https://www.google.com/maps/place/The+Birch+Pavilion/@47.3126360,8.4558943,15z/data=!3m1!4b1!4m6!3m5!1s0x4952efd3fccb99ef:0xe98f7a6d931acf32!8m2!3d47.3130939!4d8.4584943!16s%2Fg%2F1to3dtu7?entry=ttu
https://www.amazon.com/hz/wishlist/ls/210OTBOD0C9V3?ref_=wl_share
https://www.crateandbarrel.com/gift-registry/ruth-lambert-and-amara-kim/r4595914
https://www.amazon.com/Classic-Stand-Mixer/dp/B0WTV9F6L7/ref=sr_1_4?keywords=vase&qid=1723542064
https://www.johnlewis.com/large-serving-bowl/p2300419
https://open.spotify.com/playlist/ObNxrEAR7o7ROO4ZPz9XB4?si=e265c844aa843b75
https://www.johnlewis.com/baking-dish-blue/p6498748
https://www.etsy.com/uk/listing/9227505736/cast-iron-toaster-white?ref=shop_home_active_4
https://www.google.com/maps/search/?api=1&query=The+Orchard+Barn%2C+Edinburgh
https://www.openstreetmap.org/?mlat=51.35113&mlon=-2.56023#map=17/51.35113/-2.56023
https://maps.apple.com/?address=332%20Willow%20Ave,%20Napa&auid=49104041375494497989&ll=38.009606,-122.271308&lsp=9902&q=Trinity%20Country%20Club
https://www.zola.com/registry/aliceandelena2027?utm_source=email&utm_medium=web&utm_campaign=wedding
https://www.zola.com/registry/arjunandannaaugust3
https://www.johnlewis.com/electric-salad-servers-blue/p3983521?utm_source=instagram&utm_medium=referral&utm_campaign=invite
https://drive.google.com/drive/folders/1F832c9WwEhYzeF95T-yRnyl3lWOYNPb1?usp=sharing
https://www.zola.com/registry/yasminandmaya2027
https://docs.google.com/forms/d/e/1FAIpQLSkA74GbKQPGnogt9ojIIFTewmiSGMMYbUTyJLiIYxaJ6YbbTC/viewform?usp=sf_link
https://www.myregistry.com/wedding-registry/samuel-hall-and-arjun-khan/4492526
https://www.crateandbarrel.com/gift-registry/leah-hughes-and-lucas-evans/r1624878
https://www.google.com/maps/dir/?api=1&destination=65+Little+St%2C+%CE%91%CE%B8%CE%AE%CE%BD%CE%B1&travelmode=driving
https://www.google.com/maps/place/Lavender+Manor/@48.2617753,11.6237058,17z/data=!3m1!4b1!4m6!3m5!1s0x69d0daae9899213f:0x2af5b4e428414358!8m2!3d48.2615982!4d11.6263058!16s%2Fg%2F1tt3vjd6?hl=en&entry=ttu
https://maps.apple.com/?address=166%20Elm%20Rd,%20York&auid=9971332020694401099&ll=54.118006,-1.303841&lsp=9902&q=Heron%20Barn
https://www.youtube.com/watch?v=kqSQ0uk4bJE
https://www.openstreetmap.org/?mlat=48.32461&mlon=11.58732#map=14/48.32461/11.58732
https://www.target.com/gift-registry/gift-giver?registryId=7761d27a-05c4-4c8f-9a48-b8b3de270260&type=WEDDING
https://www.booking.com/hotel/us/bridge-winery.html?checkin=2027-04-13&checkout=2027-04-15&group_adults=2
https://www.google.com/maps/place/The+Thorn+Court/@32.8500324,-79.6592074,16z/data=!3m1!4b1!4m6!3m5!1s0x43746f8cb3a06685:0x2f304c9813790a0f!8m2!3d32.8514609!4d-79.6566074!16s%2Fg%2F11m7239no5?entry=ttu
https://www.google.com/maps/search/?api=1&query=Caf%C3%A9+Court%2C+Sevilla&query_place_id=ChIJVL6r5dfO2noD6sl2Pku1Gm-
https://open.spotify.com/playlist/0BDa36hfgE2rSnLkXzICx1?si=6bafb313dd06c2ed
https://www.google.com/maps/place/Golden+Country+Club/@56.0292164,-3.0663206,16z/data=!4m6!3m5!1s0x16969d85ca0bc317:0x55894b4eebf785af!8m2!3d56.0283088!4d-3.0637206!16s%2Fg%2F11a0wwq5d0?hl=en&entry=ttu
https://www.google.com/maps/place/The+Queen's+Farm/@-23.6579737,-46.5266818,17z/data=!4m6!3m5!1s0x89e6246f89135b94:0x608cdbec4c6e1988!8m2!3d-23.6578303!4d-46.5240818!16s%2Fm%2F0x0dp7m
https://www.google.co.uk/maps/place/Larch+Park/@39.5163801,-105.2456878,17z/data=!3m1!4b1!4m6!3m5!1s0x4105ff8f9d90cbf8:0x7ab502cb8ec7a7d5!8m2!3d39.5166237!4d-105.2430878!16s%2Fm%2F0ln4nhw?entry=ttu
https://www.target.com/gift-registry/gift-giver?registryId=f04d09a8-4085-46f6-87ba-48a0f232cac2&type=WEDDING
https://www.google.com/maps/place/Silver+Gardens/@54.1160151,-1.1018449,16z/data=!4m6!3m5!1s0x12739b32a066b0c9:0x8f41cff0638e45f7!8m2!3d54.1167737!4d-1.0992449!16s%2Fg%2F11aysf1o1d?entry=ttu
https://www.target.com/gift-registry/gift-giver?registryId=4948e4a0-dcbe-4973-ac81-e61c617396d9&type=WEDDING
https://www.theknot.com/us/theo-hughes-and-mateo-carter-nov-2027
https://www.booking.com/hotel/gb/spring-court.html?checkin=2027-07-23&checkout=2027-07-25&group_adults=2
https://www.google.com/maps/place/Stone+Estate/@51.2028421,-0.2984033,16z/data=!4m6!3m5!1s0x412e8b6574ee0acd:0x2edd164c1d14df8d!8m2!3d51.2025307!4d-0.2958033!16s%2Fg%2F1tqi5ymk?entry=ttu
https://www.zola.com/registry/veraandgeorge2027?utm_source=instagram&utm_medium=email
https://www.zola.com/wedding/aliceandfarid?utm_source=share&utm_medium=social&utm_campaign=registry
https://www.amazon.com/hz/wishlist/ls/22ZCZ5QC6KTU6?ref_=wl_share
https://www.zola.com/registry/zoeandliamfebruary3?utm_source=email&utm_medium=web&utm_campaign=wedding
https://www.oakmanor.co.uk/weddings
https://open.spotify.com/playlist/mG3KPN2f3h0KRusht7iqBr?si=f0a3ba45159fe4f1
https://www.google.com/maps/search/?api=1&query=38.626981%2C-9.239349&query_place_id=ChIJZ-C_ZJN374_NlSR3ZT-5DBf
https://www.amazon.com/wedding/registry/3F84MQVCZJEXX?ref_=wedding_share
https://www.google.de/maps/place/The+Ivy+Barn/@56.0604780,-3.1936075,15z/data=!3m1!4b1!4m6!3m5!1s0x67e5fdd2d14f399b:0xdd9cff48bc194995!8m2!3d56.0589705!4d-3.1910075!16s%2Fg%2F1tv3ju75?entry=ttu
https://www.amazon.co.uk/wedding/registry/2KVK39TQZ38MR?ref_=wedding_share
https://www.zola.com/wedding/leahandjack2027
https://www.google.com/maps/dir/?api=1&destination=263+Old+Lane%2C+Paris&travelmode=transit
https://www.crateandbarrel.com/gift-registry/noah-barnes-and-maya-murphy/r4430823
https://www.youtube.com/watch?v=uNoJq4yARGm
https://www.bing.com/maps?cp=48.225115%7E11.741797&lvl=17.0&q=King%27s%20Winery
https://www.etsy.com/listing/6985593658/glass-table-runner
https://drive.google.com/drive/folders/1pR0pCx-DbjDoiazNJUuItV8Htl7HMoQr?usp=sharing
https://www.zola.com/registry/noahandzoemarch23?utm_source=newsletter&utm_medium=web
https://www.google.com/maps/place/Willow+House/@43.6643670,-79.5756528,16z/data=!4m6!3m5!1s0x4d9c6872ef1e8d20:0xddc11783fa874e2f!8m2!3d43.6630230!4d-79.5730528!16s%2Fm%2F0cbhyzs?entry=ttu
https://www.openstreetmap.org/?mlat=30.13734&mlon=-97.82546#map=17/30.13734/-97.82546
https://www.zola.com/registry/priyaandwilliamaugust26
https://www.google.com/maps/search/?api=1&query=Willow+Hall%2C+Chicago&query_place_id=ChIJphY99QoYlOG859YmoPF10nB
https://www.theknot.com/us/keiko-lambert-and-leah-walsh-mar-2027
https://www.youtube.com/watch?v=ct8QgUYrKYU
https://www.amazon.com/wedding/registry/13GKRGC5PNBYK
https://www.johnlewis.com/cotton-picnic-basket/p9912385
http://www.harborinn.co.uk/gift-list
https://open.spotify.com/playlist/8Z4uqhV9GzohHVmMe3Uguo?si=ea60b3ab421138a1
https://www.amazon.co.uk/Cotton-Cutting-Board/dp/B0C0I5M995
https://www.theknot.com/us/noah-garcia-and-alice-evans-sep-2027
https://www.waze.com/ul?ll=30.279649%2C-97.874994&navigate=yes&zoom=17
https://www.williams-sonoma.com/registry/vfr4x87j56/registry-list.html
http://www.benandyasmin.co.uk/directions
https://www.amazon.com/Crystal-Dinner-Plates/dp/B0GHPZ78PH?th=1&psc=1
https://www.target.com/gift-registry/gift-giver?registryId=83eac7e0-d4d3-4728-a4be-4cab3ee11a07&type=WEDDING
https://www.google.com/maps/search/?api=1&query=41.714221%2C-87.331401&query_place_id=ChIJi2sMXvQ8MOFBX61xCG9BUP4
https://maps.apple.com/?address=47%20Oak%20Lane,%20Napa&auid=73290709501907970667&ll=38.532092,-122.487308&lsp=9902&q=Santa%20Mar%C3%ADa%20Farm
https://www.google.com/maps/place/Thorn+House/@-34.0865772,151.4205567,17z/data=!3m1!4b1!4m6!3m5!1s0x4ce56fe94d7fc4ce:0x59298f6748041cc9!8m2!3d-34.0866908!4d151.4231567!16s%2Fg%2F1143gdo5rr
https://www.google.com/maps/dir/?api=1&destination=9+Green+St%2C+Sevilla&travelmode=driving
https://www.amazon.com/wedding/registry/2AA883F2NA4F3
https://www.bing.com/maps?cp=38.451534%7E-9.136846&lvl=17.0&q=Heron%20Pavilion
https://maps.apple.com/?address=384%20Ash%20Ave,%20Cape%20Town&auid=6722745214619565259&ll=-33.875034,18.545553&lsp=9902&q=The%20Grand%20Farm
https://maps.apple.com/?address=142%20Elm%20Lane,%20Napa&auid=4486646136083388797&ll=38.006378,-122.169584&lsp=9902&q=The%20Orchard%20Court
https://www.google.com/maps/place/The+Silver+Pavilion/@-33.9269630,18.1833998,16z/data=!4m6!3m5!1s0x8d21fe376ce73b08:0x163e5fee73c1b430!8m2!3d-33.9272543!4d18.1859998!16s%2Fm%2F05n2hvf?hl=en&entry=ttu
https://www.amazon.com/wedding/registry/1DMDSQZ0QJE5T?ref_=wedding_share
https://www.google.com/maps/place/The+Trinity+Castle/@43.8154879,-79.1901241,16z/data=!3m1!4b1!4m6!3m5!1s0x8702febcdf7ba1fb:0x56aee16d8aa55bde!8m2!3d43.8141626!4d-79.1875241!16s%2Fm%2F09pi28u?entry=ttu
https://withjoy.com/daniel-and-noah/registry
https://www.google.com/maps/dir/?api=1&destination=208+Pine+Lane%2C+New+York&travelmode=driving
https://www.amazon.com/wedding/registry/1VYJ3Q79OPWZG
https://www.google.com/maps/place/Queen's+Gardens/@38.9820758,-9.4007690,17z/data=!3m1!4b1!4m6!3m5!1s0x6a601797f07d76e2:0x203928278a8a28dd!8m2!3d38.9809944!4d-9.3981690!16s%2Fg%2F11xcncpg7l
https://www.etsy.com/listing/259672716/marble-dinner-plates-set-of-4
https://www.amazon.com/Crystal-Dutch-Oven/dp/B0VY7CZ72I
https://www.booking.com/hotel/fr/harbor-winery.html?checkin=2027-07-21&checkout=2027-07-23&group_adults=2
https://www.crateandbarrel.com/gift-registry/vera-fischer-and-anna-schmidt/r8307846
https://www.google.com/maps/place/Willow+Castle/@-36.9567096,174.4734816,15z/data=!3m1!4b1!4m6!3m5!1s0x635721a493541799:0xfc77c6bbec61e71e!8m2!3d-36.9553964!4d174.4760816!16s%2Fg%2F1twg3sxh
https://www.google.com/maps/place/Larch+Church/@-37.0189993,174.9439136,16z/data=!4m6!3m5!1s0x4a1a1e2d40ba3f97:0x3bc74d8452d92214!8m2!3d-37.0197311!4d174.9465136!16s%2Fm%2F0h2wymn?hl=en&entry=ttu
https://www.openstreetmap.org/node/1288310476
https://withjoy.com/liam-and-william/travel
https://maps.apple.com/?address=265%20White%20St,%20Edinburgh&auid=50741510737943617473&ll=55.980219,-3.007322&lsp=9902&q=Pine%20Winery
https://www.google.com/maps/search/?api=1&query=The+North+Pavilion%2C+Z%C3%BCrich
https://maps.google.com/?cid=9698681176829095413
https://www.target.com/gift-registry/gift-giver?registryId=e0a8b053-5045-4de5-a946-2a25a48580f2&type=WEDDING
https://www.youtube.com/watch?v=rNCh4Aic5HW
https://www.myregistry.com/wedding-registry/umar-okafor-and-anna-morgan/4012442
https://withjoy.com/nora-and-anna/registry
https://www.johnlewis.com/stainless-steel-bath-towels/p2778349?utm_source=newsletter&utm_medium=referral&utm_campaign=registry
https://www.noahandlucas.com/gift-list
https://www.google.com/maps/place/Pine+Chapel/@39.7732284,-105.1108700,15z/data=!3m1!4b1!4m6!3m5!1s0x42ef4dc9f43b3584:0x582d208561b2678a!8m2!3d39.7729407!4d-105.1082700!16s%2Fm%2F0xtvlte?entry=ttu
https://www.amazon.co.uk/Enamel-Cutting-Board/dp/B0OIM87524?th=1&psc=1
https://www.openstreetmap.org/?mlat=42.10819&mlon=-87.39717#map=18/42.10819/-87.39717
https://www.google.co.uk/maps/place/The+River+Hotel+&+Spa/@37.3163835,-6.0166074,17z/data=!4m6!3m5!1s0x3e7792bf5a6dd0c6:0xec5110a2bc6be928!8m2!3d37.3166791!4d-6.0140074!16s%2Fm%2F0zkwa2y?entry=ttu
https://www.crateandbarrel.com/gift-registry/grace-hall-and-noah-novak/r2726842
https://www.google.com/maps/place/The+Meadow+Town+Hall/@51.5239570,-0.4005126,17z/data=!3m1!4b1!4m6!3m5!1s0x3db9f97d99c0b6aa:0xdc195c10d199de1b!8m2!3d51.5223765!4d-0.3979126!16s%2Fg%2F1trtd6rs?entry=ttu
https://docs.google.com/forms/d/e/1FAIpQLSKHhPzBdbUlSHKhz8fbhfP6nDEjOgAZDYRpvxoKZszoeCywJ6/viewform?usp=sf_link
https://www.google.com/maps/dir/?api=1&destination=130+Golden+Lane%2C+Chicago&travelmode=transit
https://www.target.com/gift-registry/gift-giver?registryId=8fff6816-ed38-45c8-a961-f7a6e29e648e&type=WEDDING
https://www.google.com/maps/place/Holly+Estate/@51.1278397,-2.6012919,15z/data=!3m1!4b1!4m6!3m5!1s0x1507290b47ded4dd:0xcf93b727777f02dc!8m2!3d51.1274619!4d-2.5986919!16s%2Fg%2F11yczwrql6?hl=en&entry=ttu
https://www.amazon.co.uk/Handmade-Tea-Kettle/dp/B0GPAPY52L/ref=sr_1_3?keywords=bath+towels&qid=1702015317
https://www.williams-sonoma.com/registry/k5r5qadky8/registry-list.html
https://docs.google.com/forms/d/e/1FAIpQLSWazjZ_g8GWClVhoDC-x-WBIrPrGwsSDbtt66w6l_ypbCWfeh/viewform?usp=sf_link
https://www.google.com/maps/place/The+Harbor+Gardens/@30.1023170,-97.4739818,15z/data=!4m6!3m5!1s0x19762ebab490b547:0x163b24030d0a4e79!8m2!3d30.1035189!4d-97.4713818!16s%2Fm%2F0reiafp?entry=ttu
https://www.amazon.com/Classic-Frying-Pan/dp/B0CO1WCKL5?th=1&psc=1
https://www.google.com/maps/place/Royal+Chapel/@51.5008894,-0.1662953,16z/data=!3m1!4b1!4m6!3m5!1s0x1f3a1c5a92666f61:0x5e33aa86c1310623!8m2!3d51.4992008!4d-0.1636953!16s%2Fm%2F0waa47k?entry=ttu
https://www.openstreetmap.org/way/13049371
https://www.amazon.com/Stoneware-Serving-Bowl/dp/B0YVMZAMLR?th=1&psc=1
https://maps.apple.com/?address=244%20Spring%20St,%20Charleston&auid=93585357883820543943&ll=33.062602,-79.631680&lsp=9902&q=Ch%C3%A2teau%20Pavilion
https://www.johnlewis.com/linen-dutch-oven/p4407778
https://www.google.com/maps/place/The+Mill+Farm/@-33.7149340,18.1540773,17z/data=!4m6!3m5!1s0x338e95fabc84995f:0xb9d362389be61aa2!8m2!3d-33.7158817!4d18.1566773!16s%2Fg%2F1t6u63ch?entry=ttu
https://www.waze.com/ul?ll=47.476813%2C8.550516&navigate=yes&zoom=17
https://maps.apple.com/?address=47%20Oak%20Ave,%20Lisboa&auid=20822248779930684430&ll=38.986630,-8.982296&lsp=9902&q=The%20Green%20Manor
https://www.amazon.com/Nonstick-Dinner-Plates/dp/B0DXYPLB9B
https://www.amazon.co.uk/wedding/registry/2G50FVLD1EA9O?ref_=wedding_share
https://www.google.com/maps/place/Sch%C3%B6n+Vineyard/@37.6519647,-5.9384267,15z/data=!4m6!3m5!1s0x45355b09ed8eb05a:0x6ceea8b66f95d7c3!8m2!3d37.6533587!4d-5.9358267!16s%2Fg%2F1te9fh77?entry=ttu
https://www.booking.com/hotel/gb/north-pavilion.html?checkin=2027-06-12&checkout=2027-06-14&group_adults=2
https://www.amazon.com/wedding/registry/1EEDQO9O4HZP4?ref_=wedding_share
https://www.amazon.co.uk/hz/wishlist/ls/1H7GVU8YLLJ5C?ref_=wl_share
https://www.google.com/maps/search/?api=1&query=45.743930%2C-73.627589
https://www.google.com/maps/place/South+Pavilion/@-33.9078172,18.5480319,16z/data=!3m1!4b1!4m6!3m5!1s0x44ad32fec3df27b3:0xde4547cfcccb5e04!8m2!3d-33.9091252!4d18.5506319!16s%2Fg%2F1138ax22ra?hl=en&entry=ttu
https://www.google.com/maps/place/Old+Church/@37.3167436,-6.0663599,16z/data=!4m6!3m5!1s0x44704146e04c0823:0x82ad2ce50bda36d8!8m2!3d37.3187268!4d-6.0637599!16s%2Fg%2F11xesgd4qk?hl=en&entry=ttu
https://www.google.com/maps/place/Little+Estate/@42.2469640,-71.0381769,16z/data=!4m6!3m5!1s0x8b03c03999520731:0x4f6fc207320b93aa!8m2!3d42.2469771!4d-71.0355769!16s%2Fg%2F11sasyd97l?hl=en&entry=ttu
https://maps.apple.com/?address=284%20Old%20Lane,%20Dublin&auid=1746430202641754208&ll=53.278109,-6.182082&lsp=9902&q=Rose%20Gardens
https://www.amazon.com/wedding/registry/3LCEP96UHFDIP?ref_=wedding_share
https://www.google.com/maps/place/The+Orchard+Manor/@37.6175873,-6.0201712,17z/data=!3m1!4b1!4m6!3m5!1s0x87b67d3824e5b23e:0x4c7150f40403a699!8m2!3d37.6161340!4d-6.0175712!16s%2Fg%2F115u2njev9?hl=en&entry=ttu
https://www.google.com/maps/place/Green+Lodge/@-34.1465630,18.2231288,17z/data=!3m1!4b1!4m6!3m5!1s0x8645bd560ecc8e4f:0x32d92d90b865497d!8m2!3d-34.1453781!4d18.2257288!16s%2Fg%2F1td94f7k?entry=ttu
https://www.google.com/maps/place/North+Court/@43.8201034,-79.2532686,15z/data=!3m1!4b1!4m6!3m5!1s0x615aaa2b25628e10:0xc51f9bdc0595fdef!8m2!3d43.8191838!4d-79.2506686!16s%2Fg%2F11oprxywfk
https://www.crateandbarrel.com/gift-registry/yasmin-garcia-and-daniel-stone/r3116657
https://www.bing.com/maps?cp=53.451489%7E-5.979934&lvl=18.0&q=The%20Pine%20Vineyard
https://www.booking.com/hotel/us/hidden-gardens.html?checkin=2027-10-19&checkout=2027-10-21&group_adults=2
https://www.johnlewis.com/nonstick-coffee-maker/p4134902
https://www.google.com/maps/search/?api=1&query=White+Pavilion%2C+Sydney
https://www.target.com/gift-registry/gift-giver?registryId=b827a9b5-4cda-4186-9480-c5ef7512ec59&type=WEDDING
https://www.amazon.co.uk/wedding/registry/1M2ZTQY5XUO2A?ref_=wedding_share
https://www.theknot.com/us/theo-reyes-and-vera-schmidt-jun-2027/registry
https://www.google.com/maps/place/Trinity+Church/@45.7096127,-73.6353414,17z/data=!4m6!3m5!1s0x482e245fbd93a1a4:0x86ed4a20937fd3a7!8m2!3d45.7106624!4d-73.6327414!16s%2Fg%2F111z56u9cw?hl=en&entry=ttu
https://www.amazon.com/wedding/registry/3KCQYNK774ZXC?ref_=wedding_share
https://www.theknot.com/us/anna-castillo-and-emily-fischer-mar-2027/rsvp
https://www.theknot.com/us/daniel-rossi-and-samuel-turner-sep-2027/rsvp
https://www.benandvera.com/weddings
https://www.target.com/gift-registry/gift-giver?registryId=7049d7c4-3131-4367-bb62-f6c166363bd4&type=WEDDING
https://www.crateandbarrel.com/gift-registry/grace-young-and-daniel-russell/r7184640
https://maps.apple.com/?address=277%20Willow%20Ave,%20Auckland&auid=94202742010637641919&ll=-36.686370,174.728493&lsp=9902&q=Trinity%20Court
https://www.amazon.co.uk/Ceramic-Cutting-Board/dp/B0OML91QUP
https://maps.apple.com/?address=225%20Ivy%20Lane,%20Chicago&auid=7596469340434680616&ll=41.637567,-87.645659&lsp=9902&q=The%20Queen%27s%20Court
https://www.google.com/maps/dir/?api=1&destination=328+Little+Ave%2C+Z%C3%BCrich&travelmode=walking
https://www.amazon.co.uk/Classic-Throw-Blanket/dp/B0JRGQUJXI
https://www.theknot.com/us/maya-young-and-daniel-barnes-dec-2027
https://www.theknot.com/us/theo-ito-and-samuel-turner-aug-2027
https://www.google.com/maps/place/Spring+Park/@40.7478518,-74.2693223,16z/data=!3m1!4b1!4m6!3m5!1s0x17b45b0d713ad1a5:0x71853634ea37efd2!8m2!3d40.7466722!4d-74.2667223!16s%2Fm%2F05044gy?entry=ttu
https://docs.google.com/forms/d/e/1FAIpQLSmOdOhcGmqEOM0dINbu83WNV9_fE6gPp2OwG2V-letniqM_I7/viewform?usp=sf_link
https://www.zola.com/registry/annaandrosajune12
https://maps.apple.com/?address=184%20Holly%20St,%20Montr%C3%A9al&auid=86944276540583357532&ll=45.582851,-73.631395&lsp=9902&q=Oak%20Restaurant
https://www.youtube.com/watch?v=K73c_NQL8bJ
https://www.google.com/maps/search/?api=1&query=Orchard+Town+Hall%2C+Paris&query_place_id=ChIJrFkHkQY63CNiC1GdBt28W-T
https://www.theknot.com/us/arjun-fischer-and-rosa-silva-mar-2027/registry
https://www.crateandbarrel.com/gift-registry/olivia-turner-and-maya-stone/r6956300
https://www.google.com/maps/place/Valley+Chapel/@53.4394315,-6.3302949,17z/data=!4m6!3m5!1s0x4c93d22269321898:0x9c6925a0c5f8353a!8m2!3d53.4394151!4d-6.3276949!16s%2Fm%2F0dyjko1
https://www.google.com/maps/search/?api=1&query=The+South+Inn%2C+Paris&query_place_id=ChIJXIT_9cqJzcyLLuhrmciiuOl
https://www.target.com/gift-registry/gift-giver?registryId=b130e3e7-11d8-40b1-af3f-80a970a6f889&type=WEDDING
https://www.google.com/maps/dir/?api=1&destination=283+Holly+Lane%2C+Charleston&travelmode=transit
https://www.google.com/maps/place/The+Santa+Mar%C3%ADa+Castle/@49.0290746,2.3001676,17z/data=!3m1!4b1!4m6!3m5!1s0x3d5125d4351ef461:0x034781f44321b351!8m2!3d49.0294443!4d2.3027676!16s%2Fg%2F11j3h64v88?entry=ttu
https://www.amazon.com/hz/wishlist/ls/21XO25YUMXDK7?ref_=wl_share
https://www.amazon.com/hz/wishlist/ls/1TG91O5QVWKCV?ref_=wl_share
https://www.johnlewis.com/linen-salad-servers-grey/p8172031
https://www.crateandbarrel.com/gift-registry/emily-evans-and-daniel-nguyen/r3078194
https://www.openstreetmap.org/way/86325004
https://www.google.com/maps/dir/?api=1&destination=399+Pine+St%2C+New+York&travelmode=walking
https://www.bing.com/maps?cp=37.109897%7E-5.733268&lvl=13.0&q=The%20Ch%C3%A2teau%20Lodge
https://www.amazon.com/hz/wishlist/ls/2XCQ5S9TRRZ76?ref_=wl_share
https://chloeandanna.com/
https://www.crateandbarrel.com/gift-registry/elena-ward-and-leah-morgan/r1326162
https://www.google.com/maps/place/Oak+Winery/@54.2372778,-1.1357999,17z/data=!3m1!4b1!4m6!3m5!1s0x318900282e0b2bcf:0x19f5a2a094599f00!8m2!3d54.2356826!4d-1.1331999!16s%2Fm%2F0dli6g2?entry=ttu
https://www.amazon.com/hz/wishlist/ls/3IE83JCPMS84I?ref_=wl_share
https://maps.apple.com/?address=279%20King%27s%20Rd,%20Boston&auid=66036026315050271018&ll=42.222116,-70.995428&lsp=9902&q=Golden%20Abbey
https://www.etsy.com/listing/525702965/wool-throw-blanket-white?ref=shop_home_active_8
https://www.theknot.com/us/keiko-moreau-and-ingrid-kim-aug-2027
https://www.zola.com/registry/ruthandquentin2027
https://docs.google.com/forms/d/e/1FAIpQLSxDP7Au8Bssgr7BPcObUB7XzgF61121i-lUpsvJjuoP2tBqdM/viewform?usp=sf_link
https://www.booking.com/hotel/gb/south-restaurant.html?checkin=2027-05-14&checkout=2027-05-16&group_adults=2
https://open.spotify.com/playlist/EV2kMbZWYol3HLJVWrbNeg?si=449fa5b61b43f603
https://www.google.com/maps/place/Valley+Farm/@43.7621993,-79.0985618,16z/data=!3m1!4b1!4m6!3m5!1s0x41688862afc2c5a6:0xb2a5ce0a78c25cb2!8m2!3d43.7639350!4d-79.0959618!16s%2Fm%2F05kkhb3?entry=ttu
https://withjoy.com/henry-and-lucas/schedule
https://maps.google.com/?cid=9925556202085869132
https://www.target.com/gift-registry/gift-giver?registryId=d4a1b1e0-d0af-4760-a0e3-5fa00e870cd1&type=WEDDING
https://www.google.com/maps/place/The+Elm+Lodge/@38.5557579,-9.2024781,16z/data=!4m6!3m5!1s0x4f0cb25600ce524a:0xc1e263eb82261e73!8m2!3d38.5576730!4d-9.1998781!16s%2Fg%2F11o63xor55?entry=ttu
https://www.google.com/maps/place/Caf%C3%A9+Lodge/@43.8084884,-79.3229364,17z/data=!3m1!4b1!4m6!3m5!1s0x89d96c4fbffedaa9:0x33950a99e080b923!8m2!3d43.8098933!4d-79.3203364!16s%2Fg%2F11g4eo5tkg
https://docs.google.com/forms/d/e/1FAIpQLS_fj6sxnjonNjdnyN-wOdbwzGuRpgcM4wfdiRxZ2iRzuJICfD/viewform?usp=sf_link
https://www.google.com/maps/place/Trinity+Restaurant/@43.4010152,-79.6488722,15z/data=!4m6!3m5!1s0x4614bd3e3450dcf4:0xe3a73183df419f6e!8m2!3d43.3994905!4d-79.6462722!16s%2Fm%2F0wtekvy
https://www.amazon.com/Walnut-Table-Runner/dp/B0VGWGABTB?th=1&psc=1
https://www.google.com/maps/place/Larch+Park/@38.4233167,-122.2300227,15z/data=!3m1!4b1!4m6!3m5!1s0x81328b1987b7c653:0x1e5040f01e778ad7!8m2!3d38.4235708!4d-122.2274227!16s%2Fg%2F11oac074jr
https://maps.apple.com/?address=238%20Mill%20St,%20Charleston&auid=9172401154997961058&ll=32.748810,-80.103728&lsp=9902&q=The%20Green%20Country%20Club
https://www.google.com/maps/dir/?api=1&destination=398+River+Lane%2C+Dublin&travelmode=walking
https://www.amazon.com/Marble-Wine-Glasses/dp/B0Q8XQ0DIM?th=1&psc=1
https://www.amazon.com/Organic-Picture-Frame/dp/B0KLTCT201?th=1&psc=1
https://www.openstreetmap.org/node/921761943
https://www.booking.com/hotel/us/elm-chapel.html?checkin=2027-10-16&checkout=2027-10-18&group_adults=2
https://www.google.co.uk/maps/place/Bridge+Church/@39.8104410,-105.2184364,17z/data=!3m1!4b1!4m6!3m5!1s0x8cd08d857c582cb9:0x56c1dd295d30b216!8m2!3d39.8123506!4d-105.2158364!16s%2Fg%2F1tslp7ju
https://www.bing.com/maps?cp=30.036218%7E-97.496975&lvl=12.0&q=The%20San%20Jos%c3%a9%20Castle
https://www.google.com/maps/search/?api=1&query=45.684868%2C-73.520131
https://www.williams-sonoma.com/registry/yces1szmpk/registry-list.html
https://www.etsy.com/uk/listing/223180144/nonstick-throw-blanket-blue
https://www.johnlewis.com/baking-dish/p5467198
https://www.google.com/maps/place/Pine+Vineyard/@53.5679604,-6.3963360,17z/data=!3m1!4b1!4m6!3m5!1s0x4c80a20fd4db828a:0xdae281470710e68d!8m2!3d53.5690545!4d-6.3937360!16s%2Fg%2F11dtoadvhz?hl=en&entry=ttu
https://www.bing.com/maps?cp=37.636359%7E-6.019149&lvl=18.0&q=Ch%C3%A2teau%20Gardens
https://www.crateandbarrel.com/gift-registry/ruth-moreau-and-nora-patel/r9129626
https://www.amazon.de/hz/wishlist/ls/3U07IDQ4D8I6Q?ref_=wl_share
https://www.bing.com/maps?cp=53.706609%7E-0.881398&lvl=17.0&q=River%20Barn
https://www.google.com/maps/dir/?api=1&destination=105+Stone+St%2C+Denver&travelmode=transit
https://www.amazon.com/Copper-Table-Runner/dp/B0HJJO7F6T
https://www.openstreetmap.org/way/60630286
