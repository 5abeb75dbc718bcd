{"score":7067,"finished":"2027-01-15T08:00:00.000Z","belts":{"loops":[{"leaves":{"belt":0,"stop":98},"joins":{"belt":0,"stop":126},"fork":{"by_color":["red","orange"]},"spots":[[97.83622,22.125238,0.9641723,0.26527673],[98.743256,22.574934,0.88191795,0.4714031],[99.62089,23.07918,0.8442688,0.53591985],[100.45049,23.658644,0.7908207,0.61204803],[101.219406,24.316338,0.7287729,0.6847557],[101.92372,25.04289,0.66735226,0.74474216],[102.56909,25.82254,0.61586416,0.7878523],[103.17001,26.637226,0.582074,0.81313586],[103.74756,27.468815,0.57071984,0.82114494],[104.32567,28.299969,0.5825915,0.8127651],[104.92701,29.11425,0.61468667,0.78877133],[105.56954,29.896118,0.66137266,0.75005746],[106.26468,30.63129,0.7160182,0.69808173],[107.01713,31.307442,0.7725484,0.6349558],[107.826126,31.91464,0.8266165,0.5627656],[108.687584,32.4447,0.87598974,0.4823298],[109.59606,32.889187,0.91985744,0.39225298],[110.54562,33.23702,0.9572135,0.28938258],[111.52869,33.473454,0.98527676,0.1709666],[112.53384,33.582016,0.9993047,0.03728306],[113.544365,33.548656,0.99422574,-0.107309245],[114.53908,33.365585,0.96614885,-0.2579852],[115.49291,33.028347,0.9117364,-0.41077563],[116.37717,32.53745,0.83115816,-0.55603606],[117.16777,31.907885,0.72790956,-0.68567306],[117.84317,31.15651,0.610036,-0.79237366],[118.397064,30.31116,0.49624598,-0.86818194],[118.84476,29.404234,0.40642974,-0.91368204],[119.21883,28.463781,0.35368013,-0.9353664],[119.56071,27.510784,0.34403354,-0.9389574],[119.915405,26.562635,0.3791927,-0.92531765],[120.327835,25.638815,0.45598277,-0.8899886],[120.836334,24.765163,0.5623142,-0.8269236],[121.46163,23.971485,0.67459065,-0.738192],[122.19622,23.277065,0.76503354,-0.64399046],[123.00649,22.671051,0.81678843,-0.5769374],[123.84898,22.109638,0.9394714,-0.34262705]]}],"racks":[{"belt":1,"stop":20},{"belt":0,"stop":162}]}}
