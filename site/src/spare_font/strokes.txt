# How to draw the shapes that can't be put together from their parts.
#
# A line is a glyph and then its strokes, with commas between them. A point is four digits, two for
# x and two for y, from the top left of a square of 100. A point after ~ pulls the line into a curve.
# A glyph in place of a stroke stands for all of that glyph's strokes, which have to be above.
# A line that begins 門:28497290 is the form that 門 takes as a frame, round the box from 2849 to 7290.
一 0650 9450
二 1828 8228, 0672 9472
三 1418 8618, 2050 8050, 0684 9484
五 1214 8814, 4414 3288, 1848 7248 7088, 0588 9588
七 0650 9436, 3808 3880 ~3890 4890 8890 9072
八 3622 ~3462 0684, 6020 ~6662 9484
九 0832 6632 6682 ~6690 7490 9290 9472, 3806 ~4068 0792
十 0644 9444, 5006 5094
人 5008 ~4866 0692, 5024 ~5870 9492
入 2812 5012 ~5666 9492, 5030 ~4270 0692
力 1030 8630 ~8670 7892 6090, 4606 ~4870 0893
刀 1016 8616 ~8666 7892 6090, 4416 ~4470 0893
又 1216 8216 ~6876 0692, 2418 ~4076 9492
口 1824 1882, 1824 8224 8282, 1876 8276
囗 1010 1094, 1010 9010 9094, 1088 9088
土 1642 8442, 5008 5088, 0688 9488
士 0640 9440, 5008 5088, 1688 8488
夕 4406 ~3434 1050, 3822 8422 ~7078 1494, 3044 5662
大 0836 9236, 5006 ~5272 0693, 5138 ~6076 9493
小 5006 5092 3690, 2632 ~2056 0674, 7232 ~8650 9472
女 4206 2462 ~6274 8693, 7234 ~6486 1094, 0533 9533
子 1812 7812 5134 5192 3490, 0554 9554
寸 0630 9430, 6806 6892 4890, 2448 3868
山 5008 5084, 1232 1284 8884, 8832 8892
川 2010 2050 ~2078 0893, 5214 5284, 8608 8693
工 1420 8620, 5020 5082, 0682 9482
己 1414 8014 8048, 8046 1846 1880 ~1890 2890 8890 9172
巾 1628 1678, 1628 8428 8476 7075, 5005 5095
干 1414 8614, 0648 9448, 5014 5095
弓 1612 8012 8036, 8035 2435 1858 8458 ~8480 7693 5491
丁 0616 9416, 5416 5492 3490
才 0630 9430, 6205 6292 4490, 6132 ~4062 0678
也 0546 8228 ~8256 7868 6667, 5206 5270, 2416 2480 ~2490 3490 9090 9375
亡 5006 5028, 0628 9428, 2228 2276 ~2286 3286 8886
上 4608 4688, 4642 8442, 0688 9488
下 0614 9414, 4614 4694, 5438 8258
心 1644 ~1464 0678, 3232 3280 ~3290 4290 7090 7372, 4012 6228, 7842 ~9058 9474
手 8008 ~5016 1618, 1440 8640, 0564 9564, 5015 5092 3290
戸 1012 9012, 2232 8232 8260, 2258 8258, 2232 2256 ~2280 0694
文 5005 5024, 0624 9424, 7224 ~6278 0693, 2826 ~4078 9493
斤 8408 ~5616 2218, 2218 2252 ~2278 0693, 2244 9444, 6644 6694
方 5005 5024, 0624 9424, 4024 ~4074 0893, 3848 8048 ~8076 7293 5491
日 2010 2092, 2010 8010 8092, 2048 8048, 2086 8086
月 2610 2656 ~2680 1094, 2610 8010 8092 6490, 2636 8036, 2662 8062
木 0830 9230, 5005 5095, 4831 ~3462 0580, 5231 ~6662 9580
欠 3405 ~2832 1050, 2824 8824 7644, 5230 ~5276 0894, 5346 ~6280 9493
止 5408 5488, 5444 8644, 2432 2488, 0588 9588
水 5005 5092 3490, 0832 3632 ~3064 0682, 8622 ~7638 6046, 5222 ~6466 9582
火 2226 ~2042 1254, 8424 ~7840 6852, 5006 ~5276 0693, 5144 ~6078 9493
牛 2812 ~2234 1046, 2430 8630, 0562 9562, 5205 5295
王 1214 8814, 1849 8249, 5014 5087, 0687 9487
今 5005 ~3432 0546, 5005 ~6632 9546, 3244 6844, 1662 7862 ~7280 5895
父 3606 ~2626 0836, 6206 ~8020 9234, 7036 ~5882 0694, 3036 ~4282 9494
生 2810 ~2232 0848, 2430 8830, 1859 8459, 5205 5289, 0689 9489
田 1214 1290, 1214 8814 8890, 5014 5084, 1248 8848, 1284 8884
皮 1824 1856 ~1880 0594, 1824 9024 8238, 5205 5248, 2848 8048 ~6684 2294, 3650 ~5284 9494
皿 1630 1682, 1630 8430 8482, 3930 3982, 6130 6182, 0482 9682
目 2208 2294, 2208 7808 7894, 2235 7835, 2261 7861, 2288 7888
矢 3205 ~2626 1240, 2724 8624, 0654 9454, 5024 ~5280 0894, 5156 ~6284 9494
立 5006 5026, 1026 9026, 2840 3676, 7238 6088, 0588 9588
央 2024 2058, 2024 8024 8058, 0558 9558, 5005 ~5482 0894, 5260 ~6486 9494
毎 2805 ~2224 0836, 2418 9018, 2836 1880 9080, 2836 8036 ~8076 7494 5893, 5436 4880, 0458 9658
米 2014 3234, 8012 6834, 0644 9444, 5005 5095, 4845 ~3272 0586, 5245 ~6872 9586
糸 4805 2228 4646, 7418 3058, 1059 8455, 7442 9066, 5058 5095, 2870 1090, 7070 9090
羊 2805 3820, 7205 6222, 1226 8826, 1848 8248, 0571 9571, 5026 5096
羽 0812 4212 4292 2890, 1230 2644, 0672 3456, 5412 9012 9092 7490, 5830 7244, 5272 8256
耳 0612 9412, 2612 2676, 2633 7433, 2654 7454, 0578 9570, 7412 7495
虫 1826 1862, 1826 8226 8262, 1858 8258, 5005 5086, 0689 8682, 7670 9294
衣 5005 5022, 0622 9422, 4823 ~3252 0564, 3248 3290 5680, 5226 ~6274 9591, 8638 6656
竹 2405 ~1832 0548, 1828 4828, 3028 3094, 6405 ~5832 4848, 5828 9528, 7828 7892 6490
亦 5005 5022, 0622 9422, 3822 ~4070 2292, 6222 6292 5090, 2040 0668, 7840 9468
車 1018 9018, 2034 2066, 2034 8034 8066, 2050 8050, 2065 8065, 0581 9581, 5004 5096
亜 0812 9212, 1436 1468, 1436 8636 8668, 1465 8665, 3812 3889, 6212 6289, 0589 9589
金 5005 ~3428 0541, 5005 ~6628 9541, 2838 7238, 1457 8657, 5038 5090, 2466 3281, 7666 6881, 0690 9490
門 1008 1095, 1008 4208 4240, 1024 4224, 1040 4240, 5808 5840, 5808 9008 9094 7793, 5824 9024, 5840 9040
雨 0612 9412, 1234 1292, 1234 8834 8890 7689, 5012 5088, 2446 3855, 2466 3875, 6046 7455, 6066 7475
非 3805 3856 ~3882 1895, 0824 3824, 1046 3846, 0572 3866, 6205 6295, 6224 9224, 6246 9046, 6269 9569
首 2804 3618, 7204 6418, 0621 9421, 5021 4636, 2237 2295, 2237 7837 7895, 2255 7855, 2272 7872, 2290 7890
馬 2008 2060, 2008 8608, 2025 8225, 2042 8242, 5208 5260, 2060 9060 ~9084 8494 7293, 1472 0690, 3073 3290, 4672 5088, 6270 6882
鳥 4803 4214, 2014 2066, 2014 7814 7840, 2027 7827, 2040 7840, 2053 9553, 2066 8866 ~8886 8295 7094, 1476 0692, 3077 3292, 4676 5090, 6074 6685
鬼 4804 4216, 1617 1656, 1617 8417 8456, 1636 8436, 1655 8455, 5017 ~4882 0694, 5455 5484 ~5492 6292 9292 9480, 7260 6480 8477, 8068 8782
亻 6206 ~5434 3456, 5236 5295
氵 4010 5822, 3436 5248, 3692 ~5076 5860
冫 3820 5638, 3684 ~5070 5854
扌 3028 7028, 5205 5292 3890, 2864 7050
忄 5005 5095, 3628 3052, 6024 6838
灬 1638 0662, 3640 3862, 5840 6462, 8038 9462
刂 3618 3668, 6406 6492 4890
犭 6608 ~5226 3238, 3610 ~6434 6270 ~6096 4090, 5844 ~4660 3070
礻 4805 4824, 2624 6824 ~5450 2466, 4849 4895, 5452 7266
衤 4805 4824, 2624 6624 ~5450 2466, 4749 4795, 7242 5956, 5250 7270
⺮ 2435 ~1852 0662, 2045 4845, 3048 3662, 6435 ~5852 4862, 6045 9445, 7248 7862
飠 5005 ~4026 2238, 5005 7626, 5024 5036, 3237 3290 5881, 3237 6837 6866, 3251 6851, 3266 6866, 6072 7290
耂 1820 7420, 4604 4640, 0540 9540, 8610 ~5654 0572
艹 0650 9450, 3238 3263, 6838 6863
罒 1234 1266, 1234 8834 8866, 3734 3764, 6334 6364, 1264 8864
宀 5034 5047, 0947 0965, 0947 9147 9165
冖 0941 0959, 0941 9141 9159
亠 5038 5057, 0657 9457
广 5404 5417, 1517 9417, 1517 1552 ~1578 0494
厂 1512 9412, 1512 1552 ~1578 0494
疒 5604 5617, 2417 9417, 2417 2452 ~2478 0894, 0528 1242, 0464 2452
尸 1610 8610 8634, 1633 8633, 1610 1652 ~1678 0494
辶 1010 2424, 0546 2446 2476 0692, 2476 ~3490 5690 9690
冂 1224 1294, 1224 8824 8892 7291
凵 1036 1066 9066, 9036 9070
勹 3205 ~2430 0646, 2622 8822 ~8872 8093 6091
儿 3630 ~3676 0688, 6230 6276 ~6286 7086 9186 9470
厶 4622 1676, 0877 8270, 6648 9284
匕 8226 ~5646 2254, 2208 2280 ~2290 3290 8890 9172
卜 4006 4094, 4238 8456
阝 3210 3295, 3210 7010 5438 ~7456 7068 ~6676 4874
彳 6406 ~5222 3232, 6632 ~5252 3064, 5150 5195
攵 3605 ~2836 1054, 3026 9426, 7626 ~6878 1094, 2840 ~4880 9494
夂 4016 ~2836 0848, 3428 7628 ~5668 0580, 2838 ~5070 9580
隹 3005 ~2232 0650, 2232 2295, 6405 5423, 2624 9224, 2245 8845, 2266 8866, 2288 9488, 5624 5688
彡 7008 ~5624 3032, 7236 ~5654 3062, 7662 ~5886 2494
艮 2010 2091 4882, 2010 8010 8050, 2030 8030, 2050 8050, 4850 ~6082 9493, 8860 6673
几 3014 3050 ~3078 0692, 3014 6814 6882 ~6890 7690 9290 9473
爫 8432 ~5040 1241, 1850 2666, 4648 5264, 8446 7267
豕 0812 9212, 5013 ~3430 0838, 3826 ~6250 5880 ~5696 3891, 4842 ~3256 0862, 5558 ~3678 0686, 8628 6446, 5842 ~7074 9586
开 1214 8814, 0548 9548, 3414 3450 ~3480 1094, 6814 6895
乍 3405 ~2634 0652, 2824 9424, 4624 4695, 4648 8848, 4671 9071
电 1424 1470, 1424 8224 8268, 1445 8245, 1467 8267, 4708 4782 ~4792 5692 9192 9478
龶 1234 8834, 1850 8250, 0567 9567, 5022 5067
龰 5222 5280, 5248 8448, 2836 ~2470 0688, 2554 ~3884 6484 9584
丆 0640 9440, 5040 4458
⺍ 1840 2860, 4636 5457, 8437 7061
幺 5206 2036 4856, 7824 2686, 1088 8482, 7264 9094
䒑 2834 3858, 7234 6258, 0662 9462
㇉ 2422 1848 8648 ~8672 7884 6082
ナ 0626 9426, 4205 ~3656 0578
ク 3832 ~2854 1064, 3343 7243 5667
ヨ 1626 8426 8478, 2051 8451, 1476 8476
丶 4042 6058
丨 5005 5095
ノ 8010 ~6470 1492
メ 7810 ~6268 1290, 2432 ~5652 8482
气 3004 ~2426 0842, 2618 8818, 2635 7835, 1252 7452 ~7484 8894 9576
尹 1612 8012 8058, 0435 9635, 1458 8058, 4412 ~4674 0894
⺧ 3018 ~2440 1056, 2640 8440, 5214 5272, 0572 9572
千 8208 ~5218 1620, 0650 9450, 5016 5095
禾 8006 ~5215 1617, 0638 9438, 5014 5095, 4839 ~3268 0583, 5239 ~6868 9583
中 1228 1270, 1228 8828 8870, 1265 8865, 丨
本 木, 3076 7076
未 1824 8224, 0646 9446, 丨, 4847 ~3272 0586, 5247 ~6872 9586
末 0622 9422, 1846 8246, 丨, 4847 ~3272 0586, 5247 ~6872 9586
東 0818 9218, 2033 2065, 2033 8033 8065, 2048 8048, 2063 8063, 丨, 4864 ~3082 0591, 5264 ~7082 9591
束 0818 9218, 2036 2062, 2036 8036 8062, 2060 8060, 丨, 4861 ~3082 0591, 5261 ~7082 9591
果 1808 1848, 1808 8208 8248, 1827 8227, 1846 8246, 0662 9462, 5008 5095, 4863 ~3082 0591, 5263 ~7082 9591
玉 王, 6860 8275
太 大, 4074 5690
犬 大, 6810 8224
刃 刀, 2434 1258
氷 水, 1810 3220
必 3608 5822, 8214 ~6068 0892, 3434 3482 ~3491 4491 7091 7374, 1640 0668, 7846 9474
内 冂, 5005 ~5256 2472, 5140 7670
肉 1424 1495, 1424 8624 8693 6991, 5004 ~5044 2558, 5138 7456, 5050 ~4874 2586, 5167 7284
申 1622 1672, 1622 8422 8472, 1645 8445, 1668 8468, 丨
由 1428 1494, 1428 8628 8694, 1457 8657, 1488 8688, 5005 5088
白 4804 4022, 1823 1894, 1823 8223 8294, 1855 8255, 1888 8288
自 4804 4218, 2019 2095, 2019 8019 8095, 2042 8042, 2065 8065, 2089 8089
少 5005 5060 3859, 2820 ~2040 0652, 7020 ~8634 9450, 8052 ~6288 1294
良 5004 5018, 2018 2092 4884, 2018 8018 8055, 2036 8036, 2055 8055, 4855 ~6084 9494, 8863 6675
重 8205 ~5011 1612, 0524 9524, 2037 2065, 2037 8037 8065, 2051 8051, 2064 8064, 1478 8678, 0592 9592, 5010 5092
里 1810 1854, 1810 8210 8254, 1831 8231, 1852 8252, 5010 5090, 1471 8671, 0590 9590
出 2016 2046 8046, 8016 8048, 1260 1288 8888, 8860 8894, 5005 5088
画 0510 9510, 2932 2972, 2932 7132 7172, 2951 7151, 2970 7170, 5010 5070, 1034 1089 9089, 9034 9095
言 3008 7008, 0623 9423, 2238 7838, 2252 7852, 2267 2295, 2267 7867 7895, 2291 7891
貝 2208 2272, 2208 7808 7872, 2229 7829, 2250 7850, 2271 7871, 3878 ~2690 0895, 6278 ~8086 9295
見 2208 2266, 2208 7808 7866, 2227 7827, 2246 7846, 2265 7865, 3866 ~3690 0695, 6066 6085 ~6093 6893 9193 9479
示 1812 8212, 0638 9438, 5038 5092 3690, 2854 ~2072 0682, 7254 ~8668 9482
主 4005 5818, 1028 9028, 1858 8258, 5028 5089, 0689 9489
天 1014 9014, 1044 9044, 5014 ~5276 0693, 5146 ~6080 9493
正 0813 9213, 5213 5289, 5249 8649, 2440 2489, 0589 9589
古 0628 9428, 5005 5056, 2056 2094, 2056 8056 8094, 2088 8088
占 4605 4652, 4627 9027, 1852 1894, 1852 8252 8294, 1888 8288
舌 8206 ~5214 1616, 0637 9437, 5013 5061, 2061 2095, 2061 8061 8095, 2089 8089
市 5004 5021, 0621 9421, 1842 1882, 1842 8242 8280 6879, 5021 5096
元 1814 8214, 0641 9441, 3641 ~3682 0693, 6241 6282 ~6291 7091 9191 9475
云 1814 8214, 0644 9444, 4444 2087, 1088 8082, 6662 9094
去 1625 8425, 5005 5052, 0552 9552, 4252 2289, 1290 8085, 6668 8895
穴 5005 5022, 0922 0942, 0922 9122 9142, 3840 ~3476 0692, 6038 ~6676 9492
合 5005 ~3432 0545, 5005 ~6632 9545, 3042 7042, 2261 2295, 2261 7861 7895, 2289 7889
会 5005 ~3430 0542, 5005 ~6630 9542, 3040 7040, 0859 9259, 4259 2489, 1490 7886, 6672 8695
全 5005 ~3430 0543, 5005 ~6630 9543, 2442 7642, 1865 8265, 5042 5090, 0890 9290
食 5004 ~3426 0537, 5004 ~6626 9537, 5022 5035, 2636 2693 5086, 2636 7436 7465, 2650 7450, 2665 7465, 4865 ~6488 9295, 8468 6679
名 4404 ~3226 1038, 3817 8017 ~6258 0672, 2834 4448, 3659 3695, 3659 8659 8695, 3689 8689
来 1220 8820, 2630 3446, 7430 6646, 0654 9454, 丨, 4855 ~3278 0589, 5255 ~6878 9589
先 2808 ~2226 1040, 2426 8426, 5204 5251, 0551 9551, 3651 ~3686 0694, 6251 6283 ~6292 7092 9192 9476
死 0612 9412, 3213 ~2440 0658, 2634 5034 ~4478 0894, 1852 3666, 9034 ~8048 6456, 6413 6482 ~6491 7291 9191 9475
行 3406 ~2422 0632, 3632 ~2452 0464, 2350 2395, 4816 9016, 4244 9644, 7644 7692 5890
前 2804 3620, 7204 6420, 0522 9522, 1436 1495, 1436 4636 4693 3591, 1454 4654, 1472 4672, 6438 6476, 8634 8693 7291
笑 2404 ~1820 0630, 2015 4815, 3018 3630, 6404 ~5820 4830, 6015 9415, 7218 7830, 8036 ~5044 1646, 0664 9464, 5044 ~5086 0695, 5166 ~6288 9495
四 1016 1090, 1016 9016 9090, 1083 9083, 3816 ~4054 2066, 6016 6054 ~6061 6761 9061

囗:22217878 囗
門:28497290 門
广:26289494 广
厂:26249494 厂
疒:34289494 疒
尸:26439494 尸
辶:36069277 辶
勹:22427074 勹
气:10586696 气
尹:34589098 1809 8009 8047, 0428 9628, 1647 8047, 4409 ~4062 0480
ナ:34469294 ナ
耂:28548895 耂
丁:08305878 0514 9514, 7814 7892 6090
丆:26449098 0614 9414, 4214 ~3454 0572
戸:24559495 1009 9209, 1825 8425 8446, 1845 8445, 1825 1856 ~1880 0494
麻:24569496 广, 2229 5429, 3820 3852, 3730 2247, 3932 5243, 5829 9429, 7520 7552, 7430 5847, 7630 9547
厤:24569494 厂, 2226 5426, 3816 3851, 3727 2245, 3929 5241, 5826 9426, 7516 7551, 7427 5845, 7627 9545
走:54089478 0822 4622, 2705 2741, 0441 5041, 2941 2982, 2961 4861, 1454 ~1480 0494, 1468 ~2490 5090 9690
鬼:60059674 2804 2416, 0817 0854, 0817 5217 5254, 0835 5235, 0853 5253, 3017 ~3080 0494, 3653 3684 ~3692 4492 9292 9582, 5060 4479 5877, 5469 6081
