肯尼亚/肯尼亞, Kěnníyà, Kenya
内罗毕/內羅畢, Nèiluóbì, Nairobi
非洲, Fēizhōu, Africa
首都, shǒudū, capital city
赤道, chìdào, equator
印度洋, Yìndùyáng, Indian Ocean
草原, cǎoyuán, grassland
森林, sēnlín, forest
海滩/海灘, hǎitān, beach
雨季, yǔjì, rainy season
狮子/獅子, shīzi, lion
大象, dàxiàng, elephant
斑马/斑馬, bānmǎ, zebra
河马/河馬, hémǎ, hippo
犀牛, xīniú, rhino
长颈鹿/長頸鹿, chángjǐnglù, giraffe
火烈鸟/火烈鳥, huǒlièniǎo, flamingo
咖啡, kāfēi, coffee
红茶/紅茶, hóngchá, black tea
玉米, yùmǐ, maize
芒果, mángguǒ, mango
香蕉, xiāngjiāo, banana
市场/市場, shìchǎng, market
铁路/鐵路, tiělù, railway
机场/機場, jīchǎng, airport
堵车/堵車, dǔchē, traffic jam
博物馆/博物館, bówùguǎn, museum
马拉松/馬拉松, mǎlāsōng, marathon
足球, zúqiú, football
冠军/冠軍, guànjūn, champion
