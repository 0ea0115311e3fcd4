学校/學校, xuéxiào, school
老师/老師, lǎoshī, teacher
学生/學生, xuésheng, student
朋友, péngyou, friend
名字, míngzi, name
谢谢/謝謝, xièxie, thank you
再见/再見, zàijiàn, goodbye
妈妈/媽媽, māma, mother
爸爸, bàba, father
哥哥, gēge, older brother
妹妹, mèimei, younger sister
今天, jīntiān, today
明天, míngtiān, tomorrow
昨天, zuótiān, yesterday
星期, xīngqī, week
时间/時間, shíjiān, time
现在/現在, xiànzài, now
生日, shēngrì, birthday
天气/天氣, tiānqì, weather
米饭/米飯, mǐfàn, cooked rice
水果, shuǐguǒ, fruit
苹果/蘋果, píngguǒ, apple
牛奶, niúnǎi, milk
鸡蛋/雞蛋, jīdàn, egg
衣服, yīfu, clothes
桌子, zhuōzi, table
椅子, yǐzi, chair
电脑/電腦, diànnǎo, computer
电影/電影, diànyǐng, film
手机/手機, shǒujī, mobile phone
医生/醫生, yīshēng, doctor
商店, shāngdiàn, shop
工作, gōngzuò, work
喜欢/喜歡, xǐhuan, to like
高兴/高興, gāoxìng, happy
漂亮, piàoliang, pretty
睡觉/睡覺, shuìjiào, to sleep
唱歌, chànggē, to sing
汉字/漢字, Hànzì, Chinese character
中国/中國, Zhōngguó, China
