人, rén, person
大, dà, big
小, xiǎo, small
口, kǒu, mouth
日, rì, sun, day
月, yuè, moon, month
水, shuǐ, water
火, huǒ, fire
山, shān, mountain
木, mù, wood
天, tiān, sky, day
中, zhōng, middle
上, shàng, up, above
下, xià, down, below
女, nǚ, woman
好, hǎo, good
我, wǒ, I, me
你, nǐ, you
他, tā, he, him
是, shì, to be
不, bù, not
有, yǒu, to have
手, shǒu, hand
心, xīn, heart
雨, yǔ, rain
牛, niú, cow
羊, yáng, sheep
马/馬, mǎ, horse
鱼/魚, yú, fish
鸟/鳥, niǎo, bird
门/門, mén, door
车/車, chē, vehicle
书/書, shū, book
家, jiā, home, family
茶, chá, tea
吃, chī, to eat
喝, hē, to drink
看, kàn, to look
来/來, lái, to come
去, qù, to go
