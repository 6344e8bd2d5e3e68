# The set that the page starts with. Each line is
#
#   character | layout and parts | meaning | readings | variant of | note | easily mistaken for
#
# and may stop early. A star marks a shape that's only ever a part, whose "meaning" is a nickname.
# The layouts are listed in places.stet. Readings from Chinese are in capitals, and native ones in
# small letters. Parts record how a printed character looks today, and not where it came from.
# The last field lists a shape's partners, run together. A pair may be named on either line, or both.

# Variant forms. These lines are the only links between one shape and another.
*亻 | | standing person | | 人 | | 彳
*氵 | | three drops | | 水 | It has one more stroke than 冫, which isn't linked to it. | 冫
*扌 | | hand on the left | | 手
*忄 | | upright heart | | 心
*灬 | | four dots | | 火 | In some characters the dots began as a tail or as legs, and not as fire.
*刂 | | upright blade | | 刀
*犭 | | beast | | 犬
*礻 | | altar | | 示 | It has one stroke fewer than 衤, which isn't linked to it. | 衤
*衤 | | robe | | 衣 | It has one stroke more than 礻, which isn't linked to it. | 礻
*⺮ | | bamboo top | | 竹
*飠 | | food on the left | | 食
*耂 | | old top | | 老

# Other shapes that are only parts.
*艹 | | grass top
*罒 | | net | | | It looks like 目 on its side, but the two aren't linked. | 目
*宀 | | roof | | | | 冖
*冖 | | cover | | | | 宀
*亠 | | lid
*广 | | dotted cliff | | | | 厂疒
*厂 | | cliff | | | | 广
*疒 | | sickbed | | | | 广
*尸 | | flag
*辶 | | road
*囗 | | enclosure | | | It's larger than 口 and always holds something. The two aren't linked. | 口
*冂 | | open box
*凵 | | tray
*勹 | | wrapper
*冫 | | two drops | | | | 氵
*儿 | | legs
*厶 | | elbow
*匕 | | spoon
*卜 | | divining rod
*阝 | | ribbon | | | On the left it began as a hill, and on the right as a village.
*彳 | | step | | | | 亻
*攵 | | tapping hand | | | | 夂
*夂 | | crossed legs | | | | 攵
*隹 | | small bird
*彡 | | three hairs
*艮 | | stopping
*几 | | stool
*爫 | | claw
*豕 | | boar
*开 | | shrine gate
*乍 | | saw
*电 | | lightning tail
*龶 | | sprouting top
*龰 | | foot below
*丆 | | bar and tick
*⺍ | | three sparks
*幺 | | short thread
*䒑 | | horns on a bar
*㇉ | | bent hook
*ナ | | reaching hand
*ク | | hooked top
*ヨ | | rake
*丶 | | dot
*丨 | | upright stroke
*ノ | | slash
*メ | | crossed slashes
*气 | | steam
*禾 | overlay 木ノ | grain stalk
*尹 | overlay ヨノ | rake and slash
*⺧ | overlay 土ノ | cow top
*殳 | stack 几又 | club
*厤 | roof 厂林 | cliff woods
*曼 | stack3 日罒又 | netted sun
*劦 | two_below 力力力 | triple power

# Characters that this set doesn't take apart.
一 | | one | ICHI, hito
二 | | two | NI, futa
三 | | three | SAN, mi
五 | | five | GO, itsu
七 | | seven | SHICHI, nana
八 | | eight | HACHI, ya
九 | | nine | KYŪ, kokono
十 | | ten | JŪ, tō
人 | | person | JIN, hito | | | 入
入 | | enter | NYŪ, hairu | | It looks much like 人, but the two aren't linked. | 人
力 | | power | RYOKU, chikara | | | 刀
刀 | | sword | TŌ, katana | | | 力
又 | | again | mata
口 | | mouth | KŌ, kuchi | | Many a small square was never a mouth. | 囗
土 | | soil | DO, tsuchi | | Its lower bar is the longer. It isn't linked to 士. | 士
士 | | warrior, scholar | SHI | | Its upper bar is the longer. It isn't linked to 土. | 土
夕 | | evening | SEKI, yū
大 | | big | DAI, ōkii
小 | | small | SHŌ, chiisai
女 | | woman | JO, onna
子 | | child | SHI, ko
寸 | | inch | SUN
山 | | mountain | SAN, yama
川 | | river | SEN, kawa
工 | | craft | KŌ
己 | | oneself | KO, onore
巾 | | cloth | KIN
干 | | dry | KAN, hosu | | | 千
弓 | | bow | KYŪ, yumi
丁 | | city block | CHŌ
才 | | talent | SAI
也 | | to be (classical) | YA, nari
亡 | | deceased | BŌ, nai
上 | | up | JŌ, ue
下 | | down | KA, shita
心 | | heart | SHIN, kokoro
手 | | hand | SHU, te
戸 | | door | KO, to
文 | | writing | BUN, fumi
斤 | | axe, loaf | KIN
方 | | direction | HŌ, kata
日 | | sun, day | NICHI, hi | | | 目
月 | | moon, month | GETSU, tsuki | | In words for the body, this shape began as 肉, flesh.
木 | | tree | MOKU, ki
欠 | | lack | KETSU, kakeru
止 | | stop | SHI, tomaru
水 | | water | SUI, mizu
火 | | fire | KA, hi
牛 | | cow | GYŪ, ushi
王 | | king | Ō
今 | | now | KON, ima
父 | | father | FU, chichi
生 | | life | SEI, ikiru
田 | | rice field | DEN, ta
皮 | | skin | HI, kawa
皿 | | dish | sara
目 | | eye | MOKU, me | | | 罒日
矢 | | arrow | SHI, ya
立 | | stand | RITSU, tatsu
央 | | center | Ō
毎 | | every | MAI
米 | | rice | BEI, kome
羊 | | sheep | YŌ, hitsuji
羽 | | feather | U, hane
耳 | | ear | JI, mimi
虫 | | insect | CHŪ, mushi
衣 | | garment | I, koromo
竹 | | bamboo | CHIKU, take
亦 | | also | EKI, mata
車 | | vehicle | SHA, kuruma
亜 | | sub-, Asia | A
門 | | gate | MON, kado
雨 | | rain | U, ame
非 | | not | HI

# A simpler character with a stroke or two more.
千 | overlay 十ノ | thousand | SEN, chi | | | 干
中 | overlay 口丨 | middle | CHŪ, naka
本 | overlay 木一 | book, origin | HON, moto
未 | overlay 木一 | not yet | MI | | Its top bar is the shorter, unlike that of 末. | 末
末 | overlay 木一 | end | MATSU, sue | | Its top bar is the longer, unlike that of 未. | 未
東 | overlay 木日 | east | TŌ, higashi | | It looks like the sun behind a tree, but began as a picture of a tied sack.
束 | overlay 木口 | bundle | SOKU, taba
玉 | overlay 王丶 | jewel | GYOKU, tama
太 | overlay 大丶 | thick | TAI, futoi
犬 | overlay 大丶 | dog | KEN, inu | | It looks like 大 with a dot, but began as a picture of a dog.
刃 | overlay 刀丶 | blade | JIN, ha
氷 | overlay 水丶 | ice | HYŌ, kōri
必 | overlay 心ノ | certain | HITSU, kanarazu | | It only happens to look like a heart with a slash.
内 | overlay 冂人 | within | NAI, uchi
申 | overlay 日丨 | say humbly | SHIN, mōsu
由 | overlay 日丨 | reason | YŪ, yoshi
白 | overlay 日ノ | white | HAKU, shiro
自 | overlay 目ノ | self | JI, mizukara | | It began as a picture of a nose, and not an eye.
少 | overlay 小ノ | few | SHŌ, sukoshi
良 | overlay 艮丶 | good | RYŌ, yoi
重 | stack 千里 | heavy | JŪ, omoi

# Trees.
林 | beside 木木 | woods | RIN, hayashi
森 | stack 木林 | forest | SHIN, mori
禁 | stack 林示 | forbid | KIN
麻 | roof 广林 | hemp | MA, asa | | The two trees began as stalks of hemp.
魔 | roof 麻鬼 | demon, magic | MA | | 麻 is here for its sound, so the trees say nothing about magic.
磨 | roof 麻石 | polish | MA, migaku
摩 | roof 麻手 | rub | MA
歴 | roof 厤止 | history | REKI
暦 | roof 厤日 | calendar | REKI, koyomi
村 | beside 木寸 | village | SON, mura
校 | beside 木交 | school | KŌ
材 | beside 木才 | timber | ZAI
柱 | beside 木主 | pillar | CHŪ, hashira
板 | beside 木反 | board | BAN, ita
松 | beside 木公 | pine | SHŌ, matsu
梅 | beside 木毎 | plum | BAI, ume
桜 | two_right 木⺍女 | cherry tree | Ō, sakura
根 | beside 木艮 | root | KON, ne
格 | beside 木各 | status | KAKU
机 | beside 木几 | desk | KI, tsukue
枚 | beside 木攵 | sheet | MAI
枯 | beside 木古 | wither | KO, kareru
相 | beside 木目 | mutual | SŌ, ai
想 | stack 相心 | idea | SŌ | | 相 is here for its sound.
箱 | stack ⺮相 | box | hako
霜 | stack 雨相 | frost | SŌ, shimo
果 | stack 田木 | fruit | KA, hatasu | | The top began as fruit on a branch, and not as a field.
菓 | stack 艹果 | sweets | KA
集 | stack 隹木 | gather | SHŪ, atsumeru
床 | roof 广木 | floor, bed | SHŌ, yuka
案 | stack 安木 | plan | AN
采 | stack 爫木 | dice, baton | SAI
菜 | stack 艹采 | vegetable | SAI, na
彩 | beside 采彡 | coloring | SAI, irodoru
新 | two_left 立木斤 | new | SHIN, atarashii
親 | two_left 立木見 | parent | SHIN, oya
栄 | stack3 ⺍冖木 | flourish | EI, sakaeru
梨 | stack 利木 | pear | nashi
利 | beside 禾刂 | profit | RI, kiku
私 | beside 禾厶 | I, private | SHI, watashi
秋 | beside 禾火 | autumn | SHŪ, aki
和 | beside 禾口 | harmony, Japan | WA, nagomu
秒 | beside 禾少 | second | BYŌ
秘 | beside 禾必 | secret | HI, himeru
移 | beside 禾多 | move | I, utsuru
種 | beside 禾重 | seed, kind | SHU, tane
香 | stack 禾日 | fragrance | KŌ, kaori
季 | stack 禾子 | season | KI

# Sun, moon and weather.
明 | beside 日月 | bright | MEI, akarui
晶 | two_below 日日日 | crystal | SHŌ
昌 | stack 日日 | prosperous | SHŌ
時 | beside 日寺 | time | JI, toki | | 寺 is here for its sound, and no temple is meant.
晴 | beside 日青 | clear sky | SEI, hareru
暗 | beside 日音 | dark | AN, kurai
昭 | beside 日召 | shining | SHŌ
照 | stack 昭灬 | illuminate | SHŌ, teru
映 | beside 日央 | reflect | EI, utsuru
昨 | beside 日乍 | previous | SAKU
星 | stack 日生 | star | SEI, hoshi
早 | stack 日十 | early | SŌ, hayai
朝 | two_left 十早月 | morning | CHŌ, asa
暑 | stack 日者 | hot weather | SHO, atsui
景 | stack 日京 | scenery | KEI
影 | beside 景彡 | shadow | EI, kage
最 | stack 日取 | most | SAI, mottomo
冒 | stack 日目 | risk | BŌ, okasu
音 | stack 立日 | sound | ON, oto | | Neither standing nor the sun has anything to do with it.
百 | stack 一白 | hundred | HYAKU
青 | stack 龶月 | blue | SEI, ao | | It lends the sound SEI to many characters that aren't about blue.
有 | roof ナ月 | have | YŪ, aru
肌 | beside 月几 | skin | hada | | Here 月 stands for flesh, and not the moon.
肝 | beside 月干 | liver | KAN, kimo | | Here 月 stands for flesh, and not the moon.
豚 | beside 月豕 | pig | TON, buta | | Here 月 stands for flesh, and not the moon.
脇 | beside 月劦 | side | waki | | Here 月 stands for flesh, and not the moon.
胃 | stack 田月 | stomach | I | | It began as a stomach over flesh, with no field and no moon.
胡 | beside 古月 | foreign | KO
雪 | stack 雨ヨ | snow | SETSU, yuki
雲 | stack 雨云 | cloud | UN, kumo
曇 | stack 日雲 | cloudy | DON, kumoru
雷 | stack 雨田 | thunder | RAI, kaminari
電 | stack 雨电 | electricity | DEN
露 | stack 雨路 | dew | RO, tsuyu

# Mouths and words.
品 | two_below 口口口 | goods | HIN, shina
唱 | beside 口昌 | chant | SHŌ, tonaeru
味 | beside 口未 | flavor | MI, aji
鳴 | beside 口鳥 | cry, ring | MEI, naku
吹 | beside 口欠 | blow | SUI, fuku
呪 | beside 口兄 | curse | JU, norou
兄 | stack 口儿 | older brother | KEI, ani
古 | stack 十口 | old | KO, furui
右 | roof ナ口 | right | U, migi
左 | roof ナ工 | left | SA, hidari
友 | roof ナ又 | friend | YŪ, tomo
布 | roof ナ巾 | fabric | FU, nuno
石 | roof 丆口 | stone | SEKI, ishi | | The square began as a rock, and not a mouth.
名 | stack 夕口 | name | MEI, na
各 | stack 夂口 | each | KAKU, onoono
召 | stack 刀口 | summon | SHŌ, mesu
加 | beside 力口 | add | KA, kuwaeru
知 | beside 矢口 | know | CHI, shiru
合 | stack3 人一口 | fit | GŌ, au
台 | stack 厶口 | platform | DAI
可 | hook 丁口 | possible | KA
句 | hook 勹口 | phrase | KU
歌 | two_left 可可欠 | song | KA, uta
奇 | stack 大可 | strange | KI
占 | stack 卜口 | tell fortunes | SEN, uranau
舌 | stack 千口 | tongue | ZETSU, shita
吾 | stack 五口 | I (literary) | GO, ware
吉 | stack 士口 | good luck | KICHI
足 | stack 口龰 | foot | SOKU, ashi
路 | beside 足各 | path | RO, ji
京 | stack3 亠口小 | capital | KYŌ | | It began as a picture of a tall building. It's the Kyō of Kyoto.
言 | stack3 亠二口 | say | GEN, iu
話 | beside 言舌 | talk | WA, hanasu
語 | beside 言吾 | language | GO, kataru
読 | beside 言売 | read | DOKU, yomu
計 | beside 言十 | measure | KEI, hakaru
記 | beside 言己 | record | KI, shirusu
詩 | beside 言寺 | poem | SHI
訪 | beside 言方 | visit | HŌ, tazuneru
課 | beside 言果 | section | KA
誌 | beside 言志 | magazine | SHI
認 | beside 言忍 | recognize | NIN, mitomeru
誰 | beside 言隹 | who | dare
談 | beside 言炎 | discuss | DAN
請 | beside 言青 | request | SEI, kou
謎 | beside 言迷 | riddle | nazo

# People.
休 | beside 亻木 | rest | KYŪ, yasumu
体 | beside 亻本 | body | TAI, karada
仲 | beside 亻中 | relationship | CHŪ, naka
何 | beside 亻可 | what | KA, nani
信 | beside 亻言 | trust | SHIN
住 | beside 亻主 | dwell | JŪ, sumu
位 | beside 亻立 | rank | I, kurai
作 | beside 亻乍 | make | SAKU, tsukuru
付 | beside 亻寸 | attach | FU, tsukeru
化 | beside 亻匕 | change | KA, bakeru
他 | beside 亻也 | other | TA, hoka
侍 | beside 亻寺 | samurai | JI, samurai
仕 | beside 亻士 | serve | SHI, tsukaeru
仙 | beside 亻山 | hermit | SEN
仏 | beside 亻厶 | Buddha | BUTSU, hotoke
伝 | beside 亻云 | transmit | DEN, tsutaeru
依 | beside 亻衣 | depend | I
個 | beside 亻固 | individual | KO
保 | two_right 亻口木 | preserve | HO, tamotsu
働 | beside 亻動 | work | DŌ, hataraku
倒 | beside 亻到 | topple | TŌ, taosu
億 | beside 亻意 | hundred million | OKU
会 | stack 人云 | meet | KAI, au
全 | stack 人王 | whole | ZEN, subete
食 | stack 人良 | eat | SHOKU, taberu
飲 | beside 飠欠 | drink | IN, nomu
飯 | beside 飠反 | meal | HAN, meshi
好 | beside 女子 | fond | KŌ, suki
妹 | beside 女未 | younger sister | MAI, imōto
姉 | beside 女市 | older sister | SHI, ane
娘 | beside 女良 | daughter | musume
始 | beside 女台 | begin | SHI, hajimeru
妙 | beside 女少 | odd, exquisite | MYŌ
奴 | beside 女又 | fellow | DO, yatsu
姿 | stack 次女 | figure | SHI, sugata
男 | stack 田力 | man | DAN, otoko
老 | roof 耂匕 | grow old | RŌ, oiru
者 | roof 耂日 | someone | SHA, mono
孝 | roof 耂子 | filial duty | KŌ
教 | beside 孝攵 | teach | KYŌ, oshieru
都 | beside 者阝 | metropolis | TO, miyako
首 | stack 䒑自 | neck | SHU, kubi
鬼 | two_below 田儿厶 | ogre | KI, oni | | The top began as a head, and not a field.
魂 | beside 云鬼 | soul | KON, tamashii
魅 | sled 鬼未 | charm | MI

# Water and fire.
海 | beside 氵毎 | sea | KAI, umi
池 | beside 氵也 | pond | CHI, ike
河 | beside 氵可 | large river | KA, kawa
湖 | beside 氵胡 | lake | KO, mizuumi
活 | beside 氵舌 | lively | KATSU
油 | beside 氵由 | oil | YU, abura
清 | beside 氵青 | pure | SEI, kiyoi
温 | two_right 氵日皿 | warm | ON, atatakai
漫 | beside 氵曼 | rambling | MAN | | It's the man of manga.
涼 | beside 氵京 | cool | RYŌ, suzushii
泣 | beside 氵立 | weep | KYŪ, naku
注 | beside 氵主 | pour | CHŪ, sosogu
波 | beside 氵皮 | wave | HA, nami
洋 | beside 氵羊 | ocean | YŌ | | 羊 is here for its sound, and no sheep is meant.
泊 | beside 氵白 | stay overnight | HAKU, tomaru
汗 | beside 氵干 | sweat | KAN, ase
涙 | beside 氵戻 | tears | RUI, namida
法 | beside 氵去 | law, method | HŌ
治 | beside 氵台 | govern, heal | JI, naoru
淡 | beside 氵炎 | faint | TAN, awai
潮 | beside 氵朝 | tide | CHŌ, shio
洛 | beside 氵各 | Kyoto (literary) | RAKU
泉 | stack 白水 | spring | SEN, izumi
次 | beside 冫欠 | next | JI, tsugi
凍 | beside 冫東 | freeze | TŌ, kōru
炎 | stack 火火 | flame | EN, honō
畑 | beside 火田 | dry field | hatake
灯 | beside 火丁 | lamp | TŌ, hi
灰 | roof 厂火 | ash | KAI, hai
点 | stack 占灬 | point | TEN
焦 | stack 隹灬 | scorch | SHŌ, kogeru
黒 | stack 里灬 | black | KOKU, kuro
墨 | stack 黒土 | ink | BOKU, sumi
魚 | stack3 ク田灬 | fish | GYO, sakana | | It's a picture of a fish, whose tail only looks like fire.
鯨 | beside 魚京 | whale | GEI, kujira

# Hearts and hands.
思 | stack 田心 | think | SHI, omou | | The top began as a skull, and not a field.
意 | stack 音心 | intention | I
忘 | stack 亡心 | forget | BŌ, wasureru
忍 | stack 刃心 | endure, sneak | NIN, shinobu
志 | stack 士心 | aspiration | SHI, kokorozashi
息 | stack 自心 | breath | SOKU, iki
悲 | stack 非心 | sad | HI, kanashii
怒 | stack 奴心 | angry | DO, okoru
恋 | stack 亦心 | romance | REN, koi
念 | stack 今心 | thought | NEN
悪 | stack 亜心 | bad | AKU, warui
恥 | beside 耳心 | shame | CHI, hazukashii
忙 | beside 忄亡 | busy | BŌ, isogashii
情 | beside 忄青 | emotion | JŌ, nasake
性 | beside 忄生 | nature, sex | SEI
怖 | beside 忄布 | scary | FU, kowai
悟 | beside 忄吾 | realize | GO, satoru
慢 | beside 忄曼 | conceit | MAN
憶 | beside 忄意 | recollect | OKU
持 | beside 扌寺 | hold | JI, motsu
打 | beside 扌丁 | hit | DA, utsu
招 | beside 扌召 | beckon | SHŌ, maneku
拾 | beside 扌合 | pick up | SHŪ, hirou
投 | beside 扌殳 | throw | TŌ, nageru
折 | beside 扌斤 | fold | SETSU, oru
描 | beside 扌苗 | draw | BYŌ, egaku
撮 | beside 扌最 | photograph | SATSU, toru
双 | beside 又又 | pair | SŌ, futa
取 | beside 耳又 | take | SHU, toru
反 | roof 厂又 | against | HAN, soru
努 | stack 奴力 | strive | DO, tsutomeru
動 | beside 重力 | motion | DŌ, ugoku
協 | beside 十劦 | cooperate | KYŌ
切 | beside 七刀 | cut | SETSU, kiru
分 | stack 八刀 | divide, minute | BUN, wakeru
初 | beside 衤刀 | first time | SHO, hajime
裸 | beside 衤果 | naked | RA, hadaka
袖 | beside 衤由 | sleeve | SHŪ, sode

# Gates, boxes, roofs and roads.
間 | arch 門日 | interval | KAN, aida
問 | arch 門口 | question | MON, tou
聞 | arch 門耳 | hear | BUN, kiku
開 | arch 門开 | open | KAI, hiraku
閉 | arch 門才 | shut | HEI, shimeru
闇 | arch 門音 | darkness | yami
閣 | arch 門各 | pavilion | KAKU
閃 | arch 門人 | flash | SEN, hirameku
簡 | stack ⺮間 | simple | KAN
四 | box 囗儿 | four | SHI, yon
回 | box 囗口 | revolve | KAI, mawaru
国 | box 囗玉 | country | KOKU, kuni
困 | box 囗木 | be troubled | KON, komaru
固 | box 囗古 | hard | KO, katai
因 | box 囗大 | cause | IN, yoru
囚 | box 囗人 | prisoner | SHŪ
画 | stack3 一由凵 | picture | GA | | It's the ga of manga.
安 | stack 宀女 | cheap, calm | AN, yasui
字 | stack 宀子 | written character | JI
守 | stack 宀寸 | protect | SHU, mamoru
家 | stack 宀豕 | house | KA, ie
宝 | stack 宀玉 | treasure | HŌ, takara
室 | stack 宀至 | room | SHITSU, muro
客 | stack 宀各 | guest | KYAKU
宙 | stack 宀由 | outer space | CHŪ
完 | stack 宀元 | complete | KAN
密 | stack3 宀必山 | dense, secret | MITSU
穴 | stack 宀八 | hole | KETSU, ana
空 | stack 穴工 | sky, empty | KŪ, sora
究 | stack 穴九 | research | KYŪ, kiwameru
突 | stack 穴大 | thrust | TOTSU, tsuku
窓 | stack3 穴厶心 | window | SŌ, mado
学 | stack3 ⺍冖子 | study | GAKU, manabu
覚 | stack3 ⺍冖見 | memorize, wake | KAKU, oboeru
蛍 | stack3 ⺍冖虫 | firefly | KEI, hotaru
売 | stack3 士冖儿 | sell | BAI, uru
軍 | stack 冖車 | army | GUN
広 | roof 广厶 | wide | KŌ, hiroi
店 | roof 广占 | shop | TEN, mise
府 | roof 广付 | prefecture | FU
庫 | roof 广車 | storehouse | KO
居 | roof 尸古 | reside | KYO, iru
屋 | roof 尸至 | roof, shop | OKU, ya
届 | roof 尸由 | deliver | todokeru
戻 | roof 戸大 | go back | REI, modoru
疲 | roof 疒皮 | tired | HI, tsukareru
症 | roof 疒正 | symptom | SHŌ
道 | sled 辶首 | road, way | DŌ, michi
導 | stack 道寸 | guide | DŌ, michibiku
近 | sled 辶斤 | near | KIN, chikai
進 | sled 辶隹 | advance | SHIN, susumu
連 | sled 辶車 | take along | REN, tsureru
運 | sled 辶軍 | carry, luck | UN, hakobu
返 | sled 辶反 | return | HEN, kaesu
迷 | sled 辶米 | get lost | MEI, mayou
込 | sled 辶入 | be crowded | komu
速 | sled 辶束 | fast | SOKU, hayai
走 | stack 土龰 | run | SŌ, hashiru
起 | sled 走己 | get up | KI, okiru
超 | sled 走召 | super- | CHŌ, koeru
待 | beside 彳寺 | wait | TAI, matsu
彼 | beside 彳皮 | he | HI, kare
院 | beside 阝完 | institution | IN
防 | beside 阝方 | defend | BŌ, fusegu
限 | beside 阝艮 | limit | GEN, kagiru
部 | two_left 立口阝 | part, club | BU

# Plants, animals and the land.
花 | stack 艹化 | flower | KA, hana | | 化 is here for its sound.
草 | stack 艹早 | grass | SŌ, kusa
苦 | stack 艹古 | bitter | KU, nigai
若 | stack 艹右 | young | JAKU, wakai
苗 | stack 艹田 | seedling | BYŌ, nae
英 | stack 艹央 | hero, England | EI
芸 | stack 艹云 | art | GEI
落 | stack 艹洛 | fall | RAKU, ochiru
萌 | stack 艹明 | sprout | HŌ, moeru
答 | stack ⺮合 | answer | TŌ, kotae
等 | stack ⺮寺 | equal | TŌ, hitoshii
笛 | stack ⺮由 | flute | TEKI, fue
猫 | beside 犭苗 | cat | BYŌ, neko | | 苗 is here for its sound, and no field is meant.
狼 | beside 犭良 | wolf | RŌ, ōkami
狂 | beside 犭王 | go mad | KYŌ, kuruu
独 | beside 犭虫 | alone | DOKU, hitori
特 | beside 牛寺 | special | TOKU
鳥 | stack3 白㇉灬 | bird | CHŌ, tori | | It's a picture of a bird. Its four dots aren't fire, and its head only looks like 白.
馬 | stack3 王㇉灬 | horse | BA, uma | | It's a picture of a horse. Its four dots aren't fire, and its mane only looks like 王.
騎 | beside 馬奇 | horse rider | KI
騒 | two_right 馬又虫 | noisy | SŌ, sawagu
蚊 | beside 虫文 | mosquito | ka
虹 | beside 虫工 | rainbow | niji
強 | two_right 弓厶虫 | strong | KYŌ, tsuyoi
習 | stack 羽白 | learn | SHŪ, narau
寺 | stack 土寸 | temple | JI, tera | | Most characters that hold it have nothing to do with temples.
地 | beside 土也 | ground | CHI
坂 | beside 土反 | slope | HAN, saka
去 | stack 土厶 | leave | KYO, saru
里 | stack 田土 | home village | RI, sato
町 | beside 田丁 | town | CHŌ, machi
出 | stack 山山 | go out | SHUTSU, deru | | It looks like two mountains, but began as a foot leaving a hollow.
峠 | two_right 山上下 | mountain pass | tōge
岩 | stack 山石 | boulder | GAN, iwa
砂 | beside 石少 | sand | SA, suna
破 | beside 石皮 | tear, break | HA, yaburu
研 | beside 石开 | sharpen | KEN, togu
金 | stack3 人干䒑 | gold, money | KIN, kane
銀 | beside 金艮 | silver | GIN
針 | beside 金十 | needle | SHIN, hari
鐘 | beside 金童 | bell | SHŌ, kane

# Some of the commonest in manga.
気 | hook 气メ | spirit, mood | KI, KE
俺 | two_right 亻大电 | I, me (rough) | ore
君 | roof 尹口 | you, lord | KUN, kimi
死 | two_below 一夕匕 | death, die | SHI, shinu
殺 | two_left メ木殳 | kill | SATSU, korosu
行 | two_right 彳一丁 | go | KŌ, iku
来 | overlay 米一 | come | RAI, kuru
先 | stack ⺧儿 | ahead, previous | SEN, saki
前 | two_below 䒑月刂 | before, front | ZEN, mae
後 | two_right 彳幺夂 | after, behind | GO, ato
対 | beside 文寸 | opposite, versus | TAI, TSUI
笑 | stack3 ⺮ノ大 | laugh, smile | SHŌ, warau

# The rest.
示 | stack 二小 | show | JI, shimesu
社 | beside 礻土 | shrine, company | SHA, yashiro
神 | beside 礻申 | god | SHIN, kami
祈 | beside 礻斤 | pray | KI, inoru
祝 | beside 礻兄 | celebrate | SHUKU, iwau
視 | beside 礻見 | look at | SHI
見 | stack 目儿 | see | KEN, miru
眼 | beside 目艮 | eyeball | GAN, manako
瞳 | beside 目童 | pupil of the eye | DŌ, hitomi
童 | stack 立里 | young child | DŌ, warabe
貝 | stack 目八 | shellfish | kai | | It's a picture of a cowrie shell, with no eye and no eight.
員 | stack 口貝 | member | IN
買 | stack 罒貝 | buy | BAI, kau
負 | stack ク貝 | lose | FU, makeru
貨 | stack 化貝 | freight, coin | KA
資 | stack 次貝 | resources | SHI
財 | beside 貝才 | wealth | ZAI
頁 | stack 丆貝 | page | pēji
順 | beside 川頁 | order | JUN
額 | beside 客頁 | forehead, sum | GAKU, hitai
主 | stack 丶王 | master | SHU, nushi
理 | beside 王里 | logic | RI | | This 王 began as 玉, jewel, and no king is meant.
現 | beside 王見 | appear | GEN, arawareru
糸 | stack 幺小 | thread | SHI, ito
絵 | beside 糸会 | drawing | KAI, e
線 | beside 糸泉 | line | SEN
続 | beside 糸売 | continue | ZOKU, tsuzuku
結 | beside 糸吉 | tie | KETSU, musubu
細 | beside 糸田 | slender | SAI, hosoi
紅 | beside 糸工 | crimson | KŌ, beni
約 | beside 糸勺 | promise | YAKU
勺 | hook 勹丶 | ladle | SHAKU
的 | beside 白勺 | target | TEKI, mato
精 | beside 米青 | spirit | SEI
粉 | beside 米分 | powder | FUN, kona
数 | two_left 米女攵 | number | SŪ, kazu
攻 | beside 工攵 | attack | KŌ, semeru
放 | beside 方攵 | release | HŌ, hanasu
故 | beside 古攵 | circumstance | KO, yue
転 | beside 車云 | roll | TEN, korobu
斬 | beside 車斤 | slash | ZAN, kiru
轟 | two_below 車車車 | roar | GŌ, todoroku
所 | beside 戸斤 | place | SHO, tokoro
形 | beside 开彡 | shape | KEI, katachi
引 | beside 弓丨 | pull | IN, hiku
至 | stack3 一厶土 | reach | SHI, itaru
到 | beside 至刂 | arrive | TŌ
盗 | stack 次皿 | steal | TŌ, nusumu
変 | stack 亦夂 | odd, alter | HEN, kawaru
多 | stack 夕夕 | many | TA, ōi
外 | beside 夕卜 | outside | GAI, soto
歩 | stack 止少 | walk | HO, aruku
正 | stack 一止 | correct | SEI, tadashii
天 | stack 一大 | heaven | TEN, ama
元 | stack 二儿 | source | GEN, moto
云 | stack 二厶 | say (literary) | UN, iu
公 | stack 八厶 | public | KŌ, ōyake
六 | stack 亠八 | six | ROKU, mu
市 | stack 亠巾 | city, market | SHI, ichi
交 | stack 亠父 | mingle | KŌ, majiru
