# The shapes and links of the first starter set, without its words. Only tests read this, to check that
# the starter never loses a piece. Don't bring it up to date.
*亻 |||| 人
*氵 |||| 水
*扌 |||| 手
*忄 |||| 心
*灬 |||| 火
*刂 |||| 刀
*犭 |||| 犬
*礻 |||| 示
*衤 |||| 衣
*⺮ |||| 竹
*飠 |||| 食
*耂 |||| 老
*艹
*罒
*宀
*冖
*亠
*广
*厂
*疒
*尸
*辶
*囗
*冂
*凵
*勹
*冫
*儿
*厶
*匕
*卜
*阝
*彳
*攵
*夂
*隹
*彡
*艮
*几
*爫
*豕
*开
*乍
*电
*龶
*龰
*丆
*⺍
*ナ
*ク
*ヨ
*丶
*丨
*ノ
*禾 | overlay 木ノ
*殳 | stack 几又
*厤 | roof 厂林
*曼 | stack3 日罒又
*劦 | two_below 力力力
一
二
三
五
七
八
九
十
人
入
力
刀
又
口
土
士
夕
大
小
女
子
寸
山
川
工
己
巾
干
弓
丁
才
也
亡
上
下
心
手
戸
文
斤
方
日
月
木
欠
止
水
火
牛
王
今
父
生
田
皮
皿
目
矢
立
央
毎
米
糸
羊
羽
耳
虫
衣
竹
亦
車
亜
金
門
雨
非
首
馬
鳥
鬼
千 | overlay 十ノ
中 | overlay 口丨
本 | overlay 木一
未 | overlay 木一
末 | overlay 木一
東 | overlay 木日
束 | overlay 木口
玉 | overlay 王丶
太 | overlay 大丶
犬 | overlay 大丶
刃 | overlay 刀丶
氷 | overlay 水丶
必 | overlay 心ノ
内 | overlay 冂人
申 | overlay 日丨
由 | overlay 日丨
白 | overlay 日ノ
自 | overlay 目ノ
少 | overlay 小ノ
良 | overlay 艮丶
重 | overlay 千里
林 | beside 木木
森 | stack 木林
禁 | stack 林示
麻 | roof 广林
魔 | roof 麻鬼
磨 | roof 麻石
摩 | roof 麻手
歴 | roof 厤止
暦 | roof 厤日
村 | beside 木寸
校 | beside 木交
材 | beside 木才
柱 | beside 木主
板 | beside 木反
松 | beside 木公
梅 | beside 木毎
桜 | two_right 木⺍女
根 | beside 木艮
格 | beside 木各
机 | beside 木几
枚 | beside 木攵
枯 | beside 木古
相 | beside 木目
想 | stack 相心
箱 | stack ⺮相
霜 | stack 雨相
果 | stack 田木
菓 | stack 艹果
集 | stack 隹木
床 | roof 广木
案 | stack 安木
采 | stack 爫木
菜 | stack 艹采
彩 | beside 采彡
新 | two_left 立木斤
親 | two_left 立木見
栄 | stack3 ⺍冖木
梨 | stack 利木
利 | beside 禾刂
私 | beside 禾厶
秋 | beside 禾火
和 | beside 禾口
秒 | beside 禾少
秘 | beside 禾必
移 | beside 禾多
種 | beside 禾重
香 | stack 禾日
季 | stack 禾子
明 | beside 日月
晶 | two_below 日日日
昌 | stack 日日
時 | beside 日寺
晴 | beside 日青
暗 | beside 日音
昭 | beside 日召
照 | stack 昭灬
映 | beside 日央
昨 | beside 日乍
星 | stack 日生
早 | stack 日十
朝 | two_left 十早月
暑 | stack 日者
景 | stack 日京
影 | beside 景彡
最 | stack 日取
冒 | stack 日目
音 | stack 立日
百 | stack 一白
青 | stack 龶月
有 | roof ナ月
肌 | beside 月几
肝 | beside 月干
豚 | beside 月豕
脇 | beside 月劦
胃 | stack 田月
胡 | beside 古月
雪 | stack 雨ヨ
雲 | stack 雨云
曇 | stack 日雲
雷 | stack 雨田
電 | stack 雨电
露 | stack 雨路
品 | two_below 口口口
唱 | beside 口昌
味 | beside 口未
鳴 | beside 口鳥
吹 | beside 口欠
呪 | beside 口兄
兄 | stack 口儿
古 | stack 十口
右 | roof ナ口
左 | roof ナ工
友 | roof ナ又
布 | roof ナ巾
石 | roof 丆口
名 | stack 夕口
各 | stack 夂口
召 | stack 刀口
加 | beside 力口
知 | beside 矢口
合 | stack3 人一口
台 | stack 厶口
可 | hook 丁口
句 | hook 勹口
歌 | two_left 可可欠
奇 | stack 大可
占 | stack 卜口
舌 | stack 千口
吾 | stack 五口
吉 | stack 士口
足 | stack 口龰
路 | beside 足各
京 | stack3 亠口小
言 | stack3 亠二口
話 | beside 言舌
語 | beside 言吾
読 | beside 言売
計 | beside 言十
記 | beside 言己
詩 | beside 言寺
訪 | beside 言方
課 | beside 言果
誌 | beside 言志
認 | beside 言忍
誰 | beside 言隹
談 | beside 言炎
請 | beside 言青
謎 | beside 言迷
休 | beside 亻木
体 | beside 亻本
仲 | beside 亻中
何 | beside 亻可
信 | beside 亻言
住 | beside 亻主
位 | beside 亻立
作 | beside 亻乍
付 | beside 亻寸
化 | beside 亻匕
他 | beside 亻也
侍 | beside 亻寺
仕 | beside 亻士
仙 | beside 亻山
仏 | beside 亻厶
伝 | beside 亻云
依 | beside 亻衣
個 | beside 亻固
保 | two_right 亻口木
働 | beside 亻動
倒 | beside 亻到
億 | beside 亻意
会 | stack 人云
全 | stack 人王
食 | stack 人良
飲 | beside 飠欠
飯 | beside 飠反
好 | beside 女子
妹 | beside 女未
姉 | beside 女市
娘 | beside 女良
始 | beside 女台
妙 | beside 女少
奴 | beside 女又
姿 | stack 次女
男 | stack 田力
老 | roof 耂匕
者 | roof 耂日
孝 | roof 耂子
教 | beside 孝攵
都 | beside 者阝
魂 | beside 云鬼
魅 | sled 鬼未
海 | beside 氵毎
池 | beside 氵也
河 | beside 氵可
湖 | beside 氵胡
活 | beside 氵舌
油 | beside 氵由
清 | beside 氵青
温 | two_right 氵日皿
漫 | beside 氵曼
涼 | beside 氵京
泣 | beside 氵立
注 | beside 氵主
波 | beside 氵皮
洋 | beside 氵羊
泊 | beside 氵白
汗 | beside 氵干
涙 | beside 氵戻
法 | beside 氵去
治 | beside 氵台
淡 | beside 氵炎
潮 | beside 氵朝
洛 | beside 氵各
泉 | stack 白水
次 | beside 冫欠
凍 | beside 冫東
炎 | stack 火火
畑 | beside 火田
灯 | beside 火丁
灰 | roof 厂火
点 | stack 占灬
焦 | stack 隹灬
黒 | stack 里灬
墨 | stack 黒土
魚 | stack3 ク田灬
鯨 | beside 魚京
思 | stack 田心
意 | stack 音心
忘 | stack 亡心
忍 | stack 刃心
志 | stack 士心
息 | stack 自心
悲 | stack 非心
怒 | stack 奴心
恋 | stack 亦心
念 | stack 今心
悪 | stack 亜心
恥 | beside 耳心
忙 | beside 忄亡
情 | beside 忄青
性 | beside 忄生
怖 | beside 忄布
悟 | beside 忄吾
慢 | beside 忄曼
憶 | beside 忄意
持 | beside 扌寺
打 | beside 扌丁
招 | beside 扌召
拾 | beside 扌合
投 | beside 扌殳
折 | beside 扌斤
描 | beside 扌苗
撮 | beside 扌最
双 | beside 又又
取 | beside 耳又
反 | roof 厂又
努 | stack 奴力
動 | beside 重力
協 | beside 十劦
切 | beside 七刀
分 | stack 八刀
初 | beside 衤刀
裸 | beside 衤果
袖 | beside 衤由
間 | arch 門日
問 | arch 門口
聞 | arch 門耳
開 | arch 門开
閉 | arch 門才
闇 | arch 門音
閣 | arch 門各
閃 | arch 門人
簡 | stack ⺮間
四 | box 囗儿
回 | box 囗口
国 | box 囗玉
困 | box 囗木
固 | box 囗古
因 | box 囗大
囚 | box 囗人
画 | stack3 一由凵
安 | stack 宀女
字 | stack 宀子
守 | stack 宀寸
家 | stack 宀豕
宝 | stack 宀玉
室 | stack 宀至
客 | stack 宀各
宙 | stack 宀由
完 | stack 宀元
密 | stack3 宀必山
穴 | stack 宀八
空 | stack 穴工
究 | stack 穴九
突 | stack 穴大
窓 | stack3 穴厶心
学 | stack3 ⺍冖子
覚 | stack3 ⺍冖見
蛍 | stack3 ⺍冖虫
売 | stack3 士冖儿
軍 | stack 冖車
広 | roof 广厶
店 | roof 广占
府 | roof 广付
庫 | roof 广車
居 | roof 尸古
屋 | roof 尸至
届 | roof 尸由
戻 | roof 戸大
疲 | roof 疒皮
症 | roof 疒正
道 | sled 辶首
導 | stack 道寸
近 | sled 辶斤
進 | sled 辶隹
連 | sled 辶車
運 | sled 辶軍
返 | sled 辶反
迷 | sled 辶米
込 | sled 辶入
速 | sled 辶束
走 | stack 土龰
起 | sled 走己
超 | sled 走召
待 | beside 彳寺
彼 | beside 彳皮
院 | beside 阝完
防 | beside 阝方
限 | beside 阝艮
部 | two_left 立口阝
花 | stack 艹化
草 | stack 艹早
苦 | stack 艹古
若 | stack 艹右
苗 | stack 艹田
英 | stack 艹央
芸 | stack 艹云
落 | stack 艹洛
萌 | stack 艹明
答 | stack ⺮合
等 | stack ⺮寺
笛 | stack ⺮由
猫 | beside 犭苗
狼 | beside 犭良
狂 | beside 犭王
独 | beside 犭虫
特 | beside 牛寺
騎 | beside 馬奇
騒 | two_right 馬又虫
蚊 | beside 虫文
虹 | beside 虫工
強 | two_right 弓厶虫
習 | stack 羽白
寺 | stack 土寸
地 | beside 土也
坂 | beside 土反
去 | stack 土厶
里 | stack 田土
町 | beside 田丁
出 | stack 山山
峠 | two_right 山上下
岩 | stack 山石
砂 | beside 石少
破 | beside 石皮
研 | beside 石开
銀 | beside 金艮
針 | beside 金十
鐘 | beside 金童
示 | stack 二小
社 | beside 礻土
神 | beside 礻申
祈 | beside 礻斤
祝 | beside 礻兄
視 | beside 礻見
見 | stack 目儿
眼 | beside 目艮
瞳 | beside 目童
童 | stack 立里
貝 | stack 目八
員 | stack 口貝
買 | stack 罒貝
負 | stack ク貝
貨 | stack 化貝
資 | stack 次貝
財 | beside 貝才
頁 | stack 丆貝
順 | beside 川頁
額 | beside 客頁
主 | stack 丶王
理 | beside 王里
現 | beside 王見
絵 | beside 糸会
線 | beside 糸泉
続 | beside 糸売
結 | beside 糸吉
細 | beside 糸田
紅 | beside 糸工
約 | beside 糸勺
勺 | hook 勹丶
的 | beside 白勺
精 | beside 米青
粉 | beside 米分
数 | two_left 米女攵
攻 | beside 工攵
放 | beside 方攵
故 | beside 古攵
転 | beside 車云
斬 | beside 車斤
轟 | two_below 車車車
所 | beside 戸斤
形 | beside 开彡
引 | beside 弓丨
至 | stack3 一厶土
到 | beside 至刂
盗 | stack 次皿
変 | stack 亦夂
多 | stack 夕夕
外 | beside 夕卜
歩 | stack 止少
正 | stack 一止
天 | stack 一大
元 | stack 二儿
云 | stack 二厶
公 | stack 八厶
六 | stack 亠八
市 | stack 亠巾
交 | stack 亠父
