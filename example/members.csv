member,name,born
1001,佐藤 花子,1966-04-01
1002,鈴木 一郎,1995-08-15
1003,高橋 健,1969-06-20
1004,田中 美咲,1968-03-10
1005,伊藤 誠,1964-11-03
1006,渡辺 和子,1958-09-12
1007,山本 進,1958-02-25
