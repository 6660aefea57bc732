Title,Thickness,Drawer
Абай ауданы,20,1
Ақмола облысы,15,1
Ақсу каналы,22,1
Ақтау порты,30,1
Ақтөбе су құбыры,12,1
Алакөл қорығы,14,1
Алматы облысы,25,1
Арал теңізі,14,1
Арыс өзені,20,1
Астана,28,1
Атырау тасқыны,12,1
Аягөз,25,1
Әйтеке би ауданы,16,1
Әкімдік хаттары,12,1
Әуежай жері,14,1
Байқоңыр,22,1
Балқаш көлі,22,1
Балық шаруашылығы,14,2
Баянауыл,16,2
Бейнеу,14,2
Бурабай,25,2
Бұқтырма бөгені,22,2
Бюджет 2024,12,2
Бюджет 2025,28,2
Вагон паркі,14,2
Ведомстволық бұйрықтар,16,2
Ветеринария,30,2
Газ құбыры,30,2
Гаухар кеніші,28,2
Гауһар кеніші,12,2
Геодезия,28,2
Ғарыштық түсірілім,28,2
Ғылыми кеңес,22,3
Дария тоғайы,12,3
Дәрі-дәрмек қоры,16,3
Демалыс кестесі,12,3
Егін есебі,25,3
Екібастұз,15,3
Елтай ауылы,18,3
Ертіс өзені,22,3
Есіл өзені,15,3
Жайық өзені,25,3
Жамбыл облысы,14,3
Жаңаөзен,28,3
Жезқазған,18,3
Жер кадастры,25,3
Жетісу,30,3
Жихаз тізімі,15,3
Жиһаз тізімі,14,3
Зайсан көлі,28,4
Заң жобалары,28,4
Зейнетақы,30,4
Зеренді,16,4
Иесіз жерлер,20,4
Импорт рұқсаттары,14,4
Инвестициялар,25,4
Индер көлі,35,4
Ирригация,14,4
Кадрлар бөлімі,28,4
Каспий теңізі,12,4
Кеген,28,4
Келісімшарттар,16,4
Көкшетау,24,4
Күріш алқаптары,30,5
Қазалы,25,5
Қапшағай бөгені,22,5
Қарағанды,40,5
Қаржы есебі,20,5
Қостанай,24,5
Құрылыс рұқсаттары,28,5
Қызылорда,24,5
Лепсі өзені,20,5
Лицензиялар,18,5
Мақта алқаптары,16,5
Маңғыстау,40,5
Марқакөл,15,5
Мелиорация,35,6
Мұрағат тізімдемесі,40,6
Нарын құмы,16,6
Наурызым қорығы,14,6
Нұра өзені,28,6
Ойыл өзені,18,6
Орал,25,6
Орман қоры,24,6
Отырар,20,6
Өлеңті өзені,35,6
Өскемен,24,6
Өтініштер,18,6
Павлодар,28,6
Петропавл,14,7
Рудный,14,7
Салық есебі,25,7
Сарыарқа,22,7
Семей,15,7
Су қоймалары,40,7
Сырдария,20,7
Талдықорған,15,7
Тараз,24,7
Теміртау,22,7
Тобыл өзені,12,7
Торғай,30,7
Түркістан,14,7
Уақытша рұқсаттар,40,7
Уәлиханов ауданы,25,8
Ұлттық парктер,28,8
Ұлытау,40,8
Үкімет қаулылары,20,8
Үстірт қорығы,20,8
Фермер қожалықтары,35,8
Форт-Шевченко,20,8
Халық санағы,28,8
Хан Тәңірі,24,8
Хаттамалар,28,8
Химия зауыты,40,8
Хромтау,24,9
Цемент зауыты,14,9
Цифрландыру,14,9
Чапаев ауылы,18,9
Шағымдар,24,9
Шалқар көлі,35,9
Шардара бөгені,30,9
Шу өзені,14,9
Шымкент,12,9
Щучинск,35,9
Ынтымақ бөгені,35,9
Ырғыз өзені,18,9
Іле өзені,30,9
Іссапарлар,28,10
Ішкі аудит,30,10
Экология,24,10
Экспорт,18,10
Электр желілері,35,10
Эльтай ауылы,22,10
Энергетика,30,10
ЮНЕСКО мұрасы,20,10
Ядролық қауіпсіздік,12,10
Ясауи кесенесі,24,10
